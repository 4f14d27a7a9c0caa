# A clone and its original edit the same setting. They can't reach each other, but bob hears both.
laptop ann
laptop bob
set ann theme dark
clone ann twin
cut ann twin
set ann wallpaper misty hills
set twin wallpaper red desert
sync ann twin
sync ann bob
sync twin bob
# The original hasn't heard yet, so this edit needs rescuing too.
set ann font 14
