# A user moves to a clone. The old laptop's edits still fork and conflict once it's retired.
laptop ann
laptop bob
set ann theme dark
clone ann new
set ann wallpaper hills
set new wallpaper desert
sync ann new
retire ann
show new
