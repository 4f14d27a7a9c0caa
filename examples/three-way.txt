# Three laptops edit the same settings. An edit with the winner's value is no conflict.
laptop ann
laptop bob
laptop cat
set ann zoom 100
set bob zoom 125
set ann font unset
unset bob font
set ann theme dark
set bob theme light
sync ann bob
set cat zoom 150
unset cat font
set cat theme dark
sync ann cat
show ann
