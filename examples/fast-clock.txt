# A fast clock outlasts a crash, and isn't cloned.
laptop ann
laptop bob
crash ann
clock ann 4294967295
restart ann
set ann sleep-after 5
backup ann fast
clone ann twin
set twin font 12
set bob font 14
clock ann 0
set ann zoom 100
set bob zoom 125
unset bob sleep-after
sync ann twin
sync ann bob
