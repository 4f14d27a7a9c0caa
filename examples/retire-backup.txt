# A user moves to a new laptop, by a backup that has the name of the retired one.
laptop ann
laptop bob
set ann theme dark
backup ann ann
set ann theme light
sync ann bob
crash ann
retire ann
laptop new
restore new ann
set new volume 3
show new
sync bob new
