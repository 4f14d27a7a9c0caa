# Ann's laptop is restored, and uses change number 2 a second time.
laptop ann
laptop bob
set ann theme dark
backup ann monday
set ann theme light
sync ann bob
restore ann monday
set ann volume 3
show ann
sync ann bob
set ann font 14
