# A restored laptop's clock is slow, so its new edit loses to an older one that it never saw.
laptop ann
laptop bob
set ann theme dark
backup ann monday
set ann theme light
sync ann bob
clock ann -1000
restore ann monday
set ann theme blue
show ann
sync ann bob
show ann
