# A removal holds against a backup that still has the value, even from a slow clock.
laptop ann
laptop bob
set ann proxy office
backup ann monday
clock ann -50
unset ann proxy
sync ann bob
restore ann monday
show ann
unset ann font
sync ann bob
show ann
