# A slow clock's edit replaces the winner, and loses to an edit that was hidden until then.
laptop ann
laptop bob
laptop cat
set cat theme light
set bob theme dark
sync ann bob
sync bob cat
clock ann -100
set ann theme blue
show ann
sync ann bob
show bob
