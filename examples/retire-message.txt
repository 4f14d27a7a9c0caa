# A retired laptop's message is still answered, and it misses those that come to it.
laptop ann
laptop bob
laptop cat
set bob theme dark
links loss 0 repeat 0 delay 9
sync ann bob
sync cat ann
retire ann
wait 20
