# Crashes, restarts and repeated messages, none of which is a fork.
laptop ann
laptop bob
links loss 0 repeat 100 delay 2
set ann theme dark
sync bob ann
crash ann
sync bob ann
wait 5
restart ann
set ann theme light
sync ann bob
