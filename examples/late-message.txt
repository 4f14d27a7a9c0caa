# After a restore, a late message gives cat the last edit without the one before. It's no conflict.
laptop ann
laptop bob
laptop cat
set ann theme dark
sync ann bob
sync ann cat
backup cat monday
set bob theme light
sync bob cat
sync bob ann
set ann theme blue
links loss 0 repeat 0 delay 5
sync cat ann
wait 0
restore cat monday
wait 20
show cat
