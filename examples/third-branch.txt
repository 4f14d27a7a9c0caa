# A clone that's on neither branch of a fork starts a third with its next edit.
laptop ann
clone ann bob
clone ann cat
set ann theme dark
clock bob -2
set bob theme light
sync ann bob
sync cat ann
set cat zoom 2
show cat
