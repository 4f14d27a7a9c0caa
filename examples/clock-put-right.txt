# A fast clock's edit has no say in which of two later edits wins.
laptop ann
laptop bob
clock ann 1000
set ann theme dark
clock ann 0
sync ann bob
set ann theme red
wait 500
set bob theme blue
