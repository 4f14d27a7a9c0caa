laptop ann
laptop bob
links loss 0 repeat 100 delay 2
set ann theme dark
    ann saves ann#1
sync bob ann
    bob gets 1 change from ann
crash ann
sync bob ann
    ann is off, and misses a message from bob
    ann is off, and misses a message from bob
wait 5
    ann is off, and misses a message from bob
restart ann
set ann theme light
    ann saves ann#2
sync ann bob
(the links are mended, and all the laptops meet)
    bob gets 1 change from ann

Laptops
    ann is ann
    bob is bob

Settings
    theme = light

Edits: 2 made, 2 kept, 0 wiped by a restore
Forks: 0 found
Rescued edits: 0
Conflicts: 0 open
Messages: 12 sent, 0 lost, 5 repeated
