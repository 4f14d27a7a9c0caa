laptop ann
laptop bob
laptop cat
set bob theme dark
    bob saves bob#1
links loss 0 repeat 0 delay 9
sync ann bob
sync cat ann
retire ann
wait 20
    ann is retired, and misses a message from cat
    ann is retired, and misses a message from bob
(the links are mended, and all the laptops meet)
    cat gets 1 change from bob

Laptops
    bob is bob
    cat is cat

Settings
    theme = dark

Edits: 1 made, 1 kept, 0 wiped by a restore
Forks: 0 found
Rescued edits: 0
Conflicts: 0 open
Messages: 8 sent, 0 lost, 0 repeated
