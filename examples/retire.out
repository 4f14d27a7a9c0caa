laptop ann
laptop bob
laptop cat
set ann theme dark
    ann saves ann#1
sync ann bob
    bob gets 1 change from ann
retire ann
set bob volume 3
    bob saves bob#1
(the links are mended, and all the laptops meet)
    cat gets 2 changes from bob

Laptops
    bob is bob
    cat is cat

Settings
    theme = dark
    volume = 3

Edits: 2 made, 2 kept, 0 wiped by a restore
Forks: 0 found
Rescued edits: 0
Conflicts: 0 open
Messages: 8 sent, 0 lost, 0 repeated
