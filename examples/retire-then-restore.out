laptop ann
laptop bob
backup bob blank
set ann theme dark
    ann saves ann#1
sync ann bob
    bob gets 1 change from ann
retire ann
restore bob blank
set bob zoom 2
    bob saves bob#1
(the links are mended, and all the laptops meet)

Edits wiped by a restore
    ann#1 (theme = dark)

Laptops
    bob is bob

Settings
    zoom = 2

Edits: 2 made, 1 kept, 1 wiped by a restore
Forks: 0 found
Rescued edits: 0
Conflicts: 0 open
Messages: 3 sent, 0 lost, 0 repeated
