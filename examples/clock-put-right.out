laptop ann
laptop bob
clock ann 1000
set ann theme dark
    ann saves ann#1
clock ann 0
sync ann bob
    bob gets 1 change from ann
set ann theme red
    ann saves ann#2
wait 500
set bob theme blue
    bob saves bob#1
(the links are mended, and all the laptops meet)
    ann gets 1 change from bob
    ann finds a conflict: bob#1 (theme = blue) hides ann#2 (theme = red)
    bob gets 1 change from ann
    bob finds a conflict: bob#1 (theme = blue) hides ann#2 (theme = red)

Laptops
    ann is ann
    bob is bob

Settings
    theme = blue

Conflicts
    bob#1 (theme = blue) hides ann#2 (theme = red)

Edits: 3 made, 3 kept, 0 wiped by a restore
Forks: 0 found
Rescued edits: 0
Conflicts: 1 open
Messages: 8 sent, 0 lost, 0 repeated
