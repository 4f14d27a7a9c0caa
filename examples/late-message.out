laptop ann
laptop bob
laptop cat
set ann theme dark
    ann saves ann#1
sync ann bob
    bob gets 1 change from ann
sync ann cat
    cat gets 1 change from ann
backup cat monday
set bob theme light
    bob saves bob#1
sync bob cat
    cat gets 1 change from bob
sync bob ann
    ann gets 1 change from bob
set ann theme blue
    ann saves ann#2
links loss 0 repeat 0 delay 5
sync cat ann
wait 0
restore cat monday
wait 20
    cat gets 1 change from ann
show cat
    cat is cat, with theme = blue
(the links are mended, and all the laptops meet)
    bob gets 1 change from ann
    cat gets 1 change from ann

Laptops
    ann is ann
    bob is bob
    cat is cat

Settings
    theme = blue

Edits: 3 made, 3 kept, 0 wiped by a restore
Forks: 0 found
Rescued edits: 0
Conflicts: 0 open
Messages: 24 sent, 0 lost, 0 repeated
