laptop ann
laptop bob
laptop cat
links loss 0 repeat 100 delay 0
clock ann 500
set ann volume 3
    ann saves ann#1
set bob volume 9
    bob saves bob#1
sync ann bob
    ann gets 1 change from bob
    ann finds a conflict: ann#1 (volume = 3) hides bob#1 (volume = 9)
    bob gets 1 change from ann
    bob finds a conflict: ann#1 (volume = 3) hides bob#1 (volume = 9)
sync cat bob
    cat gets 2 changes from bob
    cat finds a conflict: ann#1 (volume = 3) hides bob#1 (volume = 9)
restart bob
sync bob ann
set bob volume 3
    bob saves bob#2
show bob
    bob is bob, with volume = 3
show cat
    cat is cat, with volume = 3
    cat has a conflict: ann#1 (volume = 3) hides bob#1 (volume = 9)
sync cat bob
    cat gets 1 change from bob
show cat
    cat is cat, with volume = 3
(the links are mended, and all the laptops meet)
    ann gets 1 change from bob

Laptops
    ann is ann
    bob is bob
    cat is cat

Settings
    volume = 3

Edits: 3 made, 3 kept, 0 wiped by a restore
Forks: 0 found
Rescued edits: 0
Conflicts: 0 open
Messages: 24 sent, 0 lost, 16 repeated
