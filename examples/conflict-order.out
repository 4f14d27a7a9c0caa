laptop ann
laptop bob
laptop cat
clock ann 1000
set ann theme dark
    ann saves ann#1
clock ann 0
sync ann bob
    bob gets 1 change from ann
set bob theme red
    bob saves bob#1
set cat font serif
    cat saves cat#1
clock cat -3
set cat theme green
    cat saves cat#2
set ann theme blue
    ann saves ann#2
(the links are mended, and all the laptops meet)
    ann gets 1 change from bob
    ann finds a conflict: ann#2 (theme = blue) hides bob#1 (theme = red)
    bob gets 1 change from ann
    bob finds a conflict: ann#2 (theme = blue) hides bob#1 (theme = red)
    ann gets 2 changes from cat
    ann finds a conflict: ann#2 (theme = blue) hides cat#2 (theme = green)
    cat gets 3 changes from ann
    cat finds a conflict: ann#2 (theme = blue) hides cat#2 (theme = green)
    cat finds a conflict: ann#2 (theme = blue) hides bob#1 (theme = red)
    bob gets 2 changes from ann
    bob finds a conflict: ann#2 (theme = blue) hides cat#2 (theme = green)

Laptops
    ann is ann
    bob is bob
    cat is cat

Settings
    font = serif
    theme = blue

Conflicts
    ann#2 (theme = blue) hides cat#2 (theme = green)
    ann#2 (theme = blue) hides bob#1 (theme = red)

Edits: 5 made, 5 kept, 0 wiped by a restore
Forks: 0 found
Rescued edits: 0
Conflicts: 2 open
Messages: 14 sent, 0 lost, 0 repeated
