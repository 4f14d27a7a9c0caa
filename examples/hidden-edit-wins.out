laptop ann
laptop bob
laptop cat
set cat theme light
    cat saves cat#1
set bob theme dark
    bob saves bob#1
sync ann bob
    ann gets 1 change from bob
sync bob cat
    bob gets 1 change from cat
    bob finds a conflict: bob#1 (theme = dark) hides cat#1 (theme = light)
    cat gets 1 change from bob
    cat finds a conflict: bob#1 (theme = dark) hides cat#1 (theme = light)
clock ann -100
set ann theme blue
    ann saves ann#1
show ann
    ann is ann, with theme = blue
sync ann bob
    ann gets 1 change from bob
    ann finds a conflict: cat#1 (theme = light) hides ann#1 (theme = blue)
    bob gets 1 change from ann
    bob finds a conflict: cat#1 (theme = light) hides ann#1 (theme = blue)
show bob
    bob is bob, with theme = light
    bob has a conflict: cat#1 (theme = light) hides ann#1 (theme = blue)
(the links are mended, and all the laptops meet)
    cat gets 1 change from ann
    cat finds a conflict: cat#1 (theme = light) hides ann#1 (theme = blue)

Laptops
    ann is ann
    bob is bob
    cat is cat

Settings
    theme = light

Conflicts
    cat#1 (theme = light) hides ann#1 (theme = blue)

Edits: 3 made, 3 kept, 0 wiped by a restore
Forks: 0 found
Rescued edits: 0
Conflicts: 1 open
Messages: 17 sent, 0 lost, 0 repeated
