laptop ann
clone ann bob
clone ann cat
set ann theme dark
    ann saves ann#1
clock bob -2
set bob theme light
    bob saves ann#1
sync ann bob
    ann gets 1 change from bob
    ann finds a fork before ann's first change, into ann@1.6ba285 and ann@1.73df73
    ann rescues ann#1 (theme = light) as ann@1.73df73#1
    ann takes the new identity ann@1.6ba285
    ann finds a conflict: ann@1.73df73#1 (theme = light) hides ann@1.6ba285#1 (theme = dark)
    bob gets 1 change from ann
    bob finds a fork before ann's first change, into ann@1.6ba285 and ann@1.73df73
    bob rescues ann#1 (theme = dark) as ann@1.6ba285#1
    bob takes the new identity ann@1.73df73
    bob finds a conflict: ann@1.73df73#1 (theme = light) hides ann@1.6ba285#1 (theme = dark)
sync cat ann
    cat gets 2 changes from ann
    cat finds a fork before ann's first change, into ann@1.6ba285 and ann@1.73df73
    cat rescues ann#1 (theme = dark) as ann@1.6ba285#1
    cat rescues ann#1 (theme = light) as ann@1.73df73#1
    cat finds a conflict: ann@1.73df73#1 (theme = light) hides ann@1.6ba285#1 (theme = dark)
set cat zoom 2
    cat takes the new identity ann@1.b8b133
    cat saves ann@1.b8b133#1
show cat
    cat is ann@1.b8b133, with theme = light, zoom = 2
    cat has a conflict: ann@1.73df73#1 (theme = light) hides ann@1.6ba285#1 (theme = dark)
(the links are mended, and all the laptops meet)
    ann gets 1 change from cat
    ann finds a fork before ann's first change, into ann@1.6ba285 and ann@1.73df73 and ann@1.b8b133
    bob gets 1 change from ann
    bob finds a fork before ann's first change, into ann@1.6ba285 and ann@1.73df73 and ann@1.b8b133

Forks
    before ann's first change, into ann@1.6ba285 and ann@1.73df73 and ann@1.b8b133

Rescued edits
    ann#1 (theme = dark) as ann@1.6ba285#1
    ann#1 (theme = light) as ann@1.73df73#1

Laptops
    ann is ann@1.6ba285
    bob is ann@1.73df73
    cat is ann@1.b8b133

Settings
    theme = light
    zoom = 2

Conflicts
    ann@1.73df73#1 (theme = light) hides ann@1.6ba285#1 (theme = dark)

Edits: 3 made, 3 kept, 0 wiped by a restore
Forks: 1 found
Rescued edits: 2
Conflicts: 1 open
Messages: 14 sent, 0 lost, 0 repeated
