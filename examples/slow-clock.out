laptop ann
laptop bob
set ann theme dark
    ann saves ann#1
backup ann monday
set ann theme light
    ann saves ann#2
sync ann bob
    bob gets 2 changes from ann
clock ann -1000
restore ann monday
set ann theme blue
    ann saves ann#2
show ann
    ann is ann, with theme = blue
sync ann bob
    ann gets 1 change from bob
    ann finds a fork after ann#1, into ann@2.6ba285 and ann@2.b8b133
    ann rescues ann#2 (theme = light) as ann@2.6ba285#2
    ann takes the new identity ann@2.b8b133
    ann finds a conflict: ann@2.6ba285#2 (theme = light) hides ann@2.b8b133#2 (theme = blue)
    bob gets 1 change from ann
    bob finds a fork after ann#1, into ann@2.6ba285 and ann@2.b8b133
    bob rescues ann#2 (theme = blue) as ann@2.b8b133#2
    bob finds a conflict: ann@2.6ba285#2 (theme = light) hides ann@2.b8b133#2 (theme = blue)
show ann
    ann is ann@2.b8b133, with theme = light
    ann has a conflict: ann@2.6ba285#2 (theme = light) hides ann@2.b8b133#2 (theme = blue)
(the links are mended, and all the laptops meet)

Forks
    after ann#1, into ann@2.6ba285 and ann@2.b8b133

Rescued edits
    ann#2 (theme = blue) as ann@2.b8b133#2
    ann#2 (theme = light) as ann@2.6ba285#2

Laptops
    ann is ann@2.b8b133
    bob is bob

Settings
    theme = light

Conflicts
    ann@2.6ba285#2 (theme = light) hides ann@2.b8b133#2 (theme = blue)

Edits: 3 made, 3 kept, 0 wiped by a restore
Forks: 1 found
Rescued edits: 2
Conflicts: 1 open
Messages: 10 sent, 0 lost, 0 repeated
