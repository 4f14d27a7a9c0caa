laptop ann
laptop bob
set ann theme dark
    ann saves ann#1
backup ann monday
set ann theme light
    ann saves ann#2
sync ann bob
    bob gets 2 changes from ann
restore ann monday
set ann volume 3
    ann saves ann#2
show ann
    ann is ann, with theme = dark, volume = 3
sync ann bob
    ann gets 1 change from bob
    ann finds a fork after ann#1, into ann@2.6ba285 and ann@2.b8b133
    ann rescues ann#2 (theme = light) as ann@2.6ba285#2
    ann takes the new identity ann@2.b8b133
    bob gets 1 change from ann
    bob finds a fork after ann#1, into ann@2.6ba285 and ann@2.b8b133
    bob rescues ann#2 (volume = 3) as ann@2.b8b133#2
set ann font 14
    ann saves ann@2.b8b133#3
(the links are mended, and all the laptops meet)
    bob gets 1 change from ann

Forks
    after ann#1, into ann@2.6ba285 and ann@2.b8b133

Rescued edits
    ann#2 (volume = 3) as ann@2.b8b133#2
    ann#2 (theme = light) as ann@2.6ba285#2

Laptops
    ann is ann@2.b8b133
    bob is bob

Settings
    font = 14
    theme = light
    volume = 3

Edits: 4 made, 4 kept, 0 wiped by a restore
Forks: 1 found
Rescued edits: 2
Conflicts: 0 open
Messages: 11 sent, 0 lost, 0 repeated
