laptop ann
clone ann bob
set ann volume 1
    ann saves ann#1
sync ann bob
    bob gets 1 change from ann
set bob zoom 1
    bob saves ann#2
sync ann bob
    ann gets 1 change from bob
set ann volume 2
    ann saves ann#3
sync ann bob
    bob gets 1 change from ann
set bob zoom 2
    bob saves ann#4
set ann volume 3
    ann saves ann#4
sync ann bob
    ann gets 1 change from bob
    ann finds a fork after ann#3, into ann@4.6ba285 and ann@4.73df73
    ann rescues ann#4 (zoom = 2) as ann@4.73df73#4
    ann takes the new identity ann@4.6ba285
    bob gets 1 change from ann
    bob finds a fork after ann#3, into ann@4.6ba285 and ann@4.73df73
    bob rescues ann#4 (volume = 3) as ann@4.6ba285#4
    bob takes the new identity ann@4.73df73
(the links are mended, and all the laptops meet)

Forks
    after ann#3, into ann@4.6ba285 and ann@4.73df73

Rescued edits
    ann#4 (volume = 3) as ann@4.6ba285#4
    ann#4 (zoom = 2) as ann@4.73df73#4

Laptops
    ann is ann@4.6ba285
    bob is ann@4.73df73

Settings
    volume = 3
    zoom = 2

Edits: 5 made, 5 kept, 0 wiped by a restore
Forks: 1 found
Rescued edits: 2
Conflicts: 0 open
Messages: 15 sent, 0 lost, 0 repeated
