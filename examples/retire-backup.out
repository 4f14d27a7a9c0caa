laptop ann
laptop bob
set ann theme dark
    ann saves ann#1
backup ann ann
set ann theme light
    ann saves ann#2
sync ann bob
    bob gets 2 changes from ann
crash ann
retire ann
laptop new
restore new ann
set new volume 3
    new saves ann#2
show new
    new is ann, with theme = dark, volume = 3
sync bob new
    bob gets 1 change from new
    bob finds a fork after ann#1, into ann@2.6ba285 and ann@2.e9d938
    bob rescues ann#2 (volume = 3) as ann@2.e9d938#2
    new gets 1 change from bob
    new finds a fork after ann#1, into ann@2.6ba285 and ann@2.e9d938
    new rescues ann#2 (theme = light) as ann@2.6ba285#2
    new takes the new identity ann@2.e9d938
(the links are mended, and all the laptops meet)

Forks
    after ann#1, into ann@2.6ba285 and ann@2.e9d938

Rescued edits
    ann#2 (theme = light) as ann@2.6ba285#2
    ann#2 (volume = 3) as ann@2.e9d938#2

Laptops
    bob is bob
    new is ann@2.e9d938

Settings
    theme = light
    volume = 3

Edits: 3 made, 3 kept, 0 wiped by a restore
Forks: 1 found
Rescued edits: 2
Conflicts: 0 open
Messages: 10 sent, 0 lost, 0 repeated
