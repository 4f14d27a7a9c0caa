laptop ann
laptop bob
set ann theme dark
    ann saves ann#1
clone ann new
set ann wallpaper hills
    ann saves ann#2
set new wallpaper desert
    new saves ann#2
sync ann new
    ann gets 1 change from new
    ann finds a fork after ann#1, into ann@2.6ba285 and ann@2.b8b133
    ann rescues ann#2 (wallpaper = desert) as ann@2.b8b133#2
    ann takes the new identity ann@2.6ba285
    ann finds a conflict: ann@2.b8b133#2 (wallpaper = desert) hides ann@2.6ba285#2 (wallpaper = hills)
    new gets 1 change from ann
    new finds a fork after ann#1, into ann@2.6ba285 and ann@2.b8b133
    new rescues ann#2 (wallpaper = hills) as ann@2.6ba285#2
    new takes the new identity ann@2.b8b133
    new finds a conflict: ann@2.b8b133#2 (wallpaper = desert) hides ann@2.6ba285#2 (wallpaper = hills)
retire ann
show new
    new is ann@2.b8b133, with theme = dark, wallpaper = desert
    new has a conflict: ann@2.b8b133#2 (wallpaper = desert) hides ann@2.6ba285#2 (wallpaper = hills)
(the links are mended, and all the laptops meet)
    bob gets 3 changes from new
    bob finds a fork after ann#1, into ann@2.6ba285 and ann@2.b8b133
    bob rescues ann#2 (wallpaper = hills) as ann@2.6ba285#2
    bob rescues ann#2 (wallpaper = desert) as ann@2.b8b133#2
    bob finds a conflict: ann@2.b8b133#2 (wallpaper = desert) hides ann@2.6ba285#2 (wallpaper = hills)

Forks
    after ann#1, into ann@2.6ba285 and ann@2.b8b133

Rescued edits
    ann#2 (wallpaper = hills) as ann@2.6ba285#2
    ann#2 (wallpaper = desert) as ann@2.b8b133#2

Laptops
    bob is bob
    new is ann@2.b8b133

Settings
    theme = dark
    wallpaper = desert

Conflicts
    ann@2.b8b133#2 (wallpaper = desert) hides ann@2.6ba285#2 (wallpaper = hills)

Edits: 3 made, 3 kept, 0 wiped by a restore
Forks: 1 found
Rescued edits: 2
Conflicts: 1 open
Messages: 7 sent, 0 lost, 0 repeated
