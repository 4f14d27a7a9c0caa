laptop ann
laptop bob
set ann theme dark
    ann saves ann#1
clone ann twin
cut ann twin
set ann wallpaper misty hills
    ann saves ann#2
set twin wallpaper red desert
    twin saves ann#2
sync ann twin
    ann sends twin a message that's lost
sync ann bob
    bob gets 2 changes from ann
sync twin bob
    twin gets 1 change from bob
    twin finds a fork after ann#1, into ann@2.6ba285 and ann@2.b8b133
    twin rescues ann#2 (wallpaper = misty hills) as ann@2.6ba285#2
    twin takes the new identity ann@2.b8b133
    twin finds a conflict: ann@2.b8b133#2 (wallpaper = red desert) hides ann@2.6ba285#2 (wallpaper = misty hills)
    bob gets 1 change from twin
    bob finds a fork after ann#1, into ann@2.6ba285 and ann@2.b8b133
    bob rescues ann#2 (wallpaper = red desert) as ann@2.b8b133#2
    bob finds a conflict: ann@2.b8b133#2 (wallpaper = red desert) hides ann@2.6ba285#2 (wallpaper = misty hills)
set ann font 14
    ann saves ann#3
(the links are mended, and all the laptops meet)
    ann gets 1 change from bob
    ann finds a fork after ann#1, into ann@2.6ba285 and ann@2.b8b133
    ann rescues ann#2 (wallpaper = red desert) as ann@2.b8b133#2
    ann takes the new identity ann@2.6ba285
    ann finds a conflict: ann@2.b8b133#2 (wallpaper = red desert) hides ann@2.6ba285#2 (wallpaper = misty hills)
    bob gets 1 change from ann
    bob rescues ann#3 (font = 14) as ann@2.6ba285#3
    twin gets 1 change from ann
    twin rescues ann#3 (font = 14) as ann@2.6ba285#3

Forks
    after ann#1, into ann@2.6ba285 and ann@2.b8b133

Rescued edits
    ann#2 (wallpaper = misty hills) as ann@2.6ba285#2
    ann#3 (font = 14) as ann@2.6ba285#3
    ann#2 (wallpaper = red desert) as ann@2.b8b133#2

Laptops
    ann is ann@2.6ba285
    bob is bob
    twin is ann@2.b8b133

Settings
    font = 14
    theme = dark
    wallpaper = red desert

Conflicts
    ann@2.b8b133#2 (wallpaper = red desert) hides ann@2.6ba285#2 (wallpaper = misty hills)

Edits: 4 made, 4 kept, 0 wiped by a restore
Forks: 1 found
Rescued edits: 3
Conflicts: 1 open
Messages: 17 sent, 1 lost, 0 repeated
