laptop ann
laptop bob
laptop cat
set ann zoom 100
    ann saves ann#1
set bob zoom 125
    bob saves bob#1
set ann font unset
    ann saves ann#2
unset bob font
    bob saves bob#2
set ann theme dark
    ann saves ann#3
set bob theme light
    bob saves bob#3
sync ann bob
    ann gets 3 changes from bob
    ann finds a conflict: bob#2 (font unset) hides ann#2 (font = unset)
    ann finds a conflict: bob#3 (theme = light) hides ann#3 (theme = dark)
    ann finds a conflict: bob#1 (zoom = 125) hides ann#1 (zoom = 100)
    bob gets 3 changes from ann
    bob finds a conflict: bob#2 (font unset) hides ann#2 (font = unset)
    bob finds a conflict: bob#3 (theme = light) hides ann#3 (theme = dark)
    bob finds a conflict: bob#1 (zoom = 125) hides ann#1 (zoom = 100)
set cat zoom 150
    cat saves cat#1
unset cat font
    cat saves cat#2
set cat theme dark
    cat saves cat#3
sync ann cat
    ann gets 3 changes from cat
    ann finds a conflict: cat#3 (theme = dark) hides bob#3 (theme = light)
    ann finds a conflict: cat#1 (zoom = 150) hides bob#1 (zoom = 125)
    cat gets 6 changes from ann
    cat finds a conflict: cat#2 (font unset) hides ann#2 (font = unset)
    cat finds a conflict: cat#3 (theme = dark) hides bob#3 (theme = light)
    cat finds a conflict: cat#1 (zoom = 150) hides bob#1 (zoom = 125)
    cat finds a conflict: cat#1 (zoom = 150) hides ann#1 (zoom = 100)
show ann
    ann is ann, with theme = dark, zoom = 150
    ann has a conflict: cat#2 (font unset) hides ann#2 (font = unset)
    ann has a conflict: cat#3 (theme = dark) hides bob#3 (theme = light)
    ann has a conflict: cat#1 (zoom = 150) hides bob#1 (zoom = 125)
    ann has a conflict: cat#1 (zoom = 150) hides ann#1 (zoom = 100)
(the links are mended, and all the laptops meet)
    bob gets 3 changes from ann
    bob finds a conflict: cat#3 (theme = dark) hides bob#3 (theme = light)
    bob finds a conflict: cat#1 (zoom = 150) hides bob#1 (zoom = 125)

Laptops
    ann is ann
    bob is bob
    cat is cat

Settings
    theme = dark
    zoom = 150

Conflicts
    cat#2 (font unset) hides ann#2 (font = unset)
    cat#3 (theme = dark) hides bob#3 (theme = light)
    cat#1 (zoom = 150) hides bob#1 (zoom = 125)
    cat#1 (zoom = 150) hides ann#1 (zoom = 100)

Edits: 9 made, 9 kept, 0 wiped by a restore
Forks: 0 found
Rescued edits: 0
Conflicts: 4 open
Messages: 15 sent, 0 lost, 0 repeated
