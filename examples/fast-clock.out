laptop ann
laptop bob
crash ann
clock ann 4294967295
restart ann
set ann sleep-after 5
    ann saves ann#1
backup ann fast
clone ann twin
set twin font 12
    twin saves ann#2
set bob font 14
    bob saves bob#1
clock ann 0
set ann zoom 100
    ann saves ann#2
set bob zoom 125
    bob saves bob#2
unset bob sleep-after
    bob saves bob#3
sync ann twin
    ann gets 1 change from twin
    ann finds a fork after ann#1, into ann@2.b8b133 and ann@2.e9d938
    ann rescues ann#2 (font = 12) as ann@2.e9d938#2
    ann takes the new identity ann@2.b8b133
    twin gets 1 change from ann
    twin finds a fork after ann#1, into ann@2.b8b133 and ann@2.e9d938
    twin rescues ann#2 (zoom = 100) as ann@2.b8b133#2
    twin takes the new identity ann@2.e9d938
sync ann bob
    ann gets 3 changes from bob
    ann finds a conflict: bob#1 (font = 14) hides ann@2.e9d938#2 (font = 12)
    ann finds a conflict: ann#1 (sleep-after = 5) hides bob#3 (sleep-after unset)
    ann finds a conflict: bob#2 (zoom = 125) hides ann@2.b8b133#2 (zoom = 100)
    bob gets 3 changes from ann
    bob finds a fork after ann#1, into ann@2.b8b133 and ann@2.e9d938
    bob rescues ann#2 (zoom = 100) as ann@2.b8b133#2
    bob rescues ann#2 (font = 12) as ann@2.e9d938#2
    bob finds a conflict: bob#1 (font = 14) hides ann@2.e9d938#2 (font = 12)
    bob finds a conflict: ann#1 (sleep-after = 5) hides bob#3 (sleep-after unset)
    bob finds a conflict: bob#2 (zoom = 125) hides ann@2.b8b133#2 (zoom = 100)
(the links are mended, and all the laptops meet)
    twin gets 3 changes from ann
    twin finds a conflict: bob#1 (font = 14) hides ann@2.e9d938#2 (font = 12)
    twin finds a conflict: ann#1 (sleep-after = 5) hides bob#3 (sleep-after unset)
    twin finds a conflict: bob#2 (zoom = 125) hides ann@2.b8b133#2 (zoom = 100)

Forks
    after ann#1, into ann@2.b8b133 and ann@2.e9d938

Rescued edits
    ann#2 (zoom = 100) as ann@2.b8b133#2
    ann#2 (font = 12) as ann@2.e9d938#2

Laptops
    ann is ann@2.b8b133
    bob is bob
    twin is ann@2.e9d938

Settings
    font = 14
    sleep-after = 5
    zoom = 125

Conflicts
    bob#1 (font = 14) hides ann@2.e9d938#2 (font = 12)
    ann#1 (sleep-after = 5) hides bob#3 (sleep-after unset)
    bob#2 (zoom = 125) hides ann@2.b8b133#2 (zoom = 100)

Edits: 6 made, 6 kept, 0 wiped by a restore
Forks: 1 found
Rescued edits: 2
Conflicts: 3 open
Messages: 15 sent, 0 lost, 0 repeated
