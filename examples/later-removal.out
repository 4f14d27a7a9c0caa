laptop ann
laptop bob
laptop cat
clock cat 4294967295
set cat proxy office
    cat saves cat#1
sync cat ann
    ann gets 1 change from cat
sync cat bob
    bob gets 1 change from cat
set ann proxy home
    ann saves ann#1
set ann proxy cafe
    ann saves ann#2
unset bob proxy
    bob saves bob#1
sync ann bob
    ann gets 1 change from bob
    ann finds a conflict: bob#1 (proxy unset) hides ann#2 (proxy = cafe)
    bob gets 2 changes from ann
    bob finds a conflict: bob#1 (proxy unset) hides ann#2 (proxy = cafe)
show ann
    ann is ann, with no settings
    ann has a conflict: bob#1 (proxy unset) hides ann#2 (proxy = cafe)
show cat
    cat is cat, with proxy = office
(the links are mended, and all the laptops meet)
    cat gets 3 changes from ann
    cat finds a conflict: bob#1 (proxy unset) hides ann#2 (proxy = cafe)

Laptops
    ann is ann
    bob is bob
    cat is cat

Conflicts
    bob#1 (proxy unset) hides ann#2 (proxy = cafe)

Edits: 4 made, 4 kept, 0 wiped by a restore
Forks: 0 found
Rescued edits: 0
Conflicts: 1 open
Messages: 18 sent, 0 lost, 0 repeated
