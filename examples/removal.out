laptop ann
laptop bob
set ann proxy office
    ann saves ann#1
backup ann monday
clock ann -50
unset ann proxy
    ann saves ann#2
sync ann bob
    bob gets 2 changes from ann
restore ann monday
show ann
    ann is ann, with proxy = office
unset ann font
    ann saves ann#2
sync ann bob
    ann gets 1 change from bob
    ann finds a fork after ann#1, into ann@2.6ba285 and ann@2.b8b133
    ann rescues ann#2 (proxy unset) as ann@2.6ba285#2
    ann takes the new identity ann@2.b8b133
    bob gets 1 change from ann
    bob finds a fork after ann#1, into ann@2.6ba285 and ann@2.b8b133
    bob rescues ann#2 (font unset) as ann@2.b8b133#2
show ann
    ann is ann@2.b8b133, with no settings
(the links are mended, and all the laptops meet)

Forks
    after ann#1, into ann@2.6ba285 and ann@2.b8b133

Rescued edits
    ann#2 (font unset) as ann@2.b8b133#2
    ann#2 (proxy unset) as ann@2.6ba285#2

Laptops
    ann is ann@2.b8b133
    bob is bob

Edits: 3 made, 3 kept, 0 wiped by a restore
Forks: 1 found
Rescued edits: 2
Conflicts: 0 open
Messages: 10 sent, 0 lost, 0 repeated
