laptop far
laptop p1
set p1 theme v1
    p1 saves p1#1
sync far p1
    far gets 1 change from p1
laptop p2
sync p2 p1
    p2 gets 1 change from p1
retire p1
set p2 theme v2
    p2 saves p2#1
laptop p3
sync p3 p2
    p3 gets 2 changes from p2
retire p2
set p3 theme v3
    p3 saves p3#1
laptop p4
sync p4 p3
    p4 gets 3 changes from p3
retire p3
set p4 theme v4
    p4 saves p4#1
laptop p5
sync p5 p4
    p5 gets 4 changes from p4
retire p4
set p5 theme v5
    p5 saves p5#1
laptop p6
sync p6 p5
    p6 gets 5 changes from p5
retire p5
set p6 theme v6
    p6 saves p6#1
laptop p7
sync p7 p6
    p7 gets 6 changes from p6
retire p6
clock p7 -100
set p7 theme v7
    p7 saves p7#1
show p7
    p7 is p7, with theme = v7
sync far p7
    far gets 6 changes from p7
show far
    far is far, with theme = v7
(the links are mended, and all the laptops meet)

Laptops
    far is far
    p7 is p7

Settings
    theme = v7

Edits: 7 made, 7 kept, 0 wiped by a restore
Forks: 0 found
Rescued edits: 0
Conflicts: 0 open
Messages: 20 sent, 0 lost, 0 repeated
