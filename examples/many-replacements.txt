# After six replacements, a slow clock's edit still replaces all the earlier ones.
laptop far
laptop p1
set p1 theme v1
sync far p1
laptop p2
sync p2 p1
retire p1
set p2 theme v2
laptop p3
sync p3 p2
retire p2
set p3 theme v3
laptop p4
sync p4 p3
retire p3
set p4 theme v4
laptop p5
sync p5 p4
retire p4
set p5 theme v5
laptop p6
sync p6 p5
retire p5
set p6 theme v6
laptop p7
sync p7 p6
retire p6
clock p7 -100
set p7 theme v7
show p7
sync far p7
show far
