# A laptop and its clone share an identity for as long as they take turns.
laptop ann
clone ann bob
set ann volume 1
sync ann bob
set bob zoom 1
sync ann bob
set ann volume 2
sync ann bob
set bob zoom 2
set ann volume 3
sync ann bob
