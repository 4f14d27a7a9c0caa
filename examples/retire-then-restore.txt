# A restore wipes the last copy of a retired laptop's edit.
laptop ann
laptop bob
backup bob blank
set ann theme dark
sync ann bob
retire ann
restore bob blank
set bob zoom 2
