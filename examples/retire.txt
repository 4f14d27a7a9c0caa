# A retired laptop is left out of the last meetings and the report, and its edits stay.
laptop ann
laptop bob
laptop cat
set ann theme dark
sync ann bob
retire ann
set bob volume 3
