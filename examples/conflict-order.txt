# Conflicts are listed by what each laptop's own clock read.
laptop ann
laptop bob
laptop cat
clock ann 1000
set ann theme dark
clock ann 0
sync ann bob
set bob theme red
set cat font serif
clock cat -3
set cat theme green
set ann theme blue
