# The later of two edits wins, though both replace one from a far-off clock.
laptop ann
laptop bob
laptop cat
clock cat 4294967295
set cat proxy office
sync cat ann
sync cat bob
set ann proxy home
set ann proxy cafe
unset bob proxy
sync ann bob
show ann
show cat
