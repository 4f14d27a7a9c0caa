# Bob settles a conflict by choosing the value that's showing. Repeats and a restart add no news.
laptop ann
laptop bob
laptop cat
links loss 0 repeat 100 delay 0
clock ann 500
set ann volume 3
set bob volume 9
sync ann bob
sync cat bob
restart bob
sync bob ann
set bob volume 3
show bob
show cat
sync cat bob
show cat
