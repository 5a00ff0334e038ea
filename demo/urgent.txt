update 1
mute
update 2
