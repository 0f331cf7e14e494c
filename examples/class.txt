# A class file to start from. Change the patterns to the ones that you teach.
# A stop is played just before // or N.C., and an ending under a song's last chord.
# The first that fits is used, so the shorter ones come last.

style: ranchera valseada
meter: 3/4
pattern: root:q rest:h | fifth:q rest:h
run: root:q step:q step:q
run: root:q rest:q step:q
stop: root:q
stop: root:e
ending: root:q fifth:q root:q

style: ranchera lenta
meter: 4/4
pattern: root:q rest:q fifth:q rest:q
run: root:q rest:q step:q step:q
run: step:q
stop: root:q
stop: root:e
ending: root:q fifth:q root:q

style: polka
meter: 2/4
pattern: root:e rest:e fifth:e rest:e
run: step:e step:e
stop: root:e
ending: root:e fifth:e root:e

style: bolero
meter: 4/4
pattern: root:h fifth:q root:q
run: step:q step:q
run: step:q
stop: root:q
stop: root:e
ending: root:q fifth:q root:h
ending: root:h

style: son
meter: 3/4
pattern: rest:q root:q fifth:q
stop: root:q
stop: root:e
ending: root:q fifth:q root:q

student: Ana
knows: G A C D

student: Beto
knows: Sol La Si Do Re Mi Fa#
