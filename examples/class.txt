# A class file to start from. Change the patterns to the ones that you teach.

style: ranchera valseada
meter: 3/4
pattern: root:q rest:h | fifth:q rest:h
run: root:q step:q step:q
run: root:q rest:q step:q

style: ranchera lenta
meter: 4/4
pattern: root:q rest:q fifth:q rest:q
run: root:q rest:q step:q step:q
run: step:q

style: polka
meter: 2/4
pattern: root:e rest:e fifth:e rest:e
run: step:e step:e

style: bolero
meter: 4/4
pattern: root:h fifth:q root:q
run: step:q step:q
run: step:q

style: son
meter: 3/4
pattern: rest:q root:q fifth:q

student: Ana
knows: G A C D

student: Beto
knows: Sol La Si Do Re Mi Fa#
