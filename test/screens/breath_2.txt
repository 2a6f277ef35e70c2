Waves Against the Floe, seed 23.
Orcas X, Y and Z hunt the seal, @, as it flees east. Type help for the rules.

   1  2  3  4  5  6  7  8  9 10 11 12 13 14 15 16 17 18 19 20 21 22 23 24
a  ·  ·  ·  ·  ·  ·  ·  ·  ·  ·  ·  ·  ·  ·  ·  ·  ·  ·  ·  ·  ·  ·  ·  ·  a
b  ·  ·  ·  ·  ·  ·  ·  ·  ·  ·  ·  ·  ·  ·  ·  ·  ·  · ██████░░░██████ ·  b
c  ·  ·  ·  ·  ·  ·  ·  ·  ·  ·  ·  ·  ·  ·  ·  ·  · █████████░░░░░░██████ c
d <X> ·  ·  ·  ·  ·  ·  ·  ·  ·  ·  ·  ·  ·  ·  ·  ·  · █████████░░░███ ·  d
e  ·  ·  ·  ·  ·  · ███/^\░░░███/^\ ·  ·  ·  ·  ·  ·  ·  ·  ·  ·  ·  ·  ·  e
f  ·  ·  ·  ·  · █████████░░░█████████ ·  ·  ·  ·  ·  ·  ·  ·  ·  ·  ·  ·  f
g <Y> ·  ·  ·  · ███/^\█@█░░░█████████ ·  · ██████░░░ ·  ·  ·  ·  ·  ·  ·  g
h  ·  ·  ·  ·  · /^\███░░░░░░██████/^\ ·  · ██████░░░███ ·  · ███░░░███ ·  h
i  ·  ·  ·  ·  ·  · ███░░░█████████ ·  ·  · ██████░░░███ · /^\███░░░██████ i
j <Z> ·  ·  ·  ·  ·  ·  ·  ·  ·  ·  ·  ·  · ██████░░░███ · ░░░░░░░░░██████ j
k  ·  ·  ·  ·  ·  ·  ·  ·  ·  ·  ·  ·  ·  ·  ·  ·  ·  ·  · /^\░░░░░░░░░░░░ k
l  ·  ·  ·  ·  ·  ·  ·  ·  ·  ·  ·  ·  ·  ·  ·  ·  ·  ·  ·  · ░░░██████ ·  l
m  ·  ·  ·  ·  ·  ·  ·  ·  ·  ·  ·  ·  ·  ·  ·  ·  ·  ·  ·  ·  ·  ·  ·  ·  m
@ g8  33 squares from the shore
X d1  ●● breath 2
Y g1  ●● breath 2
Z j1  ●● breath 2
Round 1. Orcas? (xyz swim e3 f3 g3 | xy run e 2, z breathe | hint | help)
X swims to f2, Y swims to g2 and Z swims to h2.

   1  2  3  4  5  6  7  8  9 10 11 12 13 14 15 16 17 18 19 20 21 22 23 24
a  ·  ·  ·  ·  ·  ·  ·  ·  ·  ·  ·  ·  ·  ·  ·  ·  ·  ·  ·  ·  ·  ·  ·  ·  a
b  ·  ·  ·  ·  ·  ·  ·  ·  ·  ·  ·  ·  ·  ·  ·  ·  ·  · ██████░░░██████ ·  b
c  ·  ·  ·  ·  ·  ·  ·  ·  ·  ·  ·  ·  ·  ·  ·  ·  · █████████░░░░░░██████ c
d  ·  ·  ·  ·  ·  ·  ·  ·  ·  ·  ·  ·  ·  ·  ·  ·  ·  · █████████░░░███ ·  d
e  ·  ·  ·  ·  ·  · ███/^\░░░███/^\ ·  ·  ·  ·  ·  ·  ·  ·  ·  ·  ·  ·  ·  e
f  · <X> ·  ·  · █████████░░░█████████ ·  ·  ·  ·  ·  ·  ·  ·  ·  ·  ·  ·  f
g  · <Y> ·  ·  · ███/^\█@█░░░█████████ ·  · ██████░░░ ·  ·  ·  ·  ·  ·  ·  g
h  · <Z> ·  ·  · /^\███░░░░░░██████/^\ ·  · ██████░░░███ ·  · ███░░░███ ·  h
i  ·  ·  ·  ·  ·  · ███░░░█████████ ·  ·  · ██████░░░███ · /^\███░░░██████ i
j  ·  ·  ·  ·  ·  ·  ·  ·  ·  ·  ·  ·  ·  · ██████░░░███ · ░░░░░░░░░██████ j
k  ·  ·  ·  ·  ·  ·  ·  ·  ·  ·  ·  ·  ·  ·  ·  ·  ·  ·  · /^\░░░░░░░░░░░░ k
l  ·  ·  ·  ·  ·  ·  ·  ·  ·  ·  ·  ·  ·  ·  ·  ·  ·  ·  ·  · ░░░██████ ·  l
m  ·  ·  ·  ·  ·  ·  ·  ·  ·  ·  ·  ·  ·  ·  ·  ·  ·  ·  ·  ·  ·  ·  ·  ·  m
@ g8  33 squares from the shore
X f2  ●● breath 2
Y g2  ●● breath 2
Z h2  ●● breath 2
Beware! The next wave could sink the seal at f7, f8, h8, f9, g9 and h9.
Round 1. Seal? (e | ee | ne | g9 | stay | drift | hint | help)
