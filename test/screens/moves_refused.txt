Waves Against the Floe, seed 24.
Orcas X, Y and Z hunt the seal, @, as it flees east. Type help for the rules.

   1  2  3  4  5  6  7  8  9 10 11 12 13 14 15 16 17 18 19 20 21 22 23 24
a  ·  ·  ·  ·  ·  · ██████ ·  ·  ·  ·  ·  ·  ·  ·  ·  · ██████░░░██████ ·  a
b  ·  ·  ·  ·  ·  · /^\██████ ·  ·  ·  ·  ·  ·  ·  · █████████░░░/^\███/^\ b
c  ·  ·  ·  ·  ·  · ██████ ·  ·  ·  ·  ·  ·  ·  ·  ·  · ██████░░░/^\███ ·  c
d <X> ·  ·  ·  ·  ·  ·  ·  ·  ·  ·  ·  ·  ·  ·  ·  ·  ·  ·  ·  ·  ·  ·  ·  d
e  ·  ·  ·  ·  · ███/^\/^\░░░██████ ·  ·  ·  ·  ·  ·  ·  ·  ·  ·  ·  ·  ·  e
f  ·  ·  ·  ·  · ██████/^\░░░░░░██████ ·  · ███/^\░░░██████ ·  ·  ·  ·  ·  f
g <Y> ·  ·  ·  · ███████@█/^\░░░██████ · █████████░░░█████████ ·  ·  · ░░░ g
h  ·  ·  ·  ·  · ████████████░░░██████ · ███/^\███░░░██████/^\ ·  · /^\░░░ h
i  ·  ·  ·  ·  · █████████/^\░░░██████ · ██████/^\░░░█████████ ·  · ██████ i
j <Z> ·  ·  ·  ·  ·  ·  ·  ·  ·  ·  ·  ·  · ██████░░░██████ ·  ·  · ██████ j
k  ·  ·  ·  ·  ·  ·  ·  ·  ·  ·  ·  ·  ·  ·  ·  ·  ·  ·  ·  ·  ·  ·  · /^\ k
l  ·  ·  ·  ·  ·  ·  ·  ·  ·  ·  ·  ·  ·  ·  ·  ·  ·  ·  ·  ·  ·  ·  ·  ·  l
m  ·  ·  ·  ·  ·  ·  ·  ·  ·  ·  ·  ·  ·  ·  ·  ·  ·  ·  ·  ·  ·  ·  ·  ·  m
@ g8  33 squares from the shore
X d1  ●●●●●● breath 6
Y g1  ●●●●●● breath 6
Z j1  ●●●●●● breath 6
Round 1. Orcas? (xyz swim e3 f3 g3 | xy run e 3, z breathe | hint | help)
X breathes, Y breathes and Z breathes.

   1  2  3  4  5  6  7  8  9 10 11 12 13 14 15 16 17 18 19 20 21 22 23 24
a  ·  ·  ·  ·  ·  · ██████ ·  ·  ·  ·  ·  ·  ·  ·  ·  · ██████░░░██████ ·  a
b  ·  ·  ·  ·  ·  · /^\██████ ·  ·  ·  ·  ·  ·  ·  · █████████░░░/^\███/^\ b
c  ·  ·  ·  ·  ·  · ██████ ·  ·  ·  ·  ·  ·  ·  ·  ·  · ██████░░░/^\███ ·  c
d <X> ·  ·  ·  ·  ·  ·  ·  ·  ·  ·  ·  ·  ·  ·  ·  ·  ·  ·  ·  ·  ·  ·  ·  d
e  ·  ·  ·  ·  · ███/^\/^\░░░██████ ·  ·  ·  ·  ·  ·  ·  ·  ·  ·  ·  ·  ·  e
f  ·  ·  ·  ·  · ██████/^\░░░░░░██████ ·  · ███/^\░░░██████ ·  ·  ·  ·  ·  f
g <Y> ·  ·  ·  · ███████@█/^\░░░██████ · █████████░░░█████████ ·  ·  · ░░░ g
h  ·  ·  ·  ·  · ████████████░░░██████ · ███/^\███░░░██████/^\ ·  · /^\░░░ h
i  ·  ·  ·  ·  · █████████/^\░░░██████ · ██████/^\░░░█████████ ·  · ██████ i
j <Z> ·  ·  ·  ·  ·  ·  ·  ·  ·  ·  ·  ·  · ██████░░░██████ ·  ·  · ██████ j
k  ·  ·  ·  ·  ·  ·  ·  ·  ·  ·  ·  ·  ·  ·  ·  ·  ·  ·  ·  ·  ·  ·  · /^\ k
l  ·  ·  ·  ·  ·  ·  ·  ·  ·  ·  ·  ·  ·  ·  ·  ·  ·  ·  ·  ·  ·  ·  ·  ·  l
m  ·  ·  ·  ·  ·  ·  ·  ·  ·  ·  ·  ·  ·  ·  ·  ·  ·  ·  ·  ·  ·  ·  ·  ·  m
@ g8  33 squares from the shore
X d1  ●●●●●● breath 6
Y g1  ●●●●●● breath 6
Z j1  ●●●●●● breath 6
Round 1. Seal? (e | ee | ne | g9 | stay | drift | hint | help)
No. The seal can go only two steps in a turn.
No. The seal can go only two steps in a turn.
No. A ridge is in the way. The seal has to stop on it first.
The seal shifts to g6.

   1  2  3  4  5  6  7  8  9 10 11 12 13 14 15 16 17 18 19 20 21 22 23 24
a  ·  ·  ·  ·  ·  · ██████ ·  ·  ·  ·  ·  ·  ·  ·  ·  · ██████░░░██████ ·  a
b  ·  ·  ·  ·  ·  · /^\██████ ·  ·  ·  ·  ·  ·  ·  · █████████░░░/^\███/^\ b
c  ·  ·  ·  ·  ·  · ██████ ·  ·  ·  ·  ·  ·  ·  ·  ·  · ██████░░░/^\███ ·  c
d <X> ·  ·  ·  ·  ·  ·  ·  ·  ·  ·  ·  ·  ·  ·  ·  ·  ·  ·  ·  ·  ·  ·  ·  d
e  ·  ·  ·  ·  · ███/^\/^\░░░██████ ·  ·  ·  ·  ·  ·  ·  ·  ·  ·  ·  ·  ·  e
f  ·  ·  ·  ·  · ██████/^\░░░░░░██████ ·  · ███/^\░░░██████ ·  ·  ·  ·  ·  f
g <Y> ·  ·  ·  · █@███████/^\░░░██████ · █████████░░░█████████ ·  ·  · ░░░ g
h  ·  ·  ·  ·  · ████████████░░░██████ · ███/^\███░░░██████/^\ ·  · /^\░░░ h
i  ·  ·  ·  ·  · █████████/^\░░░██████ · ██████/^\░░░█████████ ·  · ██████ i
j <Z> ·  ·  ·  ·  ·  ·  ·  ·  ·  ·  ·  ·  · ██████░░░██████ ·  ·  · ██████ j
k  ·  ·  ·  ·  ·  ·  ·  ·  ·  ·  ·  ·  ·  ·  ·  ·  ·  ·  ·  ·  ·  ·  · /^\ k
l  ·  ·  ·  ·  ·  ·  ·  ·  ·  ·  ·  ·  ·  ·  ·  ·  ·  ·  ·  ·  ·  ·  ·  ·  l
m  ·  ·  ·  ·  ·  ·  ·  ·  ·  ·  ·  ·  ·  ·  ·  ·  ·  ·  ·  ·  ·  ·  ·  ·  m
@ g6  35 squares from the shore
X d1  ●●●●●● breath 6
Y g1  ●●●●●● breath 6
Z j1  ●●●●●● breath 6
Round 2. Orcas? (xyz swim e3 f3 g3 | xy run e 3, z breathe | hint | help)
X breathes, Y breathes and Z breathes.

   1  2  3  4  5  6  7  8  9 10 11 12 13 14 15 16 17 18 19 20 21 22 23 24
a  ·  ·  ·  ·  ·  · ██████ ·  ·  ·  ·  ·  ·  ·  ·  ·  · ██████░░░██████ ·  a
b  ·  ·  ·  ·  ·  · /^\██████ ·  ·  ·  ·  ·  ·  ·  · █████████░░░/^\███/^\ b
c  ·  ·  ·  ·  ·  · ██████ ·  ·  ·  ·  ·  ·  ·  ·  ·  · ██████░░░/^\███ ·  c
d <X> ·  ·  ·  ·  ·  ·  ·  ·  ·  ·  ·  ·  ·  ·  ·  ·  ·  ·  ·  ·  ·  ·  ·  d
e  ·  ·  ·  ·  · ███/^\/^\░░░██████ ·  ·  ·  ·  ·  ·  ·  ·  ·  ·  ·  ·  ·  e
f  ·  ·  ·  ·  · ██████/^\░░░░░░██████ ·  · ███/^\░░░██████ ·  ·  ·  ·  ·  f
g <Y> ·  ·  ·  · █@███████/^\░░░██████ · █████████░░░█████████ ·  ·  · ░░░ g
h  ·  ·  ·  ·  · ████████████░░░██████ · ███/^\███░░░██████/^\ ·  · /^\░░░ h
i  ·  ·  ·  ·  · █████████/^\░░░██████ · ██████/^\░░░█████████ ·  · ██████ i
j <Z> ·  ·  ·  ·  ·  ·  ·  ·  ·  ·  ·  ·  · ██████░░░██████ ·  ·  · ██████ j
k  ·  ·  ·  ·  ·  ·  ·  ·  ·  ·  ·  ·  ·  ·  ·  ·  ·  ·  ·  ·  ·  ·  · /^\ k
l  ·  ·  ·  ·  ·  ·  ·  ·  ·  ·  ·  ·  ·  ·  ·  ·  ·  ·  ·  ·  ·  ·  ·  ·  l
m  ·  ·  ·  ·  ·  ·  ·  ·  ·  ·  ·  ·  ·  ·  ·  ·  ·  ·  ·  ·  ·  ·  ·  ·  m
@ g6  35 squares from the shore
X d1  ●●●●●● breath 6
Y g1  ●●●●●● breath 6
Z j1  ●●●●●● breath 6
Round 2. Seal? (e | ee | ne | g9 | stay | drift | hint | help)
No. There's no ice there.
No. Give the seal one or two steps such as e or ne, a square such as g9, stay or drift.
No. Give the seal one or two steps such as e or ne, a square such as g9, stay or drift.
No. Give the seal one or two steps such as e or ne, a square such as g9, stay or drift.
No. Give the seal one or two steps such as e or ne, a square such as g9, stay or drift.
No. Give the seal one or two steps such as e or ne, a square such as g9, stay or drift.
seed 24
xyz breathe
ww
xyz breathe
