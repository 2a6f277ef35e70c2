Waves Against the Floe, seed 7.
Orcas X, Y and Z hunt the seal, @, as it flees east. Type help for the rules.

   1  2  3  4  5  6  7  8  9 10 11 12 13 14 15 16 17 18 19 20 21 22 23 24
a  ·  ·  ·  ·  ·  ·  ·  · ███ ·  ·  ·  ·  ·  ·  ·  ·  ·  ·  ·  ·  ·  ·  ·  a
b  ·  ·  ·  ·  ·  ·  · █████████ ·  ·  ·  ·  ·  ·  ·  ·  ·  ·  ·  ·  ·  ·  b
c  ·  ·  ·  ·  ·  ·  ·  · ███ ·  ·  ·  ·  · ███░░░██████ ·  ·  ·  ·  ·  ·  c
d <X> ·  ·  ·  ·  ·  ·  ·  ·  ·  ·  ·  · ██████░░░█████████ ·  · ██████░░░ d
e  ·  ·  ·  ·  ·  · ██████░░░█████████ · ███/^\░░░█████████ · ██████░░░░░░ e
f  ·  ·  ·  ·  · █████████░░░░░░██████ ·  · ███░░░███/^\ ·  · ███/^\░░░███ f
g <Y> ·  ·  ·  · ███████@████░░░███/^\ ·  ·  ·  ·  ·  ·  ·  · ██████░░░███ g
h  ·  ·  ·  ·  · ████████████░░░██████ ·  ·  ·  ·  ·  ·  ·  · ██████░░░███ h
i  ·  ·  ·  ·  ·  · █████████░░░██████ ·  · ███░░░██████ ·  ·  · ███░░░███ i
j <Z> ·  ·  ·  ·  ·  ·  ·  ·  ·  ·  ·  · ███░░░░░░██████/^\ ·  ·  ·  ·  ·  j
k  ·  ·  ·  ·  ·  ·  ·  ·  ·  ·  ·  ·  ·  · ░░░█████████ ·  ·  ·  ·  ·  ·  k
l  ·  ·  ·  ·  ·  ·  ·  ·  ·  ·  ·  ·  ·  ·  ·  ·  ·  ·  ·  ·  ·  ·  ·  ·  l
m  ·  ·  ·  ·  ·  ·  ·  ·  ·  ·  ·  ·  ·  ·  ·  ·  ·  ·  ·  ·  ·  ·  ·  ·  m
@ g8  33 squares from the shore
X d1  ●●●● breath 4
Y g1  ●●●● breath 4
Z j1  ●●●● breath 4
Round 1. Orcas? (xyz swim e3 f3 g3 | xy run e 3, z breathe | hint | help)
No. X can't run 5 with a breath of 4.
X runs 3 east, Y breathes and Z breathes.
X sends a wave of height 1 east. It does no harm.

   1  2  3  4  5  6  7  8  9 10 11 12 13 14 15 16 17 18 19 20 21 22 23 24
a  ·  ·  ·  ·  ·  ·  ·  · ███ ·  ·  ·  ·  ·  ·  ·  ·  ·  ·  ·  ·  ·  ·  ·  a
b  ·  ·  ·  ·  ·  ·  · █████████ ·  ·  ·  ·  ·  ·  ·  ·  ·  ·  ·  ·  ·  ·  b
c  ·  ·  ·  ·  ·  ·  ·  · ███ ·  ·  ·  ·  · ███░░░██████ ·  ·  ·  ·  ·  ·  c
d  ·  ·  · <X> ·  ·  ·  ·  ·  ·  ·  ·  · ██████░░░█████████ ·  · ██████░░░ d
e  ·  ·  ·  ·  ·  · ██████░░░█████████ · ███/^\░░░█████████ · ██████░░░░░░ e
f  ·  ·  ·  ·  · █████████░░░░░░██████ ·  · ███░░░███/^\ ·  · ███/^\░░░███ f
g <Y> ·  ·  ·  · ███████@████░░░███/^\ ·  ·  ·  ·  ·  ·  ·  · ██████░░░███ g
h  ·  ·  ·  ·  · ████████████░░░██████ ·  ·  ·  ·  ·  ·  ·  · ██████░░░███ h
i  ·  ·  ·  ·  ·  · █████████░░░██████ ·  · ███░░░██████ ·  ·  · ███░░░███ i
j <Z> ·  ·  ·  ·  ·  ·  ·  ·  ·  ·  ·  · ███░░░░░░██████/^\ ·  ·  ·  ·  ·  j
k  ·  ·  ·  ·  ·  ·  ·  ·  ·  ·  ·  ·  ·  · ░░░█████████ ·  ·  ·  ·  ·  ·  k
l  ·  ·  ·  ·  ·  ·  ·  ·  ·  ·  ·  ·  ·  ·  ·  ·  ·  ·  ·  ·  ·  ·  ·  ·  l
m  ·  ·  ·  ·  ·  ·  ·  ·  ·  ·  ·  ·  ·  ·  ·  ·  ·  ·  ·  ·  ·  ·  ·  ·  m
@ g8  33 squares from the shore
X d4  ●○○○ breath 1
Y g1  ●●●● breath 4
Z j1  ●●●● breath 4
Round 1. Seal? (e | ee | ne | g9 | stay | drift | hint | help)
The seal lies still.

   1  2  3  4  5  6  7  8  9 10 11 12 13 14 15 16 17 18 19 20 21 22 23 24
a  ·  ·  ·  ·  ·  ·  ·  · ███ ·  ·  ·  ·  ·  ·  ·  ·  ·  ·  ·  ·  ·  ·  ·  a
b  ·  ·  ·  ·  ·  ·  · █████████ ·  ·  ·  ·  ·  ·  ·  ·  ·  ·  ·  ·  ·  ·  b
c  ·  ·  ·  ·  ·  ·  ·  · ███ ·  ·  ·  ·  · ███░░░██████ ·  ·  ·  ·  ·  ·  c
d  ·  ·  · <X> ·  ·  ·  ·  ·  ·  ·  ·  · ██████░░░█████████ ·  · ██████░░░ d
e  ·  ·  ·  ·  ·  · ██████░░░█████████ · ███/^\░░░█████████ · ██████░░░░░░ e
f  ·  ·  ·  ·  · █████████░░░░░░██████ ·  · ███░░░███/^\ ·  · ███/^\░░░███ f
g <Y> ·  ·  ·  · ███████@████░░░███/^\ ·  ·  ·  ·  ·  ·  ·  · ██████░░░███ g
h  ·  ·  ·  ·  · ████████████░░░██████ ·  ·  ·  ·  ·  ·  ·  · ██████░░░███ h
i  ·  ·  ·  ·  ·  · █████████░░░██████ ·  · ███░░░██████ ·  ·  · ███░░░███ i
j <Z> ·  ·  ·  ·  ·  ·  ·  ·  ·  ·  ·  · ███░░░░░░██████/^\ ·  ·  ·  ·  ·  j
k  ·  ·  ·  ·  ·  ·  ·  ·  ·  ·  ·  ·  ·  · ░░░█████████ ·  ·  ·  ·  ·  ·  k
l  ·  ·  ·  ·  ·  ·  ·  ·  ·  ·  ·  ·  ·  ·  ·  ·  ·  ·  ·  ·  ·  ·  ·  ·  l
m  ·  ·  ·  ·  ·  ·  ·  ·  ·  ·  ·  ·  ·  ·  ·  ·  ·  ·  ·  ·  ·  ·  ·  ·  m
@ g8  33 squares from the shore
X d4  ●○○○ breath 1
Y g1  ●●●● breath 4
Z j1  ●●●● breath 4
Round 2. Orcas? (xyz swim e3 f3 g3 | xy run e 3, z breathe | hint | help)
No. X can't run 2 with a breath of 1.
X breathes, Y breathes and Z breathes.

   1  2  3  4  5  6  7  8  9 10 11 12 13 14 15 16 17 18 19 20 21 22 23 24
a  ·  ·  ·  ·  ·  ·  ·  · ███ ·  ·  ·  ·  ·  ·  ·  ·  ·  ·  ·  ·  ·  ·  ·  a
b  ·  ·  ·  ·  ·  ·  · █████████ ·  ·  ·  ·  ·  ·  ·  ·  ·  ·  ·  ·  ·  ·  b
c  ·  ·  ·  ·  ·  ·  ·  · ███ ·  ·  ·  ·  · ███░░░██████ ·  ·  ·  ·  ·  ·  c
d  ·  ·  · <X> ·  ·  ·  ·  ·  ·  ·  ·  · ██████░░░█████████ ·  · ██████░░░ d
e  ·  ·  ·  ·  ·  · ██████░░░█████████ · ███/^\░░░█████████ · ██████░░░░░░ e
f  ·  ·  ·  ·  · █████████░░░░░░██████ ·  · ███░░░███/^\ ·  · ███/^\░░░███ f
g <Y> ·  ·  ·  · ███████@████░░░███/^\ ·  ·  ·  ·  ·  ·  ·  · ██████░░░███ g
h  ·  ·  ·  ·  · ████████████░░░██████ ·  ·  ·  ·  ·  ·  ·  · ██████░░░███ h
i  ·  ·  ·  ·  ·  · █████████░░░██████ ·  · ███░░░██████ ·  ·  · ███░░░███ i
j <Z> ·  ·  ·  ·  ·  ·  ·  ·  ·  ·  ·  · ███░░░░░░██████/^\ ·  ·  ·  ·  ·  j
k  ·  ·  ·  ·  ·  ·  ·  ·  ·  ·  ·  ·  ·  · ░░░█████████ ·  ·  ·  ·  ·  ·  k
l  ·  ·  ·  ·  ·  ·  ·  ·  ·  ·  ·  ·  ·  ·  ·  ·  ·  ·  ·  ·  ·  ·  ·  ·  l
m  ·  ·  ·  ·  ·  ·  ·  ·  ·  ·  ·  ·  ·  ·  ·  ·  ·  ·  ·  ·  ·  ·  ·  ·  m
@ g8  33 squares from the shore
X d4  ●●●● breath 4
Y g1  ●●●● breath 4
Z j1  ●●●● breath 4
Round 2. Seal? (e | ee | ne | g9 | stay | drift | hint | help)
