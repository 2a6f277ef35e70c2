Waves Against the Floe, seed 7.
Orcas X, Y and Z hunt the seal, @, as it flees east. Type help for the rules.

   1  2  3  4  5  6  7  8  9 10 11 12 13 14 15 16 17 18 19 20 21 22 23 24
a  ·  ·  ·  ·  ·  ·  ·  · ███ ·  ·  ·  ·  ·  ·  ·  ·  ·  ·  ·  ·  ·  ·  ·  a
b  ·  ·  ·  ·  ·  ·  · █████████ ·  ·  ·  ·  ·  ·  ·  ·  ·  ·  ·  ·  ·  ·  b
c  ·  ·  ·  ·  ·  ·  ·  · ███ ·  ·  ·  ·  · ███░░░██████ ·  ·  ·  ·  ·  ·  c
d <X> ·  ·  ·  ·  ·  ·  ·  ·  ·  ·  ·  · ██████░░░█████████ ·  · ██████░░░ d
e  ·  ·  ·  ·  ·  · ██████░░░█████████ · ███/^\░░░█████████ · ██████░░░░░░ e
f  ·  ·  ·  ·  · █████████░░░░░░██████ ·  · ███░░░███/^\ ·  · ███/^\░░░███ f
g <Y> ·  ·  ·  · ███████@████░░░███/^\ ·  ·  ·  ·  ·  ·  ·  · ██████░░░███ g
h  ·  ·  ·  ·  · ████████████░░░██████ ·  ·  ·  ·  ·  ·  ·  · ██████░░░███ h
i  ·  ·  ·  ·  ·  · █████████░░░██████ ·  · ███░░░██████ ·  ·  · ███░░░███ i
j <Z> ·  ·  ·  ·  ·  ·  ·  ·  ·  ·  ·  · ███░░░░░░██████/^\ ·  ·  ·  ·  ·  j
k  ·  ·  ·  ·  ·  ·  ·  ·  ·  ·  ·  ·  ·  · ░░░█████████ ·  ·  ·  ·  ·  ·  k
l  ·  ·  ·  ·  ·  ·  ·  ·  ·  ·  ·  ·  ·  ·  ·  ·  ·  ·  ·  ·  ·  ·  ·  ·  l
m  ·  ·  ·  ·  ·  ·  ·  ·  ·  ·  ·  ·  ·  ·  ·  ·  ·  ·  ·  ·  ·  ·  ·  ·  m
@ g8  33 squares from the shore
X d1  ●●●●●● breath 6
Y g1  ●●●●●● breath 6
Z j1  ●●●●●● breath 6
Round 1. Orcas? (xyz swim e3 f3 g3 | xy run e 3, z breathe | hint | help)
X swims to f3, Y swims to g3 and Z swims to h3.

   1  2  3  4  5  6  7  8  9 10 11 12 13 14 15 16 17 18 19 20 21 22 23 24
a  ·  ·  ·  ·  ·  ·  ·  · ███ ·  ·  ·  ·  ·  ·  ·  ·  ·  ·  ·  ·  ·  ·  ·  a
b  ·  ·  ·  ·  ·  ·  · █████████ ·  ·  ·  ·  ·  ·  ·  ·  ·  ·  ·  ·  ·  ·  b
c  ·  ·  ·  ·  ·  ·  ·  · ███ ·  ·  ·  ·  · ███░░░██████ ·  ·  ·  ·  ·  ·  c
d  ·  ·  ·  ·  ·  ·  ·  ·  ·  ·  ·  ·  · ██████░░░█████████ ·  · ██████░░░ d
e  ·  ·  ·  ·  ·  · ██████░░░█████████ · ███/^\░░░█████████ · ██████░░░░░░ e
f  ·  · <X> ·  · █████████░░░░░░██████ ·  · ███░░░███/^\ ·  · ███/^\░░░███ f
g  ·  · <Y> ·  · ███████@████░░░███/^\ ·  ·  ·  ·  ·  ·  ·  · ██████░░░███ g
h  ·  · <Z> ·  · ████████████░░░██████ ·  ·  ·  ·  ·  ·  ·  · ██████░░░███ h
i  ·  ·  ·  ·  ·  · █████████░░░██████ ·  · ███░░░██████ ·  ·  · ███░░░███ i
j  ·  ·  ·  ·  ·  ·  ·  ·  ·  ·  ·  ·  · ███░░░░░░██████/^\ ·  ·  ·  ·  ·  j
k  ·  ·  ·  ·  ·  ·  ·  ·  ·  ·  ·  ·  ·  · ░░░█████████ ·  ·  ·  ·  ·  ·  k
l  ·  ·  ·  ·  ·  ·  ·  ·  ·  ·  ·  ·  ·  ·  ·  ·  ·  ·  ·  ·  ·  ·  ·  ·  l
m  ·  ·  ·  ·  ·  ·  ·  ·  ·  ·  ·  ·  ·  ·  ·  ·  ·  ·  ·  ·  ·  ·  ·  ·  m
@ g8  33 squares from the shore
X f3  ●●●●●● breath 6
Y g3  ●●●●●● breath 6
Z h3  ●●●●●● breath 6
Beware! The next wave could sink the seal at f7, e8, f8, g8, h8, i8, f9, g9, h9 and g10, or after a drift.
Round 1. Seal? (e | ee | ne | g9 | stay | drift | hint | help)
The seal shifts to g6.

   1  2  3  4  5  6  7  8  9 10 11 12 13 14 15 16 17 18 19 20 21 22 23 24
a  ·  ·  ·  ·  ·  ·  ·  · ███ ·  ·  ·  ·  ·  ·  ·  ·  ·  ·  ·  ·  ·  ·  ·  a
b  ·  ·  ·  ·  ·  ·  · █████████ ·  ·  ·  ·  ·  ·  ·  ·  ·  ·  ·  ·  ·  ·  b
c  ·  ·  ·  ·  ·  ·  ·  · ███ ·  ·  ·  ·  · ███░░░██████ ·  ·  ·  ·  ·  ·  c
d  ·  ·  ·  ·  ·  ·  ·  ·  ·  ·  ·  ·  · ██████░░░█████████ ·  · ██████░░░ d
e  ·  ·  ·  ·  ·  · ██████░░░█████████ · ███/^\░░░█████████ · ██████░░░░░░ e
f  ·  · <X> ·  · █████████░░░░░░██████ ·  · ███░░░███/^\ ·  · ███/^\░░░███ f
g  ·  · <Y> ·  · █@██████████░░░███/^\ ·  ·  ·  ·  ·  ·  ·  · ██████░░░███ g
h  ·  · <Z> ·  · ████████████░░░██████ ·  ·  ·  ·  ·  ·  ·  · ██████░░░███ h
i  ·  ·  ·  ·  ·  · █████████░░░██████ ·  · ███░░░██████ ·  ·  · ███░░░███ i
j  ·  ·  ·  ·  ·  ·  ·  ·  ·  ·  ·  ·  · ███░░░░░░██████/^\ ·  ·  ·  ·  ·  j
k  ·  ·  ·  ·  ·  ·  ·  ·  ·  ·  ·  ·  ·  · ░░░█████████ ·  ·  ·  ·  ·  ·  k
l  ·  ·  ·  ·  ·  ·  ·  ·  ·  ·  ·  ·  ·  ·  ·  ·  ·  ·  ·  ·  ·  ·  ·  ·  l
m  ·  ·  ·  ·  ·  ·  ·  ·  ·  ·  ·  ·  ·  ·  ·  ·  ·  ·  ·  ·  ·  ·  ·  ·  m
@ g6  35 squares from the shore
X f3  ●●●●●● breath 6
Y g3  ●●●●●● breath 6
Z h3  ●●●●●● breath 6
The chase would go on. Nothing has moved yet.
Beware! The next wave could sink the seal at f7, e8, f8, g8, h8, i8, f9, g9, h9 and g10, or after a drift.
Round 1. Seal? (e | ee | ne | g9 | stay | drift | hint | help)
The seal drifts east with its floe.

   1  2  3  4  5  6  7  8  9 10 11 12 13 14 15 16 17 18 19 20 21 22 23 24
a  ·  ·  ·  ·  ·  ·  ·  · ███ ·  ·  ·  ·  ·  ·  ·  ·  ·  ·  ·  ·  ·  ·  ·  a
b  ·  ·  ·  ·  ·  ·  · █████████ ·  ·  ·  ·  ·  ·  ·  ·  ·  ·  ·  ·  ·  ·  b
c  ·  ·  ·  ·  ·  ·  ·  · ███ ·  ·  ·  ·  ·  · ███░░░██████ ·  ·  ·  ·  ·  c
d  ·  ·  ·  ·  ·  ·  ·  ·  ·  ·  ·  ·  ·  · ██████░░░█████████ ·  · ██████ d
e  ·  ·  ·  ·  ·  ·  · ██████░░░█████████ · ███/^\░░░█████████ · ██████░░░ e
f  ·  · <X> ·  ·  · █████████░░░░░░██████ ·  · ███░░░███/^\ ·  · ███/^\░░░ f
g  ·  · <Y> ·  ·  · ███████@████░░░███/^\ ·  ·  ·  ·  ·  ·  ·  · ██████░░░ g
h  ·  · <Z> ·  ·  · ████████████░░░██████ ·  ·  ·  ·  ·  ·  ·  · ██████░░░ h
i  ·  ·  ·  ·  ·  ·  · █████████░░░██████ · ███░░░██████ ·  ·  ·  · ███░░░ i
j  ·  ·  ·  ·  ·  ·  ·  ·  ·  ·  ·  ·  · ███░░░░░░██████/^\ ·  ·  ·  ·  ·  j
k  ·  ·  ·  ·  ·  ·  ·  ·  ·  ·  ·  ·  ·  · ░░░█████████ ·  ·  ·  ·  ·  ·  k
l  ·  ·  ·  ·  ·  ·  ·  ·  ·  ·  ·  ·  ·  ·  ·  ·  ·  ·  ·  ·  ·  ·  ·  ·  l
m  ·  ·  ·  ·  ·  ·  ·  ·  ·  ·  ·  ·  ·  ·  ·  ·  ·  ·  ·  ·  ·  ·  ·  ·  m
@ g9  32 squares from the shore
X f3  ●●●●●● breath 6
Y g3  ●●●●●● breath 6
Z h3  ●●●●●● breath 6
The chase would go on. Nothing has moved yet.
Beware! The next wave could sink the seal at f7, e8, f8, g8, h8, i8, f9, g9, h9 and g10, or after a drift.
Round 1. Seal? (e | ee | ne | g9 | stay | drift | hint | help)
The seal lies still.

   1  2  3  4  5  6  7  8  9 10 11 12 13 14 15 16 17 18 19 20 21 22 23 24
a  ·  ·  ·  ·  ·  ·  ·  · ███ ·  ·  ·  ·  ·  ·  ·  ·  ·  ·  ·  ·  ·  ·  ·  a
b  ·  ·  ·  ·  ·  ·  · █████████ ·  ·  ·  ·  ·  ·  ·  ·  ·  ·  ·  ·  ·  ·  b
c  ·  ·  ·  ·  ·  ·  ·  · ███ ·  ·  ·  ·  · ███░░░██████ ·  ·  ·  ·  ·  ·  c
d  ·  ·  ·  ·  ·  ·  ·  ·  ·  ·  ·  ·  · ██████░░░█████████ ·  · ██████░░░ d
e  ·  ·  ·  ·  ·  · ██████░░░█████████ · ███/^\░░░█████████ · ██████░░░░░░ e
f  ·  · <X> ·  · █████████░░░░░░██████ ·  · ███░░░███/^\ ·  · ███/^\░░░███ f
g  ·  · <Y> ·  · ███████@████░░░███/^\ ·  ·  ·  ·  ·  ·  ·  · ██████░░░███ g
h  ·  · <Z> ·  · ████████████░░░██████ ·  ·  ·  ·  ·  ·  ·  · ██████░░░███ h
i  ·  ·  ·  ·  ·  · █████████░░░██████ ·  · ███░░░██████ ·  ·  · ███░░░███ i
j  ·  ·  ·  ·  ·  ·  ·  ·  ·  ·  ·  ·  · ███░░░░░░██████/^\ ·  ·  ·  ·  ·  j
k  ·  ·  ·  ·  ·  ·  ·  ·  ·  ·  ·  ·  ·  · ░░░█████████ ·  ·  ·  ·  ·  ·  k
l  ·  ·  ·  ·  ·  ·  ·  ·  ·  ·  ·  ·  ·  ·  ·  ·  ·  ·  ·  ·  ·  ·  ·  ·  l
m  ·  ·  ·  ·  ·  ·  ·  ·  ·  ·  ·  ·  ·  ·  ·  ·  ·  ·  ·  ·  ·  ·  ·  ·  m
@ g8  33 squares from the shore
X f3  ●●●●●● breath 6
Y g3  ●●●●●● breath 6
Z h3  ●●●●●● breath 6
Round 2. Orcas? (xyz swim e3 f3 g3 | xy run e 3, z breathe | hint | help)
X runs 2 east, Y runs 2 east and Z runs 2 east.
X, Y and Z send a wave of height 3 east. It washes the seal 2 squares along and cracks 1 weak line.

   1  2  3  4  5  6  7  8  9 10 11 12 13 14 15 16 17 18 19 20 21 22 23 24
a  ·  ·  ·  ·  ·  ·  ·  · ███ ·  ·  ·  ·  ·  ·  ·  ·  ·  ·  ·  ·  ·  ·  ·  a
b  ·  ·  ·  ·  ·  ·  · █████████ ·  ·  ·  ·  ·  ·  ·  ·  ·  ·  ·  ·  ·  ·  b
c  ·  ·  ·  ·  ·  ·  ·  · ███ ·  ·  ·  ·  · ███░░░██████ ·  ·  ·  ·  ·  ·  c
d  ·  ·  ·  ·  ·  ·  ·  ·  ·  ·  ·  ·  · ██████░░░█████████ ·  · ██████░░░ d
e  ·  ·  ·  ·  ·  · ██████ · █████████ · ███/^\░░░█████████ · ██████░░░░░░ e
f  ·  ·  ·  · <X>█████████ ·  · ██████ ·  · ███░░░███/^\ ·  · ███/^\░░░███ f
g  ·  ·  ·  · <Y>████████████*@*███/^\ ·  ·  ·  ·  ·  ·  ·  · ██████░░░███ g
h  ·  ·  ·  · <Z>████████████ · ██████ ·  ·  ·  ·  ·  ·  ·  · ██████░░░███ h
i  ·  ·  ·  ·  ·  · █████████ · ██████ ·  · ███░░░██████ ·  ·  · ███░░░███ i
j  ·  ·  ·  ·  ·  ·  ·  ·  ·  ·  ·  ·  · ███░░░░░░██████/^\ ·  ·  ·  ·  ·  j
k  ·  ·  ·  ·  ·  ·  ·  ·  ·  ·  ·  ·  ·  · ░░░█████████ ·  ·  ·  ·  ·  ·  k
l  ·  ·  ·  ·  ·  ·  ·  ·  ·  ·  ·  ·  ·  ·  ·  ·  ·  ·  ·  ·  ·  ·  ·  ·  l
m  ·  ·  ·  ·  ·  ·  ·  ·  ·  ·  ·  ·  ·  ·  ·  ·  ·  ·  ·  ·  ·  ·  ·  ·  m
@ g10 31 squares from the shore
X f5  ●●●●○○ breath 4
Y g5  ●●●●○○ breath 4
Z h5  ●●●●○○ breath 4
That would be a splash. Nothing has moved yet.
Round 2. Orcas? (xyz swim e3 f3 g3 | xy run e 3, z breathe | hint | help)
X runs 2 east, Y breathes and Z breathes.
X sends a wave of height 1 east. It does no harm.

   1  2  3  4  5  6  7  8  9 10 11 12 13 14 15 16 17 18 19 20 21 22 23 24
a  ·  ·  ·  ·  ·  ·  ·  · ███ ·  ·  ·  ·  ·  ·  ·  ·  ·  ·  ·  ·  ·  ·  ·  a
b  ·  ·  ·  ·  ·  ·  · █████████ ·  ·  ·  ·  ·  ·  ·  ·  ·  ·  ·  ·  ·  ·  b
c  ·  ·  ·  ·  ·  ·  ·  · ███ ·  ·  ·  ·  · ███░░░██████ ·  ·  ·  ·  ·  ·  c
d  ·  ·  ·  ·  ·  ·  ·  ·  ·  ·  ·  ·  · ██████░░░█████████ ·  · ██████░░░ d
e  ·  ·  ·  ·  ·  · ██████░░░█████████ · ███/^\░░░█████████ · ██████░░░░░░ e
f  ·  ·  ·  · <X>█████████░░░░░░██████ ·  · ███░░░███/^\ ·  · ███/^\░░░███ f
g  ·  · <Y> ·  · ███████@████░░░███/^\ ·  ·  ·  ·  ·  ·  ·  · ██████░░░███ g
h  ·  · <Z> ·  · ████████████░░░██████ ·  ·  ·  ·  ·  ·  ·  · ██████░░░███ h
i  ·  ·  ·  ·  ·  · █████████░░░██████ ·  · ███░░░██████ ·  ·  · ███░░░███ i
j  ·  ·  ·  ·  ·  ·  ·  ·  ·  ·  ·  ·  · ███░░░░░░██████/^\ ·  ·  ·  ·  ·  j
k  ·  ·  ·  ·  ·  ·  ·  ·  ·  ·  ·  ·  ·  · ░░░█████████ ·  ·  ·  ·  ·  ·  k
l  ·  ·  ·  ·  ·  ·  ·  ·  ·  ·  ·  ·  ·  ·  ·  ·  ·  ·  ·  ·  ·  ·  ·  ·  l
m  ·  ·  ·  ·  ·  ·  ·  ·  ·  ·  ·  ·  ·  ·  ·  ·  ·  ·  ·  ·  ·  ·  ·  ·  m
@ g8  33 squares from the shore
X f5  ●●●●○○ breath 4
Y g3  ●●●●●● breath 6
Z h3  ●●●●●● breath 6
The chase would go on. Nothing has moved yet.
Round 2. Orcas? (xyz swim e3 f3 g3 | xy run e 3, z breathe | hint | help)
No. X has no room for that run, because of ice at f6.
No. Name the orcas and what they do, as in: xy run e 3, z swim f4.
seed 7
xyz swim f3 g3 h3
stay
