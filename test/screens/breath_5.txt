Waves Against the Floe, seed 4.
Orcas X, Y and Z hunt the seal, @, as it flees east. Type help for the rules.

   1  2  3  4  5  6  7  8  9 10 11 12 13 14 15 16 17 18 19 20 21 22 23 24
a  ·  ·  ·  ·  · ███ ·  ·  ·  ·  ·  ·  ·  ·  ·  ·  ·  ·  ·  ·  ·  ·  ·  ·  a
b  ·  ·  ·  · ███/^\███ ·  ·  ·  ·  ·  ·  · ██████░░░███ ·  ·  ·  ·  ·  ·  b
c  ·  ·  ·  ·  · ███ ·  ·  ·  ·  ·  ·  · █████████░░░░░░███ ·  ·  ·  ·  ·  c
d <X> ·  ·  ·  ·  ·  ·  ·  ·  ·  ·  ·  ·  · /^\/^\███░░░ ·  ·  ·  ·  ·  ·  d
e  ·  ·  ·  ·  ·  · ███/^\░░░/^\███ ·  ·  ·  ·  ·  ·  ·  ·  · ██████░░░███ e
f  ·  ·  ·  ·  · █████████░░░█████████ ·  ·  ·  ·  ·  ·  ·  · ██████░░░███ f
g <Y> ·  ·  ·  · ░░░░░░█@█░░░█████████ ·  · ███░░░/^\███ ·  · ██████░░░███ g
h  ·  ·  ·  ·  · /^\░░░░░░░░░░░░░░░░░░ · /^\███░░░█████████ ·  · /^\░░░███ h
i  ·  ·  ·  ·  · ████████████░░░██████ · ██████░░░█████████ ·  ·  ·  ·  ·  i
j <Z> ·  ·  ·  ·  ·  ·  ·  ·  ·  ·  ·  · ██████░░░░░░/^\███ ·  ·  ·  ·  ·  j
k  ·  ·  ·  ·  ·  ·  ·  ·  ·  ·  ·  ·  · /^\██████░░░██████ ·  ·  ·  ·  ·  k
l  ·  ·  ·  ·  ·  ·  ·  ·  ·  ·  ·  ·  ·  · ██████░░░███ ·  ·  ·  ·  ·  ·  l
m  ·  ·  ·  ·  ·  ·  ·  ·  ·  ·  ·  ·  ·  ·  ·  ·  ·  ·  ·  ·  ·  ·  ·  ·  m
@ g8  33 squares from the shore
X d1  ●●●●● breath 5
Y g1  ●●●●● breath 5
Z j1  ●●●●● breath 5
Round 1. Orcas? (xyz swim e3 f3 g3 | xy run e 3, z breathe | hint | help)
X swims to i1, Y swims to j1 and Z swims to k1.

   1  2  3  4  5  6  7  8  9 10 11 12 13 14 15 16 17 18 19 20 21 22 23 24
a  ·  ·  ·  ·  · ███ ·  ·  ·  ·  ·  ·  ·  ·  ·  ·  ·  ·  ·  ·  ·  ·  ·  ·  a
b  ·  ·  ·  · ███/^\███ ·  ·  ·  ·  ·  ·  · ██████░░░███ ·  ·  ·  ·  ·  ·  b
c  ·  ·  ·  ·  · ███ ·  ·  ·  ·  ·  ·  · █████████░░░░░░███ ·  ·  ·  ·  ·  c
d  ·  ·  ·  ·  ·  ·  ·  ·  ·  ·  ·  ·  ·  · /^\/^\███░░░ ·  ·  ·  ·  ·  ·  d
e  ·  ·  ·  ·  ·  · ███/^\░░░/^\███ ·  ·  ·  ·  ·  ·  ·  ·  · ██████░░░███ e
f  ·  ·  ·  ·  · █████████░░░█████████ ·  ·  ·  ·  ·  ·  ·  · ██████░░░███ f
g  ·  ·  ·  ·  · ░░░░░░█@█░░░█████████ ·  · ███░░░/^\███ ·  · ██████░░░███ g
h  ·  ·  ·  ·  · /^\░░░░░░░░░░░░░░░░░░ · /^\███░░░█████████ ·  · /^\░░░███ h
i <X> ·  ·  ·  · ████████████░░░██████ · ██████░░░█████████ ·  ·  ·  ·  ·  i
j <Y> ·  ·  ·  ·  ·  ·  ·  ·  ·  ·  ·  · ██████░░░░░░/^\███ ·  ·  ·  ·  ·  j
k <Z> ·  ·  ·  ·  ·  ·  ·  ·  ·  ·  ·  · /^\██████░░░██████ ·  ·  ·  ·  ·  k
l  ·  ·  ·  ·  ·  ·  ·  ·  ·  ·  ·  ·  ·  · ██████░░░███ ·  ·  ·  ·  ·  ·  l
m  ·  ·  ·  ·  ·  ·  ·  ·  ·  ·  ·  ·  ·  ·  ·  ·  ·  ·  ·  ·  ·  ·  ·  ·  m
@ g8  33 squares from the shore
X i1  ●●●●● breath 5
Y j1  ●●●●● breath 5
Z k1  ●●●●● breath 5
Round 1. Seal? (e | ee | ne | g9 | stay | drift | hint | help)
The seal shifts to g9.

   1  2  3  4  5  6  7  8  9 10 11 12 13 14 15 16 17 18 19 20 21 22 23 24
a  ·  ·  ·  ·  · ███ ·  ·  ·  ·  ·  ·  ·  ·  ·  ·  ·  ·  ·  ·  ·  ·  ·  ·  a
b  ·  ·  ·  · ███/^\███ ·  ·  ·  ·  ·  ·  · ██████░░░███ ·  ·  ·  ·  ·  ·  b
c  ·  ·  ·  ·  · ███ ·  ·  ·  ·  ·  ·  · █████████░░░░░░███ ·  ·  ·  ·  ·  c
d  ·  ·  ·  ·  ·  ·  ·  ·  ·  ·  ·  ·  ·  · /^\/^\███░░░ ·  ·  ·  ·  ·  ·  d
e  ·  ·  ·  ·  ·  · ███/^\░░░/^\███ ·  ·  ·  ·  ·  ·  ·  ·  · ██████░░░███ e
f  ·  ·  ·  ·  · █████████░░░█████████ ·  ·  ·  ·  ·  ·  ·  · ██████░░░███ f
g  ·  ·  ·  ·  · ░░░░░░███░@░█████████ ·  · ███░░░/^\███ ·  · ██████░░░███ g
h  ·  ·  ·  ·  · /^\░░░░░░░░░░░░░░░░░░ · /^\███░░░█████████ ·  · /^\░░░███ h
i <X> ·  ·  ·  · ████████████░░░██████ · ██████░░░█████████ ·  ·  ·  ·  ·  i
j <Y> ·  ·  ·  ·  ·  ·  ·  ·  ·  ·  ·  · ██████░░░░░░/^\███ ·  ·  ·  ·  ·  j
k <Z> ·  ·  ·  ·  ·  ·  ·  ·  ·  ·  ·  · /^\██████░░░██████ ·  ·  ·  ·  ·  k
l  ·  ·  ·  ·  ·  ·  ·  ·  ·  ·  ·  ·  ·  · ██████░░░███ ·  ·  ·  ·  ·  ·  l
m  ·  ·  ·  ·  ·  ·  ·  ·  ·  ·  ·  ·  ·  ·  ·  ·  ·  ·  ·  ·  ·  ·  ·  ·  m
@ g9  32 squares from the shore
X i1  ●●●●● breath 5
Y j1  ●●●●● breath 5
Z k1  ●●●●● breath 5
Round 2. Orcas? (xyz swim e3 f3 g3 | xy run e 3, z breathe | hint | help)
No. Y can't run 6 with a breath of 5.
X breathes, Y starts a long run 5 east and Z starts a long run 5 east.

   1  2  3  4  5  6  7  8  9 10 11 12 13 14 15 16 17 18 19 20 21 22 23 24
a  ·  ·  ·  ·  · ███ ·  ·  ·  ·  ·  ·  ·  ·  ·  ·  ·  ·  ·  ·  ·  ·  ·  ·  a
b  ·  ·  ·  · ███/^\███ ·  ·  ·  ·  ·  ·  · ██████░░░███ ·  ·  ·  ·  ·  ·  b
c  ·  ·  ·  ·  · ███ ·  ·  ·  ·  ·  ·  · █████████░░░░░░███ ·  ·  ·  ·  ·  c
d  ·  ·  ·  ·  ·  ·  ·  ·  ·  ·  ·  ·  ·  · /^\/^\███░░░ ·  ·  ·  ·  ·  ·  d
e  ·  ·  ·  ·  ·  · ███/^\░░░/^\███ ·  ·  ·  ·  ·  ·  ·  ·  · ██████░░░███ e
f  ·  ·  ·  ·  · █████████░░░█████████ ·  ·  ·  ·  ·  ·  ·  · ██████░░░███ f
g  ·  ·  ·  ·  · ░░░░░░███░@░█████████ ·  · ███░░░/^\███ ·  · ██████░░░███ g
h  ·  ·  ·  ·  · /^\░░░░░░░░░░░░░░░░░░ · /^\███░░░█████████ ·  · /^\░░░███ h
i <X> ·  ·  ·  · ████████████░░░██████ · ██████░░░█████████ ·  ·  ·  ·  ·  i
j  ·  ·  · <Y> →  →  ·  ·  ·  ·  ·  ·  · ██████░░░░░░/^\███ ·  ·  ·  ·  ·  j
k  ·  ·  · <Z> →  →  ·  ·  ·  ·  ·  ·  · /^\██████░░░██████ ·  ·  ·  ·  ·  k
l  ·  ·  ·  ·  ·  ·  ·  ·  ·  ·  ·  ·  ·  · ██████░░░███ ·  ·  ·  ·  ·  ·  l
m  ·  ·  ·  ·  ·  ·  ·  ·  ·  ·  ·  ·  ·  ·  ·  ·  ·  ·  ·  ·  ·  ·  ·  ·  m
@ g9  32 squares from the shore
X i1  ●●●●● breath 5
Y j4  ○○○○○ breath 0, on a long run east to j6
Z k4  ○○○○○ breath 0, on a long run east to k6
Beware! The next wave could sink the seal at g7, h8, e9, f9, g9, h9, i9 and h10.
Round 2. Seal? (e | ee | ne | g9 | stay | drift | hint | help)
The seal shifts to g11.

   1  2  3  4  5  6  7  8  9 10 11 12 13 14 15 16 17 18 19 20 21 22 23 24
a  ·  ·  ·  ·  · ███ ·  ·  ·  ·  ·  ·  ·  ·  ·  ·  ·  ·  ·  ·  ·  ·  ·  ·  a
b  ·  ·  ·  · ███/^\███ ·  ·  ·  ·  ·  ·  · ██████░░░███ ·  ·  ·  ·  ·  ·  b
c  ·  ·  ·  ·  · ███ ·  ·  ·  ·  ·  ·  · █████████░░░░░░███ ·  ·  ·  ·  ·  c
d  ·  ·  ·  ·  ·  ·  ·  ·  ·  ·  ·  ·  ·  · /^\/^\███░░░ ·  ·  ·  ·  ·  ·  d
e  ·  ·  ·  ·  ·  · ███/^\░░░/^\███ ·  ·  ·  ·  ·  ·  ·  ·  · ██████░░░███ e
f  ·  ·  ·  ·  · █████████░░░█████████ ·  ·  ·  ·  ·  ·  ·  · ██████░░░███ f
g  ·  ·  ·  ·  · ░░░░░░███░░░████@████ ·  · ███░░░/^\███ ·  · ██████░░░███ g
h  ·  ·  ·  ·  · /^\░░░░░░░░░░░░░░░░░░ · /^\███░░░█████████ ·  · /^\░░░███ h
i <X> ·  ·  ·  · ████████████░░░██████ · ██████░░░█████████ ·  ·  ·  ·  ·  i
j  ·  ·  · <Y> →  →  ·  ·  ·  ·  ·  ·  · ██████░░░░░░/^\███ ·  ·  ·  ·  ·  j
k  ·  ·  · <Z> →  →  ·  ·  ·  ·  ·  ·  · /^\██████░░░██████ ·  ·  ·  ·  ·  k
l  ·  ·  ·  ·  ·  ·  ·  ·  ·  ·  ·  ·  ·  · ██████░░░███ ·  ·  ·  ·  ·  ·  l
m  ·  ·  ·  ·  ·  ·  ·  ·  ·  ·  ·  ·  ·  ·  ·  ·  ·  ·  ·  ·  ·  ·  ·  ·  m
@ g11 30 squares from the shore
X i1  ●●●●● breath 5
Y j4  ○○○○○ breath 0, on a long run east to j6
Z k4  ○○○○○ breath 0, on a long run east to k6
Round 3. Orcas? (xyz swim e3 f3 g3 | xy run e 3, z breathe | hint | help)
X breathes, Y finishes its long run and Z finishes its long run.
Y and Z send a wave of height 4 east. It cracks 1 weak line and pushes 1 floe.

   1  2  3  4  5  6  7  8  9 10 11 12 13 14 15 16 17 18 19 20 21 22 23 24
a  ·  ·  ·  ·  · ███ ·  ·  ·  ·  ·  ·  ·  ·  ·  ·  ·  ·  ·  ·  ·  ·  ·  ·  a
b  ·  ·  ·  · ███/^\███ ·  ·  ·  ·  ·  ·  · ██████░░░███ ·  ·  ·  ·  ·  ·  b
c  ·  ·  ·  ·  · ███ ·  ·  ·  ·  ·  ·  · █████████░░░░░░███ ·  ·  ·  ·  ·  c
d  ·  ·  ·  ·  ·  ·  ·  ·  ·  ·  ·  ·  ·  · /^\/^\███░░░ ·  ·  ·  ·  ·  ·  d
e  ·  ·  ·  ·  ·  · ███/^\ · /^\███ ·  ·  ·  ·  ·  ·  ·  ·  · ██████░░░███ e
f  ·  ·  ·  ·  · █████████ · █████████ ·  ·  ·  ·  ·  ·  ·  · ██████░░░███ f
g  ·  ·  ·  ·  ·  ·  · ███ · ████@████ ·  ·  · ███░░░/^\███ · ██████░░░███ g
h  ·  ·  ·  ·  ·  · /^\ ·  ·  ·  ·  ·  ·  · /^\███░░░█████████ · /^\░░░███ h
i <X> ·  ·  ·  ·  · ████████████ · ██████ · ██████░░░█████████ ·  ·  ·  ·  i
j  ·  ·  ·  ·  · <Y> ·  ·  ·  ·  ·  ·  ·  · ██████░░░░░░/^\███ ·  ·  ·  ·  j
k  ·  ·  ·  ·  · <Z> ·  ·  ·  ·  ·  ·  ·  · /^\██████░░░██████ ·  ·  ·  ·  k
l  ·  ·  ·  ·  ·  ·  ·  ·  ·  ·  ·  ·  ·  ·  · ██████░░░███ ·  ·  ·  ·  ·  l
m  ·  ·  ·  ·  ·  ·  ·  ·  ·  ·  ·  ·  ·  ·  ·  ·  ·  ·  ·  ·  ·  ·  ·  ·  m
@ g11 30 squares from the shore
X i1  ●●●●● breath 5
Y j6  ○○○○○ breath 0
Z k6  ○○○○○ breath 0
Round 3. Seal? (e | ee | ne | g9 | stay | drift | hint | help)
The seal lies still.

   1  2  3  4  5  6  7  8  9 10 11 12 13 14 15 16 17 18 19 20 21 22 23 24
a  ·  ·  ·  ·  · ███ ·  ·  ·  ·  ·  ·  ·  ·  ·  ·  ·  ·  ·  ·  ·  ·  ·  ·  a
b  ·  ·  ·  · ███/^\███ ·  ·  ·  ·  ·  ·  · ██████░░░███ ·  ·  ·  ·  ·  ·  b
c  ·  ·  ·  ·  · ███ ·  ·  ·  ·  ·  ·  · █████████░░░░░░███ ·  ·  ·  ·  ·  c
d  ·  ·  ·  ·  ·  ·  ·  ·  ·  ·  ·  ·  ·  · /^\/^\███░░░ ·  ·  ·  ·  ·  ·  d
e  ·  ·  ·  ·  ·  · ███/^\ · /^\███ ·  ·  ·  ·  ·  ·  ·  ·  · ██████░░░███ e
f  ·  ·  ·  ·  · █████████ · █████████ ·  ·  ·  ·  ·  ·  ·  · ██████░░░███ f
g  ·  ·  ·  ·  ·  ·  · ███ · ████@████ ·  ·  · ███░░░/^\███ · ██████░░░███ g
h  ·  ·  ·  ·  ·  · /^\ ·  ·  ·  ·  ·  ·  · /^\███░░░█████████ · /^\░░░███ h
i <X> ·  ·  ·  ·  · ████████████ · ██████ · ██████░░░█████████ ·  ·  ·  ·  i
j  ·  ·  ·  ·  · <Y> ·  ·  ·  ·  ·  ·  ·  · ██████░░░░░░/^\███ ·  ·  ·  ·  j
k  ·  ·  ·  ·  · <Z> ·  ·  ·  ·  ·  ·  ·  · /^\██████░░░██████ ·  ·  ·  ·  k
l  ·  ·  ·  ·  ·  ·  ·  ·  ·  ·  ·  ·  ·  ·  · ██████░░░███ ·  ·  ·  ·  ·  l
m  ·  ·  ·  ·  ·  ·  ·  ·  ·  ·  ·  ·  ·  ·  ·  ·  ·  ·  ·  ·  ·  ·  ·  ·  m
@ g11 30 squares from the shore
X i1  ●●●●● breath 5
Y j6  ○○○○○ breath 0
Z k6  ○○○○○ breath 0
Round 4. Orcas? (xyz swim e3 f3 g3 | xy run e 3, z breathe | hint | help)
X breathes, Y breathes and Z breathes.

   1  2  3  4  5  6  7  8  9 10 11 12 13 14 15 16 17 18 19 20 21 22 23 24
a  ·  ·  ·  ·  · ███ ·  ·  ·  ·  ·  ·  ·  ·  ·  ·  ·  ·  ·  ·  ·  ·  ·  ·  a
b  ·  ·  ·  · ███/^\███ ·  ·  ·  ·  ·  ·  · ██████░░░███ ·  ·  ·  ·  ·  ·  b
c  ·  ·  ·  ·  · ███ ·  ·  ·  ·  ·  ·  · █████████░░░░░░███ ·  ·  ·  ·  ·  c
d  ·  ·  ·  ·  ·  ·  ·  ·  ·  ·  ·  ·  ·  · /^\/^\███░░░ ·  ·  ·  ·  ·  ·  d
e  ·  ·  ·  ·  ·  · ███/^\ · /^\███ ·  ·  ·  ·  ·  ·  ·  ·  · ██████░░░███ e
f  ·  ·  ·  ·  · █████████ · █████████ ·  ·  ·  ·  ·  ·  ·  · ██████░░░███ f
g  ·  ·  ·  ·  ·  ·  · ███ · ████@████ ·  ·  · ███░░░/^\███ · ██████░░░███ g
h  ·  ·  ·  ·  ·  · /^\ ·  ·  ·  ·  ·  ·  · /^\███░░░█████████ · /^\░░░███ h
i <X> ·  ·  ·  ·  · ████████████ · ██████ · ██████░░░█████████ ·  ·  ·  ·  i
j  ·  ·  ·  ·  · <Y> ·  ·  ·  ·  ·  ·  ·  · ██████░░░░░░/^\███ ·  ·  ·  ·  j
k  ·  ·  ·  ·  · <Z> ·  ·  ·  ·  ·  ·  ·  · /^\██████░░░██████ ·  ·  ·  ·  k
l  ·  ·  ·  ·  ·  ·  ·  ·  ·  ·  ·  ·  ·  ·  · ██████░░░███ ·  ·  ·  ·  ·  l
m  ·  ·  ·  ·  ·  ·  ·  ·  ·  ·  ·  ·  ·  ·  ·  ·  ·  ·  ·  ·  ·  ·  ·  ·  m
@ g11 30 squares from the shore
X i1  ●●●●● breath 5
Y j6  ●●●●● breath 5
Z k6  ●●●●● breath 5
Round 4. Seal? (e | ee | ne | g9 | stay | drift | hint | help)
