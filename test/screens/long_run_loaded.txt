Waves Against the Floe, seed 4.
Orcas X, Y and Z hunt the seal, @, as it flees east. Type help for the rules.
Resumed after 4 turns.

   1  2  3  4  5  6  7  8  9 10 11 12 13 14 15 16 17 18 19 20 21 22 23 24
a  ·  ·  ·  ·  · ███ ·  ·  ·  ·  ·  ·  ·  ·  ·  ·  ·  ·  ·  ·  ·  ·  ·  ·  a
b  ·  ·  ·  · ███/^\███ ·  ·  ·  ·  ·  ·  · ██████░░░███ ·  ·  ·  ·  ·  ·  b
c  ·  ·  ·  ·  · ███ ·  ·  ·  ·  ·  ·  · █████████░░░░░░███ ·  ·  ·  ·  ·  c
d  ·  ·  ·  ·  ·  ·  ·  ·  ·  ·  ·  ·  ·  · /^\/^\███░░░ ·  ·  ·  ·  ·  ·  d
e  ·  ·  ·  ·  ·  · ███/^\░░░/^\███ ·  ·  ·  ·  ·  ·  ·  ·  · ██████░░░███ e
f  ·  ·  ·  ·  · █████████░░░█████████ ·  ·  ·  ·  ·  ·  ·  · ██████░░░███ f
g  ·  ·  ·  ·  · ░░░░░░███░@░█████████ ·  · ███░░░/^\███ ·  · ██████░░░███ g
h  ·  ·  ·  ·  · /^\░░░░░░░░░░░░░░░░░░ · /^\███░░░█████████ ·  · /^\░░░███ h
i <X> ·  ·  ·  · ████████████░░░██████ · ██████░░░█████████ ·  ·  ·  ·  ·  i
j  ·  ·  · <Y> →  →  ·  ·  ·  ·  ·  ·  · ██████░░░░░░/^\███ ·  ·  ·  ·  ·  j
k  ·  ·  · <Z> →  →  ·  ·  ·  ·  ·  ·  · /^\██████░░░██████ ·  ·  ·  ·  ·  k
l  ·  ·  ·  ·  ·  ·  ·  ·  ·  ·  ·  ·  ·  · ██████░░░███ ·  ·  ·  ·  ·  ·  l
m  ·  ·  ·  ·  ·  ·  ·  ·  ·  ·  ·  ·  ·  ·  ·  ·  ·  ·  ·  ·  ·  ·  ·  ·  m
@ g9  32 squares from the shore
X i1  ●●●●●● breath 6
Y j4  ●○○○○○ breath 1, on a long run east to j6
Z k4  ●○○○○○ breath 1, on a long run east to k6
Round 3. Orcas? (xyz swim e3 f3 g3 | xy run e 3, z breathe | hint | help)
X breathes, Y finishes its long run and Z finishes its long run.
Y and Z send a wave of height 4 east. It cracks 1 weak line.

   1  2  3  4  5  6  7  8  9 10 11 12 13 14 15 16 17 18 19 20 21 22 23 24
a  ·  ·  ·  ·  · ███ ·  ·  ·  ·  ·  ·  ·  ·  ·  ·  ·  ·  ·  ·  ·  ·  ·  ·  a
b  ·  ·  ·  · ███/^\███ ·  ·  ·  ·  ·  ·  · ██████░░░███ ·  ·  ·  ·  ·  ·  b
c  ·  ·  ·  ·  · ███ ·  ·  ·  ·  ·  ·  · █████████░░░░░░███ ·  ·  ·  ·  ·  c
d  ·  ·  ·  ·  ·  ·  ·  ·  ·  ·  ·  ·  ·  · /^\/^\███░░░ ·  ·  ·  ·  ·  ·  d
e  ·  ·  ·  ·  ·  · ███/^\ · /^\███ ·  ·  ·  ·  ·  ·  ·  ·  · ██████░░░███ e
f  ·  ·  ·  ·  · █████████ · █████████ ·  ·  ·  ·  ·  ·  ·  · ██████░░░███ f
g  ·  ·  ·  ·  ·  ·  · ███*@*█████████ ·  · ███░░░/^\███ ·  · ██████░░░███ g
h  ·  ·  ·  ·  · /^\ ·  ·  ·  ·  ·  ·  · /^\███░░░█████████ ·  · /^\░░░███ h
i <X> ·  ·  ·  · ████████████ · ██████ · ██████░░░█████████ ·  ·  ·  ·  ·  i
j  ·  ·  ·  ·  · <Y> ·  ·  ·  ·  ·  ·  · ██████░░░░░░/^\███ ·  ·  ·  ·  ·  j
k  ·  ·  ·  ·  · <Z> ·  ·  ·  ·  ·  ·  · /^\██████░░░██████ ·  ·  ·  ·  ·  k
l  ·  ·  ·  ·  ·  ·  ·  ·  ·  ·  ·  ·  ·  · ██████░░░███ ·  ·  ·  ·  ·  ·  l
m  ·  ·  ·  ·  ·  ·  ·  ·  ·  ·  ·  ·  ·  ·  ·  ·  ·  ·  ·  ·  ·  ·  ·  ·  m
@ g9  32 squares from the shore
X i1  ●●●●●● breath 6
Y j6  ●○○○○○ breath 1
Z k6  ●○○○○○ breath 1
SPLASH! The seal is in the water, and the orcas have won.
Game over. (undo | moves | save NAME | quit)
seed 4
xyz swim i1 j1 k1
e
x breathe, yz run e 5
stay
x breathe
Took back 1 turn.

   1  2  3  4  5  6  7  8  9 10 11 12 13 14 15 16 17 18 19 20 21 22 23 24
a  ·  ·  ·  ·  · ███ ·  ·  ·  ·  ·  ·  ·  ·  ·  ·  ·  ·  ·  ·  ·  ·  ·  ·  a
b  ·  ·  ·  · ███/^\███ ·  ·  ·  ·  ·  ·  · ██████░░░███ ·  ·  ·  ·  ·  ·  b
c  ·  ·  ·  ·  · ███ ·  ·  ·  ·  ·  ·  · █████████░░░░░░███ ·  ·  ·  ·  ·  c
d  ·  ·  ·  ·  ·  ·  ·  ·  ·  ·  ·  ·  ·  · /^\/^\███░░░ ·  ·  ·  ·  ·  ·  d
e  ·  ·  ·  ·  ·  · ███/^\░░░/^\███ ·  ·  ·  ·  ·  ·  ·  ·  · ██████░░░███ e
f  ·  ·  ·  ·  · █████████░░░█████████ ·  ·  ·  ·  ·  ·  ·  · ██████░░░███ f
g  ·  ·  ·  ·  · ░░░░░░███░@░█████████ ·  · ███░░░/^\███ ·  · ██████░░░███ g
h  ·  ·  ·  ·  · /^\░░░░░░░░░░░░░░░░░░ · /^\███░░░█████████ ·  · /^\░░░███ h
i <X> ·  ·  ·  · ████████████░░░██████ · ██████░░░█████████ ·  ·  ·  ·  ·  i
j  ·  ·  · <Y> →  →  ·  ·  ·  ·  ·  ·  · ██████░░░░░░/^\███ ·  ·  ·  ·  ·  j
k  ·  ·  · <Z> →  →  ·  ·  ·  ·  ·  ·  · /^\██████░░░██████ ·  ·  ·  ·  ·  k
l  ·  ·  ·  ·  ·  ·  ·  ·  ·  ·  ·  ·  ·  · ██████░░░███ ·  ·  ·  ·  ·  ·  l
m  ·  ·  ·  ·  ·  ·  ·  ·  ·  ·  ·  ·  ·  ·  ·  ·  ·  ·  ·  ·  ·  ·  ·  ·  m
@ g9  32 squares from the shore
X i1  ●●●●●● breath 6
Y j4  ●○○○○○ breath 1, on a long run east to j6
Z k4  ●○○○○○ breath 1, on a long run east to k6
Round 3. Orcas? (xyz swim e3 f3 g3 | xy run e 3, z breathe | hint | help)
Took back 1 turn.

   1  2  3  4  5  6  7  8  9 10 11 12 13 14 15 16 17 18 19 20 21 22 23 24
a  ·  ·  ·  ·  · ███ ·  ·  ·  ·  ·  ·  ·  ·  ·  ·  ·  ·  ·  ·  ·  ·  ·  ·  a
b  ·  ·  ·  · ███/^\███ ·  ·  ·  ·  ·  ·  · ██████░░░███ ·  ·  ·  ·  ·  ·  b
c  ·  ·  ·  ·  · ███ ·  ·  ·  ·  ·  ·  · █████████░░░░░░███ ·  ·  ·  ·  ·  c
d  ·  ·  ·  ·  ·  ·  ·  ·  ·  ·  ·  ·  ·  · /^\/^\███░░░ ·  ·  ·  ·  ·  ·  d
e  ·  ·  ·  ·  ·  · ███/^\░░░/^\███ ·  ·  ·  ·  ·  ·  ·  ·  · ██████░░░███ e
f  ·  ·  ·  ·  · █████████░░░█████████ ·  ·  ·  ·  ·  ·  ·  · ██████░░░███ f
g  ·  ·  ·  ·  · ░░░░░░███░@░█████████ ·  · ███░░░/^\███ ·  · ██████░░░███ g
h  ·  ·  ·  ·  · /^\░░░░░░░░░░░░░░░░░░ · /^\███░░░█████████ ·  · /^\░░░███ h
i <X> ·  ·  ·  · ████████████░░░██████ · ██████░░░█████████ ·  ·  ·  ·  ·  i
j  ·  ·  · <Y> →  →  ·  ·  ·  ·  ·  ·  · ██████░░░░░░/^\███ ·  ·  ·  ·  ·  j
k  ·  ·  · <Z> →  →  ·  ·  ·  ·  ·  ·  · /^\██████░░░██████ ·  ·  ·  ·  ·  k
l  ·  ·  ·  ·  ·  ·  ·  ·  ·  ·  ·  ·  ·  · ██████░░░███ ·  ·  ·  ·  ·  ·  l
m  ·  ·  ·  ·  ·  ·  ·  ·  ·  ·  ·  ·  ·  ·  ·  ·  ·  ·  ·  ·  ·  ·  ·  ·  m
@ g9  32 squares from the shore
X i1  ●●●●●● breath 6
Y j4  ●○○○○○ breath 1, on a long run east to j6
Z k4  ●○○○○○ breath 1, on a long run east to k6
Beware! The next wave could sink the seal at g7, h8, e9, f9, g9, h9, i9 and h10.
Round 2. Seal? (e | ee | ne | g9 | stay | drift | hint | help)
Took back 1 turn.

   1  2  3  4  5  6  7  8  9 10 11 12 13 14 15 16 17 18 19 20 21 22 23 24
a  ·  ·  ·  ·  · ███ ·  ·  ·  ·  ·  ·  ·  ·  ·  ·  ·  ·  ·  ·  ·  ·  ·  ·  a
b  ·  ·  ·  · ███/^\███ ·  ·  ·  ·  ·  ·  · ██████░░░███ ·  ·  ·  ·  ·  ·  b
c  ·  ·  ·  ·  · ███ ·  ·  ·  ·  ·  ·  · █████████░░░░░░███ ·  ·  ·  ·  ·  c
d  ·  ·  ·  ·  ·  ·  ·  ·  ·  ·  ·  ·  ·  · /^\/^\███░░░ ·  ·  ·  ·  ·  ·  d
e  ·  ·  ·  ·  ·  · ███/^\░░░/^\███ ·  ·  ·  ·  ·  ·  ·  ·  · ██████░░░███ e
f  ·  ·  ·  ·  · █████████░░░█████████ ·  ·  ·  ·  ·  ·  ·  · ██████░░░███ f
g  ·  ·  ·  ·  · ░░░░░░███░@░█████████ ·  · ███░░░/^\███ ·  · ██████░░░███ g
h  ·  ·  ·  ·  · /^\░░░░░░░░░░░░░░░░░░ · /^\███░░░█████████ ·  · /^\░░░███ h
i <X> ·  ·  ·  · ████████████░░░██████ · ██████░░░█████████ ·  ·  ·  ·  ·  i
j <Y> ·  ·  ·  ·  ·  ·  ·  ·  ·  ·  ·  · ██████░░░░░░/^\███ ·  ·  ·  ·  ·  j
k <Z> ·  ·  ·  ·  ·  ·  ·  ·  ·  ·  ·  · /^\██████░░░██████ ·  ·  ·  ·  ·  k
l  ·  ·  ·  ·  ·  ·  ·  ·  ·  ·  ·  ·  ·  · ██████░░░███ ·  ·  ·  ·  ·  ·  l
m  ·  ·  ·  ·  ·  ·  ·  ·  ·  ·  ·  ·  ·  ·  ·  ·  ·  ·  ·  ·  ·  ·  ·  ·  m
@ g9  32 squares from the shore
X i1  ●●●●●● breath 6
Y j1  ●●●●●● breath 6
Z k1  ●●●●●● breath 6
Round 2. Orcas? (xyz swim e3 f3 g3 | xy run e 3, z breathe | hint | help)
seed 4
xyz swim i1 j1 k1
e
