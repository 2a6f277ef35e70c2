Waves Against the Floe, seed 1.
Orcas X, Y and Z hunt the seal, @, as it flees east. Type help for the rules.

   1  2  3  4  5  6  7  8  9 10 11 12 13 14 15 16 17 18 19 20 21 22 23 24
a  ·  ·  ·  ·  ·  ·  ·  ·  ·  ·  ·  ·  ·  ·  ·  ·  ·  ·  ·  ·  ·  ·  ·  ·  a
b  ·  ·  ·  ·  ·  ·  ·  ·  ·  ·  ·  ·  ·  ·  ·  ·  ·  ·  ·  ·  ·  ·  ·  ·  b
c  ·  ·  ·  ·  ·  ·  ·  ·  ·  ·  ·  ·  ·  ·  ·  ·  ·  ·  ·  ·  ·  ·  ·  ·  c
d <X> ·  ·  ·  ·  ·  ·  ·  ·  ·  ·  ·  · ██████░░░██████ ·  · ███░░░███ ·  d
e  ·  ·  ·  ·  ·  · ██████░░░██████ ·  · /^\███░░░███/^\ · ██████░░░██████ e
f  ·  ·  ·  ·  · █████████░░░░░░██████ · ██████░░░██████ · ██████░░░██████ f
g <Y> ·  ·  ·  · /^\████@████░░░██████ ·  · ███░░░███ ·  · ███░░░░░░/^\███ g
h  ·  ·  ·  ·  · █████████/^\░░░██████ ·  ·  ·  ·  ·  ·  · ███░░░/^\███ ·  h
i  ·  ·  ·  ·  ·  · █████████░░░███ ·  ·  ·  ·  ·  ·  ·  ·  ·  ·  ·  ·  ·  i
j <Z> ·  ·  ·  ·  ·  ·  ·  ·  ·  ·  ·  ·  ·  ·  ·  ·  ·  ·  ·  ·  ·  ·  ·  j
k  ·  ·  ·  ·  ·  ·  · ███░░░██████ ·  ·  ·  · ░░░██████ · ██████░░░/^\ ·  k
l  ·  ·  ·  ·  ·  · ██████░░░███/^\███ ·  · ███░░░███/^\ · ██████░░░░░░███ l
m  ·  ·  ·  ·  ·  ·  · ███░░░█████████ ·  ·  · ░░░███ ·  ·  · ███/^\░░░ ·  m
@ g8  33 squares from the shore
X d1  ●●●●●● breath 6
Y g1  ●●●●●● breath 6
Z j1  ●●●●●● breath 6
Round 1. Orcas? (xyz swim e3 f3 g3 | xy run e 3, z breathe | hint | help)
X swims to a2, Y breathes and Z breathes.

   1  2  3  4  5  6  7  8  9 10 11 12 13 14 15 16 17 18 19 20 21 22 23 24
a  · <X> ·  ·  ·  ·  ·  ·  ·  ·  ·  ·  ·  ·  ·  ·  ·  ·  ·  ·  ·  ·  ·  ·  a
b  ·  ·  ·  ·  ·  ·  ·  ·  ·  ·  ·  ·  ·  ·  ·  ·  ·  ·  ·  ·  ·  ·  ·  ·  b
c  ·  ·  ·  ·  ·  ·  ·  ·  ·  ·  ·  ·  ·  ·  ·  ·  ·  ·  ·  ·  ·  ·  ·  ·  c
d  ·  ·  ·  ·  ·  ·  ·  ·  ·  ·  ·  ·  · ██████░░░██████ ·  · ███░░░███ ·  d
e  ·  ·  ·  ·  ·  · ██████░░░██████ ·  · /^\███░░░███/^\ · ██████░░░██████ e
f  ·  ·  ·  ·  · █████████░░░░░░██████ · ██████░░░██████ · ██████░░░██████ f
g <Y> ·  ·  ·  · /^\████@████░░░██████ ·  · ███░░░███ ·  · ███░░░░░░/^\███ g
h  ·  ·  ·  ·  · █████████/^\░░░██████ ·  ·  ·  ·  ·  ·  · ███░░░/^\███ ·  h
i  ·  ·  ·  ·  ·  · █████████░░░███ ·  ·  ·  ·  ·  ·  ·  ·  ·  ·  ·  ·  ·  i
j <Z> ·  ·  ·  ·  ·  ·  ·  ·  ·  ·  ·  ·  ·  ·  ·  ·  ·  ·  ·  ·  ·  ·  ·  j
k  ·  ·  ·  ·  ·  ·  · ███░░░██████ ·  ·  ·  · ░░░██████ · ██████░░░/^\ ·  k
l  ·  ·  ·  ·  ·  · ██████░░░███/^\███ ·  · ███░░░███/^\ · ██████░░░░░░███ l
m  ·  ·  ·  ·  ·  ·  · ███░░░█████████ ·  ·  · ░░░███ ·  ·  · ███/^\░░░ ·  m
@ g8  33 squares from the shore
X a2  ●●●●●● breath 6
Y g1  ●●●●●● breath 6
Z j1  ●●●●●● breath 6
Round 1. Seal? (e | ee | ne | g9 | stay | drift | hint | help)
The seal lies still.

   1  2  3  4  5  6  7  8  9 10 11 12 13 14 15 16 17 18 19 20 21 22 23 24
a  · <X> ·  ·  ·  ·  ·  ·  ·  ·  ·  ·  ·  ·  ·  ·  ·  ·  ·  ·  ·  ·  ·  ·  a
b  ·  ·  ·  ·  ·  ·  ·  ·  ·  ·  ·  ·  ·  ·  ·  ·  ·  ·  ·  ·  ·  ·  ·  ·  b
c  ·  ·  ·  ·  ·  ·  ·  ·  ·  ·  ·  ·  ·  ·  ·  ·  ·  ·  ·  ·  ·  ·  ·  ·  c
d  ·  ·  ·  ·  ·  ·  ·  ·  ·  ·  ·  ·  · ██████░░░██████ ·  · ███░░░███ ·  d
e  ·  ·  ·  ·  ·  · ██████░░░██████ ·  · /^\███░░░███/^\ · ██████░░░██████ e
f  ·  ·  ·  ·  · █████████░░░░░░██████ · ██████░░░██████ · ██████░░░██████ f
g <Y> ·  ·  ·  · /^\████@████░░░██████ ·  · ███░░░███ ·  · ███░░░░░░/^\███ g
h  ·  ·  ·  ·  · █████████/^\░░░██████ ·  ·  ·  ·  ·  ·  · ███░░░/^\███ ·  h
i  ·  ·  ·  ·  ·  · █████████░░░███ ·  ·  ·  ·  ·  ·  ·  ·  ·  ·  ·  ·  ·  i
j <Z> ·  ·  ·  ·  ·  ·  ·  ·  ·  ·  ·  ·  ·  ·  ·  ·  ·  ·  ·  ·  ·  ·  ·  j
k  ·  ·  ·  ·  ·  ·  · ███░░░██████ ·  ·  ·  · ░░░██████ · ██████░░░/^\ ·  k
l  ·  ·  ·  ·  ·  · ██████░░░███/^\███ ·  · ███░░░███/^\ · ██████░░░░░░███ l
m  ·  ·  ·  ·  ·  ·  · ███░░░█████████ ·  ·  · ░░░███ ·  ·  · ███/^\░░░ ·  m
@ g8  33 squares from the shore
X a2  ●●●●●● breath 6
Y g1  ●●●●●● breath 6
Z j1  ●●●●●● breath 6
Round 2. Orcas? (xyz swim e3 f3 g3 | xy run e 3, z breathe | hint | help)
X swims to a7, Y breathes and Z breathes.

   1  2  3  4  5  6  7  8  9 10 11 12 13 14 15 16 17 18 19 20 21 22 23 24
a  ·  ·  ·  ·  ·  · <X> ·  ·  ·  ·  ·  ·  ·  ·  ·  ·  ·  ·  ·  ·  ·  ·  ·  a
b  ·  ·  ·  ·  ·  ·  ·  ·  ·  ·  ·  ·  ·  ·  ·  ·  ·  ·  ·  ·  ·  ·  ·  ·  b
c  ·  ·  ·  ·  ·  ·  ·  ·  ·  ·  ·  ·  ·  ·  ·  ·  ·  ·  ·  ·  ·  ·  ·  ·  c
d  ·  ·  ·  ·  ·  ·  ·  ·  ·  ·  ·  ·  · ██████░░░██████ ·  · ███░░░███ ·  d
e  ·  ·  ·  ·  ·  · ██████░░░██████ ·  · /^\███░░░███/^\ · ██████░░░██████ e
f  ·  ·  ·  ·  · █████████░░░░░░██████ · ██████░░░██████ · ██████░░░██████ f
g <Y> ·  ·  ·  · /^\████@████░░░██████ ·  · ███░░░███ ·  · ███░░░░░░/^\███ g
h  ·  ·  ·  ·  · █████████/^\░░░██████ ·  ·  ·  ·  ·  ·  · ███░░░/^\███ ·  h
i  ·  ·  ·  ·  ·  · █████████░░░███ ·  ·  ·  ·  ·  ·  ·  ·  ·  ·  ·  ·  ·  i
j <Z> ·  ·  ·  ·  ·  ·  ·  ·  ·  ·  ·  ·  ·  ·  ·  ·  ·  ·  ·  ·  ·  ·  ·  j
k  ·  ·  ·  ·  ·  ·  · ███░░░██████ ·  ·  ·  · ░░░██████ · ██████░░░/^\ ·  k
l  ·  ·  ·  ·  ·  · ██████░░░███/^\███ ·  · ███░░░███/^\ · ██████░░░░░░███ l
m  ·  ·  ·  ·  ·  ·  · ███░░░█████████ ·  ·  · ░░░███ ·  ·  · ███/^\░░░ ·  m
@ g8  33 squares from the shore
X a7  ●●●●●● breath 6
Y g1  ●●●●●● breath 6
Z j1  ●●●●●● breath 6
Round 2. Seal? (e | ee | ne | g9 | stay | drift | hint | help)
The seal lies still.

   1  2  3  4  5  6  7  8  9 10 11 12 13 14 15 16 17 18 19 20 21 22 23 24
a  ·  ·  ·  ·  ·  · <X> ·  ·  ·  ·  ·  ·  ·  ·  ·  ·  ·  ·  ·  ·  ·  ·  ·  a
b  ·  ·  ·  ·  ·  ·  ·  ·  ·  ·  ·  ·  ·  ·  ·  ·  ·  ·  ·  ·  ·  ·  ·  ·  b
c  ·  ·  ·  ·  ·  ·  ·  ·  ·  ·  ·  ·  ·  ·  ·  ·  ·  ·  ·  ·  ·  ·  ·  ·  c
d  ·  ·  ·  ·  ·  ·  ·  ·  ·  ·  ·  ·  · ██████░░░██████ ·  · ███░░░███ ·  d
e  ·  ·  ·  ·  ·  · ██████░░░██████ ·  · /^\███░░░███/^\ · ██████░░░██████ e
f  ·  ·  ·  ·  · █████████░░░░░░██████ · ██████░░░██████ · ██████░░░██████ f
g <Y> ·  ·  ·  · /^\████@████░░░██████ ·  · ███░░░███ ·  · ███░░░░░░/^\███ g
h  ·  ·  ·  ·  · █████████/^\░░░██████ ·  ·  ·  ·  ·  ·  · ███░░░/^\███ ·  h
i  ·  ·  ·  ·  ·  · █████████░░░███ ·  ·  ·  ·  ·  ·  ·  ·  ·  ·  ·  ·  ·  i
j <Z> ·  ·  ·  ·  ·  ·  ·  ·  ·  ·  ·  ·  ·  ·  ·  ·  ·  ·  ·  ·  ·  ·  ·  j
k  ·  ·  ·  ·  ·  ·  · ███░░░██████ ·  ·  ·  · ░░░██████ · ██████░░░/^\ ·  k
l  ·  ·  ·  ·  ·  · ██████░░░███/^\███ ·  · ███░░░███/^\ · ██████░░░░░░███ l
m  ·  ·  ·  ·  ·  ·  · ███░░░█████████ ·  ·  · ░░░███ ·  ·  · ███/^\░░░ ·  m
@ g8  33 squares from the shore
X a7  ●●●●●● breath 6
Y g1  ●●●●●● breath 6
Z j1  ●●●●●● breath 6
Round 3. Orcas? (xyz swim e3 f3 g3 | xy run e 3, z breathe | hint | help)
X swims to a12, Y breathes and Z breathes.

   1  2  3  4  5  6  7  8  9 10 11 12 13 14 15 16 17 18 19 20 21 22 23 24
a  ·  ·  ·  ·  ·  ·  ·  ·  ·  ·  · <X> ·  ·  ·  ·  ·  ·  ·  ·  ·  ·  ·  ·  a
b  ·  ·  ·  ·  ·  ·  ·  ·  ·  ·  ·  ·  ·  ·  ·  ·  ·  ·  ·  ·  ·  ·  ·  ·  b
c  ·  ·  ·  ·  ·  ·  ·  ·  ·  ·  ·  ·  ·  ·  ·  ·  ·  ·  ·  ·  ·  ·  ·  ·  c
d  ·  ·  ·  ·  ·  ·  ·  ·  ·  ·  ·  ·  · ██████░░░██████ ·  · ███░░░███ ·  d
e  ·  ·  ·  ·  ·  · ██████░░░██████ ·  · /^\███░░░███/^\ · ██████░░░██████ e
f  ·  ·  ·  ·  · █████████░░░░░░██████ · ██████░░░██████ · ██████░░░██████ f
g <Y> ·  ·  ·  · /^\████@████░░░██████ ·  · ███░░░███ ·  · ███░░░░░░/^\███ g
h  ·  ·  ·  ·  · █████████/^\░░░██████ ·  ·  ·  ·  ·  ·  · ███░░░/^\███ ·  h
i  ·  ·  ·  ·  ·  · █████████░░░███ ·  ·  ·  ·  ·  ·  ·  ·  ·  ·  ·  ·  ·  i
j <Z> ·  ·  ·  ·  ·  ·  ·  ·  ·  ·  ·  ·  ·  ·  ·  ·  ·  ·  ·  ·  ·  ·  ·  j
k  ·  ·  ·  ·  ·  ·  · ███░░░██████ ·  ·  ·  · ░░░██████ · ██████░░░/^\ ·  k
l  ·  ·  ·  ·  ·  · ██████░░░███/^\███ ·  · ███░░░███/^\ · ██████░░░░░░███ l
m  ·  ·  ·  ·  ·  ·  · ███░░░█████████ ·  ·  · ░░░███ ·  ·  · ███/^\░░░ ·  m
@ g8  33 squares from the shore
X a12 ●●●●●● breath 6
Y g1  ●●●●●● breath 6
Z j1  ●●●●●● breath 6
Round 3. Seal? (e | ee | ne | g9 | stay | drift | hint | help)
The seal lies still.

   1  2  3  4  5  6  7  8  9 10 11 12 13 14 15 16 17 18 19 20 21 22 23 24
a  ·  ·  ·  ·  ·  ·  ·  ·  ·  ·  · <X> ·  ·  ·  ·  ·  ·  ·  ·  ·  ·  ·  ·  a
b  ·  ·  ·  ·  ·  ·  ·  ·  ·  ·  ·  ·  ·  ·  ·  ·  ·  ·  ·  ·  ·  ·  ·  ·  b
c  ·  ·  ·  ·  ·  ·  ·  ·  ·  ·  ·  ·  ·  ·  ·  ·  ·  ·  ·  ·  ·  ·  ·  ·  c
d  ·  ·  ·  ·  ·  ·  ·  ·  ·  ·  ·  ·  · ██████░░░██████ ·  · ███░░░███ ·  d
e  ·  ·  ·  ·  ·  · ██████░░░██████ ·  · /^\███░░░███/^\ · ██████░░░██████ e
f  ·  ·  ·  ·  · █████████░░░░░░██████ · ██████░░░██████ · ██████░░░██████ f
g <Y> ·  ·  ·  · /^\████@████░░░██████ ·  · ███░░░███ ·  · ███░░░░░░/^\███ g
h  ·  ·  ·  ·  · █████████/^\░░░██████ ·  ·  ·  ·  ·  ·  · ███░░░/^\███ ·  h
i  ·  ·  ·  ·  ·  · █████████░░░███ ·  ·  ·  ·  ·  ·  ·  ·  ·  ·  ·  ·  ·  i
j <Z> ·  ·  ·  ·  ·  ·  ·  ·  ·  ·  ·  ·  ·  ·  ·  ·  ·  ·  ·  ·  ·  ·  ·  j
k  ·  ·  ·  ·  ·  ·  · ███░░░██████ ·  ·  ·  · ░░░██████ · ██████░░░/^\ ·  k
l  ·  ·  ·  ·  ·  · ██████░░░███/^\███ ·  · ███░░░███/^\ · ██████░░░░░░███ l
m  ·  ·  ·  ·  ·  ·  · ███░░░█████████ ·  ·  · ░░░███ ·  ·  · ███/^\░░░ ·  m
@ g8  33 squares from the shore
X a12 ●●●●●● breath 6
Y g1  ●●●●●● breath 6
Z j1  ●●●●●● breath 6
Round 4. Orcas? (xyz swim e3 f3 g3 | xy run e 3, z breathe | hint | help)
X starts a long run 4 south, Y breathes and Z breathes.

   1  2  3  4  5  6  7  8  9 10 11 12 13 14 15 16 17 18 19 20 21 22 23 24
a  ·  ·  ·  ·  ·  ·  ·  ·  ·  ·  ·  ·  ·  ·  ·  ·  ·  ·  ·  ·  ·  ·  ·  ·  a
b  ·  ·  ·  ·  ·  ·  ·  ·  ·  ·  ·  ·  ·  ·  ·  ·  ·  ·  ·  ·  ·  ·  ·  ·  b
c  ·  ·  ·  ·  ·  ·  ·  ·  ·  ·  ·  ·  ·  ·  ·  ·  ·  ·  ·  ·  ·  ·  ·  ·  c
d  ·  ·  ·  ·  ·  ·  ·  ·  ·  ·  · <X> · ██████░░░██████ ·  · ███░░░███ ·  d
e  ·  ·  ·  ·  ·  · ██████░░░██████ ↓  · /^\███░░░███/^\ · ██████░░░██████ e
f  ·  ·  ·  ·  · █████████░░░░░░██████ · ██████░░░██████ · ██████░░░██████ f
g <Y> ·  ·  ·  · /^\████@████░░░██████ ·  · ███░░░███ ·  · ███░░░░░░/^\███ g
h  ·  ·  ·  ·  · █████████/^\░░░██████ ·  ·  ·  ·  ·  ·  · ███░░░/^\███ ·  h
i  ·  ·  ·  ·  ·  · █████████░░░███ ·  ·  ·  ·  ·  ·  ·  ·  ·  ·  ·  ·  ·  i
j <Z> ·  ·  ·  ·  ·  ·  ·  ·  ·  ·  ·  ·  ·  ·  ·  ·  ·  ·  ·  ·  ·  ·  ·  j
k  ·  ·  ·  ·  ·  ·  · ███░░░██████ ·  ·  ·  · ░░░██████ · ██████░░░/^\ ·  k
l  ·  ·  ·  ·  ·  · ██████░░░███/^\███ ·  · ███░░░███/^\ · ██████░░░░░░███ l
m  ·  ·  ·  ·  ·  ·  · ███░░░█████████ ·  ·  · ░░░███ ·  ·  · ███/^\░░░ ·  m
@ g8  33 squares from the shore
X d12 ●●○○○○ breath 2, on a long run south to e12
Y g1  ●●●●●● breath 6
Z j1  ●●●●●● breath 6
Round 4. Seal? (e | ee | ne | g9 | stay | drift | hint | help)
The seal drifts east with its floe.

   1  2  3  4  5  6  7  8  9 10 11 12 13 14 15 16 17 18 19 20 21 22 23 24
a  ·  ·  ·  ·  ·  ·  ·  ·  ·  ·  ·  ·  ·  ·  ·  ·  ·  ·  ·  ·  ·  ·  ·  ·  a
b  ·  ·  ·  ·  ·  ·  ·  ·  ·  ·  ·  ·  ·  ·  ·  ·  ·  ·  ·  ·  ·  ·  ·  ·  b
c  ·  ·  ·  ·  ·  ·  ·  ·  ·  ·  ·  ·  ·  ·  ·  ·  ·  ·  ·  ·  ·  ·  ·  ·  c
d  ·  ·  ·  ·  ·  ·  ·  ·  ·  ·  · <X> ·  · ██████░░░██████ ·  · ███░░░███ d
e  ·  ·  ·  ·  ·  ·  · ██████░░░██████ ·  · /^\███░░░███/^\ · ██████░░░███ e
f  ·  ·  ·  ·  ·  · █████████░░░░░░██████ · ██████░░░██████ · ██████░░░███ f
g <Y> ·  ·  ·  ·  · /^\████@████░░░██████ ·  · ███░░░███ ·  · ███░░░░░░/^\ g
h  ·  ·  ·  ·  ·  · █████████/^\░░░██████ ·  ·  ·  ·  ·  ·  · ███░░░/^\███ h
i  ·  ·  ·  ·  ·  ·  · █████████░░░███ ·  ·  ·  ·  ·  ·  ·  ·  ·  ·  ·  ·  i
j <Z> ·  ·  ·  ·  ·  ·  ·  ·  ·  ·  ·  ·  ·  ·  ·  ·  ·  ·  ·  ·  ·  ·  ·  j
k  ·  ·  ·  ·  ·  ·  · ███░░░██████ ·  ·  ·  · ░░░██████ · ██████░░░/^\ ·  k
l  ·  ·  ·  ·  ·  · ██████░░░███/^\███ ·  · ███░░░███/^\ · ██████░░░░░░███ l
m  ·  ·  ·  ·  ·  ·  · ███░░░█████████ ·  ·  · ░░░███ ·  ·  · ███/^\░░░ ·  m
@ g9  32 squares from the shore
X d12 ●●○○○○ breath 2, on a long run south to e12, blocked by ice
Y g1  ●●●●●● breath 6
Z j1  ●●●●●● breath 6
Round 5. Orcas? (xyz swim e3 f3 g3 | xy run e 3, z breathe | hint | help)

   2  3  4  5  6  7  8  9 10 11 12 13 14 15 16 17 18 19 20 21 22 23 24 25
a  ·  ·  ·  ·  ·  ·  ·  ·  ·  ·  ·  ·  ·  ·  ·  ·  ·  ·  ·  ·  ·  ·  ·  ·  a
b  ·  ·  ·  ·  ·  ·  ·  ·  ·  ·  ·  ·  ·  ·  ·  ·  ·  ·  ·  ·  ·  ·  ·  ·  b
c  ·  ·  ·  ·  ·  ·  ·  ·  ·  ·  ·  ·  ·  ·  ·  ·  ·  ·  ·  ·  ·  ·  ·  ·  c
d  ·  ·  ·  ·  ·  ·  ·  ·  ·  · <X> ·  · ██████░░░██████ ·  · ███░░░███ ·  d
e  ·  ·  ·  ·  ·  · ██████░░░██████ ·  · /^\███░░░███/^\ · ██████░░░██████ e
f  ·  ·  ·  ·  · █████████░░░░░░██████ · ██████░░░██████ · ██████░░░██████ f
g  ·  ·  ·  ·  · /^\████@████░░░██████ ·  · ███░░░███ ·  · ███░░░░░░/^\███ g
h  ·  ·  ·  ·  · █████████/^\░░░██████ ·  ·  ·  ·  ·  ·  · ███░░░/^\███ ·  h
i  ·  ·  ·  ·  ·  · █████████░░░███ ·  ·  ·  ·  ·  ·  ·  ·  ·  ·  ·  ·  ·  i
j  ·  ·  ·  ·  ·  ·  ·  ·  ·  ·  ·  ·  ·  ·  ·  ·  ·  ·  ·  ·  ·  ·  ·  ·  j
k  ·  ·  ·  ·  ·  · ███░░░██████ ·  ·  ·  · ░░░██████ · ██████░░░/^\ ·  ·  k
l  ·  ·  ·  ·  · ██████░░░███/^\███ ·  · ███░░░███/^\ · ██████░░░░░░███ ·  l
m  ·  ·  ·  ·  ·  · ███░░░█████████ ·  ·  · ░░░███ ·  ·  · ███/^\░░░ ·  ·  m
@ g9  32 squares from the shore
X d12 ●●○○○○ breath 2, on a long run south to e12, blocked by ice
Y g1  ●●●●●● breath 6
Z j1  ●●●●●● breath 6
Round 5. Orcas? (xyz swim e3 f3 g3 | xy run e 3, z breathe | hint | help)
X breathes, Y breathes and Z breathes.

   1  2  3  4  5  6  7  8  9 10 11 12 13 14 15 16 17 18 19 20 21 22 23 24
a  ·  ·  ·  ·  ·  ·  ·  ·  ·  ·  ·  ·  ·  ·  ·  ·  ·  ·  ·  ·  ·  ·  ·  ·  a
b  ·  ·  ·  ·  ·  ·  ·  ·  ·  ·  ·  ·  ·  ·  ·  ·  ·  ·  ·  ·  ·  ·  ·  ·  b
c  ·  ·  ·  ·  ·  ·  ·  ·  ·  ·  ·  ·  ·  ·  ·  ·  ·  ·  ·  ·  ·  ·  ·  ·  c
d  ·  ·  ·  ·  ·  ·  ·  ·  ·  ·  · <X> ·  · ██████░░░██████ ·  · ███░░░███ d
e  ·  ·  ·  ·  ·  ·  · ██████░░░██████ ·  · /^\███░░░███/^\ · ██████░░░███ e
f  ·  ·  ·  ·  ·  · █████████░░░░░░██████ · ██████░░░██████ · ██████░░░███ f
g <Y> ·  ·  ·  ·  · /^\████@████░░░██████ ·  · ███░░░███ ·  · ███░░░░░░/^\ g
h  ·  ·  ·  ·  ·  · █████████/^\░░░██████ ·  ·  ·  ·  ·  ·  · ███░░░/^\███ h
i  ·  ·  ·  ·  ·  ·  · █████████░░░███ ·  ·  ·  ·  ·  ·  ·  ·  ·  ·  ·  ·  i
j <Z> ·  ·  ·  ·  ·  ·  ·  ·  ·  ·  ·  ·  ·  ·  ·  ·  ·  ·  ·  ·  ·  ·  ·  j
k  ·  ·  ·  ·  ·  ·  · ███░░░██████ ·  ·  ·  · ░░░██████ · ██████░░░/^\ ·  k
l  ·  ·  ·  ·  ·  · ██████░░░███/^\███ ·  · ███░░░███/^\ · ██████░░░░░░███ l
m  ·  ·  ·  ·  ·  ·  · ███░░░█████████ ·  ·  · ░░░███ ·  ·  · ███/^\░░░ ·  m
@ g9  32 squares from the shore
X d12 ●●●●●● breath 6
Y g1  ●●●●●● breath 6
Z j1  ●●●●●● breath 6
Round 5. Seal? (e | ee | ne | g9 | stay | drift | hint | help)
