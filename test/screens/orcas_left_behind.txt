Waves Against the Floe, seed 40.
Orcas X, Y and Z hunt the seal, @, as it flees east. Type help for the rules.

   1  2  3  4  5  6  7  8  9 10 11 12 13 14 15 16 17 18 19 20 21 22 23 24
a  ·  ·  ·  ·  ·  ·  ·  ·  ·  ·  ·  ·  ·  ·  ·  ·  ·  ·  ·  ·  ·  ·  ·  ·  a
b  ·  ·  ·  ·  ·  ·  ·  ·  ·  ·  ·  ·  ·  ·  ·  ·  ·  ·  ·  ·  ·  ·  ·  ·  b
c  ·  ·  ·  ·  ·  ·  ·  ·  ·  ·  ·  ·  ·  ·  ·  ·  ·  ·  ·  ·  ·  ·  ·  ·  c
d <X> ·  ·  ·  ·  ·  ·  ·  ·  ·  ·  ·  ·  · ██████░░░██████ ·  ·  · /^\░░░ d
e  ·  ·  ·  ·  ·  · ██████░░░██████ ·  · ███/^\███░░░███/^\███ · /^\/^\░░░ e
f  ·  ·  ·  ·  · /^\░░░░░░░░░░░░░░░░░░ · ██████/^\░░░██████/^\ · ███░░░░░░ f
g <Y> ·  ·  ·  · ░░░░░░█@████░░░██████ · █████████░░░█████████ · ░░░░░░░░░ g
h  ·  ·  ·  ·  · ████████████░░░░░░███ ·  · ██████░░░███/^\ ·  · ██████░░░ h
i  ·  ·  ·  ·  ·  · ████████████░░░ ·  ·  ·  ·  ·  ·  ·  ·  ·  ·  · ███░░░ i
j <Z> ·  ·  ·  ·  ·  ·  ·  ·  ·  ·  ·  ·  ·  ·  ·  ·  ·  ·  ·  ·  ·  ·  ·  j
k  ·  ·  ·  ·  ·  ·  ·  · ██████░░░██████ ·  ·  ·  ·  ·  ·  ·  ·  ·  ·  ·  k
l  ·  ·  ·  ·  ·  ·  · █████████░░░█████████ ·  ·  ·  ·  ·  ·  ·  ·  ·  ·  l
m  ·  ·  ·  ·  ·  ·  ·  · ███/^\░░░██████ ·  ·  ·  ·  ·  ·  ·  ·  ·  ·  ·  m
@ g8  33 squares from the shore
X d1  ●● breath 2
Y g1  ●● breath 2
Z j1  ●● breath 2
Round 1. Orcas? (xyz swim e3 f3 g3 | xy run e 2, z breathe | hint | help)
X breathes, Y breathes and Z breathes.

   1  2  3  4  5  6  7  8  9 10 11 12 13 14 15 16 17 18 19 20 21 22 23 24
a  ·  ·  ·  ·  ·  ·  ·  ·  ·  ·  ·  ·  ·  ·  ·  ·  ·  ·  ·  ·  ·  ·  ·  ·  a
b  ·  ·  ·  ·  ·  ·  ·  ·  ·  ·  ·  ·  ·  ·  ·  ·  ·  ·  ·  ·  ·  ·  ·  ·  b
c  ·  ·  ·  ·  ·  ·  ·  ·  ·  ·  ·  ·  ·  ·  ·  ·  ·  ·  ·  ·  ·  ·  ·  ·  c
d <X> ·  ·  ·  ·  ·  ·  ·  ·  ·  ·  ·  ·  · ██████░░░██████ ·  ·  · /^\░░░ d
e  ·  ·  ·  ·  ·  · ██████░░░██████ ·  · ███/^\███░░░███/^\███ · /^\/^\░░░ e
f  ·  ·  ·  ·  · /^\░░░░░░░░░░░░░░░░░░ · ██████/^\░░░██████/^\ · ███░░░░░░ f
g <Y> ·  ·  ·  · ░░░░░░█@████░░░██████ · █████████░░░█████████ · ░░░░░░░░░ g
h  ·  ·  ·  ·  · ████████████░░░░░░███ ·  · ██████░░░███/^\ ·  · ██████░░░ h
i  ·  ·  ·  ·  ·  · ████████████░░░ ·  ·  ·  ·  ·  ·  ·  ·  ·  ·  · ███░░░ i
j <Z> ·  ·  ·  ·  ·  ·  ·  ·  ·  ·  ·  ·  ·  ·  ·  ·  ·  ·  ·  ·  ·  ·  ·  j
k  ·  ·  ·  ·  ·  ·  ·  · ██████░░░██████ ·  ·  ·  ·  ·  ·  ·  ·  ·  ·  ·  k
l  ·  ·  ·  ·  ·  ·  · █████████░░░█████████ ·  ·  ·  ·  ·  ·  ·  ·  ·  ·  l
m  ·  ·  ·  ·  ·  ·  ·  · ███/^\░░░██████ ·  ·  ·  ·  ·  ·  ·  ·  ·  ·  ·  m
@ g8  33 squares from the shore
X d1  ●● breath 2
Y g1  ●● breath 2
Z j1  ●● breath 2
Round 1. Seal? (e | ee | ne | g9 | stay | drift | hint | help)
The seal shifts to g10.

   1  2  3  4  5  6  7  8  9 10 11 12 13 14 15 16 17 18 19 20 21 22 23 24
a  ·  ·  ·  ·  ·  ·  ·  ·  ·  ·  ·  ·  ·  ·  ·  ·  ·  ·  ·  ·  ·  ·  ·  ·  a
b  ·  ·  ·  ·  ·  ·  ·  ·  ·  ·  ·  ·  ·  ·  ·  ·  ·  ·  ·  ·  ·  ·  ·  ·  b
c  ·  ·  ·  ·  ·  ·  ·  ·  ·  ·  ·  ·  ·  ·  ·  ·  ·  ·  ·  ·  ·  ·  ·  ·  c
d <X> ·  ·  ·  ·  ·  ·  ·  ·  ·  ·  ·  ·  · ██████░░░██████ ·  ·  · /^\░░░ d
e  ·  ·  ·  ·  ·  · ██████░░░██████ ·  · ███/^\███░░░███/^\███ · /^\/^\░░░ e
f  ·  ·  ·  ·  · /^\░░░░░░░░░░░░░░░░░░ · ██████/^\░░░██████/^\ · ███░░░░░░ f
g <Y> ·  ·  ·  · ░░░░░░██████░@░██████ · █████████░░░█████████ · ░░░░░░░░░ g
h  ·  ·  ·  ·  · ████████████░░░░░░███ ·  · ██████░░░███/^\ ·  · ██████░░░ h
i  ·  ·  ·  ·  ·  · ████████████░░░ ·  ·  ·  ·  ·  ·  ·  ·  ·  ·  · ███░░░ i
j <Z> ·  ·  ·  ·  ·  ·  ·  ·  ·  ·  ·  ·  ·  ·  ·  ·  ·  ·  ·  ·  ·  ·  ·  j
k  ·  ·  ·  ·  ·  ·  ·  · ██████░░░██████ ·  ·  ·  ·  ·  ·  ·  ·  ·  ·  ·  k
l  ·  ·  ·  ·  ·  ·  · █████████░░░█████████ ·  ·  ·  ·  ·  ·  ·  ·  ·  ·  l
m  ·  ·  ·  ·  ·  ·  ·  · ███/^\░░░██████ ·  ·  ·  ·  ·  ·  ·  ·  ·  ·  ·  m
@ g10 31 squares from the shore
X d1  ●● breath 2
Y g1  ●● breath 2
Z j1  ●● breath 2
Round 2. Orcas? (xyz swim e3 f3 g3 | xy run e 2, z breathe | hint | help)
X breathes, Y breathes and Z breathes.

   1  2  3  4  5  6  7  8  9 10 11 12 13 14 15 16 17 18 19 20 21 22 23 24
a  ·  ·  ·  ·  ·  ·  ·  ·  ·  ·  ·  ·  ·  ·  ·  ·  ·  ·  ·  ·  ·  ·  ·  ·  a
b  ·  ·  ·  ·  ·  ·  ·  ·  ·  ·  ·  ·  ·  ·  ·  ·  ·  ·  ·  ·  ·  ·  ·  ·  b
c  ·  ·  ·  ·  ·  ·  ·  ·  ·  ·  ·  ·  ·  ·  ·  ·  ·  ·  ·  ·  ·  ·  ·  ·  c
d <X> ·  ·  ·  ·  ·  ·  ·  ·  ·  ·  ·  ·  · ██████░░░██████ ·  ·  · /^\░░░ d
e  ·  ·  ·  ·  ·  · ██████░░░██████ ·  · ███/^\███░░░███/^\███ · /^\/^\░░░ e
f  ·  ·  ·  ·  · /^\░░░░░░░░░░░░░░░░░░ · ██████/^\░░░██████/^\ · ███░░░░░░ f
g <Y> ·  ·  ·  · ░░░░░░██████░@░██████ · █████████░░░█████████ · ░░░░░░░░░ g
h  ·  ·  ·  ·  · ████████████░░░░░░███ ·  · ██████░░░███/^\ ·  · ██████░░░ h
i  ·  ·  ·  ·  ·  · ████████████░░░ ·  ·  ·  ·  ·  ·  ·  ·  ·  ·  · ███░░░ i
j <Z> ·  ·  ·  ·  ·  ·  ·  ·  ·  ·  ·  ·  ·  ·  ·  ·  ·  ·  ·  ·  ·  ·  ·  j
k  ·  ·  ·  ·  ·  ·  ·  · ██████░░░██████ ·  ·  ·  ·  ·  ·  ·  ·  ·  ·  ·  k
l  ·  ·  ·  ·  ·  ·  · █████████░░░█████████ ·  ·  ·  ·  ·  ·  ·  ·  ·  ·  l
m  ·  ·  ·  ·  ·  ·  ·  · ███/^\░░░██████ ·  ·  ·  ·  ·  ·  ·  ·  ·  ·  ·  m
@ g10 31 squares from the shore
X d1  ●● breath 2
Y g1  ●● breath 2
Z j1  ●● breath 2
Round 2. Seal? (e | ee | ne | g9 | stay | drift | hint | help)
The seal shifts to g12.

   2  3  4  5  6  7  8  9 10 11 12 13 14 15 16 17 18 19 20 21 22 23 24 25
a  ·  ·  ·  ·  ·  ·  ·  ·  ·  ·  ·  ·  ·  ·  ·  ·  ·  ·  ·  ·  ·  ·  ·  ·  a
b  ·  ·  ·  ·  ·  ·  ·  ·  ·  ·  ·  ·  ·  ·  ·  ·  ·  ·  ·  ·  ·  ·  ·  ·  b
c  ·  ·  ·  ·  ·  ·  ·  ·  ·  ·  ·  ·  ·  ·  ·  ·  ·  ·  ·  ·  ·  ·  ·  ·  c
d  ·  ·  ·  ·  ·  ·  ·  ·  ·  ·  ·  ·  · ██████░░░██████ ·  ·  · /^\░░░ ·  d
e  ·  ·  ·  ·  · ██████░░░██████ ·  · ███/^\███░░░███/^\███ · /^\/^\░░░███ e
f  ·  ·  ·  · /^\░░░░░░░░░░░░░░░░░░ · ██████/^\░░░██████/^\ · ███░░░░░░░░░ f
g  ·  ·  ·  · ░░░░░░██████░░░████@█ · █████████░░░█████████ · ░░░░░░░░░███ g
h  ·  ·  ·  · ████████████░░░░░░███ ·  · ██████░░░███/^\ ·  · ██████░░░███ h
i  ·  ·  ·  ·  · ████████████░░░ ·  ·  ·  ·  ·  ·  ·  ·  ·  ·  · ███░░░ ·  i
j  ·  ·  ·  ·  ·  ·  ·  ·  ·  ·  ·  ·  ·  ·  ·  ·  ·  ·  ·  ·  ·  ·  ·  ·  j
k  ·  ·  ·  ·  ·  ·  · ██████░░░██████ ·  ·  ·  ·  ·  ·  ·  ·  ·  ·  ·  ·  k
l  ·  ·  ·  ·  ·  · █████████░░░█████████ ·  ·  ·  ·  ·  ·  ·  ·  ·  ·  ·  l
m  ·  ·  ·  ·  ·  ·  · ███/^\░░░██████ ·  ·  ·  ·  ·  ·  ·  ·  ·  ·  ·  ·  m
@ g12 29 squares from the shore
X d1  ●● breath 2
Y g1  ●● breath 2
Z j1  ●● breath 2
Round 3. Orcas? (xyz swim e3 f3 g3 | xy run e 2, z breathe | hint | help)
X breathes, Y breathes and Z breathes.

   2  3  4  5  6  7  8  9 10 11 12 13 14 15 16 17 18 19 20 21 22 23 24 25
a  ·  ·  ·  ·  ·  ·  ·  ·  ·  ·  ·  ·  ·  ·  ·  ·  ·  ·  ·  ·  ·  ·  ·  ·  a
b  ·  ·  ·  ·  ·  ·  ·  ·  ·  ·  ·  ·  ·  ·  ·  ·  ·  ·  ·  ·  ·  ·  ·  ·  b
c  ·  ·  ·  ·  ·  ·  ·  ·  ·  ·  ·  ·  ·  ·  ·  ·  ·  ·  ·  ·  ·  ·  ·  ·  c
d  ·  ·  ·  ·  ·  ·  ·  ·  ·  ·  ·  ·  · ██████░░░██████ ·  ·  · /^\░░░ ·  d
e  ·  ·  ·  ·  · ██████░░░██████ ·  · ███/^\███░░░███/^\███ · /^\/^\░░░███ e
f  ·  ·  ·  · /^\░░░░░░░░░░░░░░░░░░ · ██████/^\░░░██████/^\ · ███░░░░░░░░░ f
g  ·  ·  ·  · ░░░░░░██████░░░████@█ · █████████░░░█████████ · ░░░░░░░░░███ g
h  ·  ·  ·  · ████████████░░░░░░███ ·  · ██████░░░███/^\ ·  · ██████░░░███ h
i  ·  ·  ·  ·  · ████████████░░░ ·  ·  ·  ·  ·  ·  ·  ·  ·  ·  · ███░░░ ·  i
j  ·  ·  ·  ·  ·  ·  ·  ·  ·  ·  ·  ·  ·  ·  ·  ·  ·  ·  ·  ·  ·  ·  ·  ·  j
k  ·  ·  ·  ·  ·  ·  · ██████░░░██████ ·  ·  ·  ·  ·  ·  ·  ·  ·  ·  ·  ·  k
l  ·  ·  ·  ·  ·  · █████████░░░█████████ ·  ·  ·  ·  ·  ·  ·  ·  ·  ·  ·  l
m  ·  ·  ·  ·  ·  ·  · ███/^\░░░██████ ·  ·  ·  ·  ·  ·  ·  ·  ·  ·  ·  ·  m
@ g12 29 squares from the shore
X d1  ●● breath 2
Y g1  ●● breath 2
Z j1  ●● breath 2
Round 3. Seal? (e | ee | ne | g9 | stay | drift | hint | help)
The seal shifts to g14.

   4  5  6  7  8  9 10 11 12 13 14 15 16 17 18 19 20 21 22 23 24 25 26 27
a  ·  ·  ·  ·  ·  ·  ·  ·  ·  ·  ·  ·  ·  ·  ·  ·  ·  ·  ·  ·  ·  ·  ·  ·  a
b  ·  ·  ·  ·  ·  ·  ·  ·  ·  ·  ·  ·  ·  ·  ·  ·  ·  ·  ·  ·  ·  ·  ·  ·  b
c  ·  ·  ·  ·  ·  ·  ·  ·  ·  ·  ·  ·  ·  ·  ·  ·  ·  ·  ·  ·  ·  ·  ·  ·  c
d  ·  ·  ·  ·  ·  ·  ·  ·  ·  ·  · ██████░░░██████ ·  ·  · /^\░░░ ·  ·  ·  d
e  ·  ·  · ██████░░░██████ ·  · ███/^\███░░░███/^\███ · /^\/^\░░░███ · ███ e
f  ·  · /^\░░░░░░░░░░░░░░░░░░ · ██████/^\░░░██████/^\ · ███░░░░░░░░░ · ███ f
g  ·  · ░░░░░░██████░░░██████ · █@███████░░░█████████ · ░░░░░░░░░███ · /^\ g
h  ·  · ████████████░░░░░░███ ·  · ██████░░░███/^\ ·  · ██████░░░███ · ███ h
i  ·  ·  · ████████████░░░ ·  ·  ·  ·  ·  ·  ·  ·  ·  ·  · ███░░░ ·  ·  ·  i
j  ·  ·  ·  ·  ·  ·  ·  ·  ·  ·  ·  ·  ·  ·  ·  ·  ·  ·  ·  ·  ·  ·  ·  ·  j
k  ·  ·  ·  ·  · ██████░░░██████ ·  ·  ·  ·  ·  ·  ·  ·  ·  ·  ·  ·  ·  ·  k
l  ·  ·  ·  · █████████░░░█████████ ·  ·  ·  ·  ·  ·  ·  ·  ·  ·  ·  ·  ·  l
m  ·  ·  ·  ·  · ███/^\░░░██████ ·  ·  ·  ·  ·  ·  ·  ·  ·  ·  ·  ·  ·  ·  m
@ g14 27 squares from the shore
X d1  ●● breath 2
Y g1  ●● breath 2
Z j1  ●● breath 2
Round 4. Orcas? (xyz swim e3 f3 g3 | xy run e 2, z breathe | hint | help)

   1  2  3  4  5  6  7  8  9 10 11 12 13 14 15 16 17 18 19 20 21 22 23 24
a  ·  ·  ·  ·  ·  ·  ·  ·  ·  ·  ·  ·  ·  ·  ·  ·  ·  ·  ·  ·  ·  ·  ·  ·  a
b  ·  ·  ·  ·  ·  ·  ·  ·  ·  ·  ·  ·  ·  ·  ·  ·  ·  ·  ·  ·  ·  ·  ·  ·  b
c  ·  ·  ·  ·  ·  ·  ·  ·  ·  ·  ·  ·  ·  ·  ·  ·  ·  ·  ·  ·  ·  ·  ·  ·  c
d <X> ·  ·  ·  ·  ·  ·  ·  ·  ·  ·  ·  ·  · ██████░░░██████ ·  ·  · /^\░░░ d
e  ·  ·  ·  ·  ·  · ██████░░░██████ ·  · ███/^\███░░░███/^\███ · /^\/^\░░░ e
f  ·  ·  ·  ·  · /^\░░░░░░░░░░░░░░░░░░ · ██████/^\░░░██████/^\ · ███░░░░░░ f
g <Y> ·  ·  ·  · ░░░░░░██████░░░██████ · █@███████░░░█████████ · ░░░░░░░░░ g
h  ·  ·  ·  ·  · ████████████░░░░░░███ ·  · ██████░░░███/^\ ·  · ██████░░░ h
i  ·  ·  ·  ·  ·  · ████████████░░░ ·  ·  ·  ·  ·  ·  ·  ·  ·  ·  · ███░░░ i
j <Z> ·  ·  ·  ·  ·  ·  ·  ·  ·  ·  ·  ·  ·  ·  ·  ·  ·  ·  ·  ·  ·  ·  ·  j
k  ·  ·  ·  ·  ·  ·  ·  · ██████░░░██████ ·  ·  ·  ·  ·  ·  ·  ·  ·  ·  ·  k
l  ·  ·  ·  ·  ·  ·  · █████████░░░█████████ ·  ·  ·  ·  ·  ·  ·  ·  ·  ·  l
m  ·  ·  ·  ·  ·  ·  ·  · ███/^\░░░██████ ·  ·  ·  ·  ·  ·  ·  ·  ·  ·  ·  m
@ g14 27 squares from the shore
X d1  ●● breath 2
Y g1  ●● breath 2
Z j1  ●● breath 2
Round 4. Orcas? (xyz swim e3 f3 g3 | xy run e 2, z breathe | hint | help)

   4  5  6  7  8  9 10 11 12 13 14 15 16 17 18 19 20 21 22 23 24 25 26 27
a  ·  ·  ·  ·  ·  ·  ·  ·  ·  ·  ·  ·  ·  ·  ·  ·  ·  ·  ·  ·  ·  ·  ·  ·  a
b  ·  ·  ·  ·  ·  ·  ·  ·  ·  ·  ·  ·  ·  ·  ·  ·  ·  ·  ·  ·  ·  ·  ·  ·  b
c  ·  ·  ·  ·  ·  ·  ·  ·  ·  ·  ·  ·  ·  ·  ·  ·  ·  ·  ·  ·  ·  ·  ·  ·  c
d  ·  ·  ·  ·  ·  ·  ·  ·  ·  ·  · ██████░░░██████ ·  ·  · /^\░░░ ·  ·  ·  d
e  ·  ·  · ██████░░░██████ ·  · ███/^\███░░░███/^\███ · /^\/^\░░░███ · ███ e
f  ·  · /^\░░░░░░░░░░░░░░░░░░ · ██████/^\░░░██████/^\ · ███░░░░░░░░░ · ███ f
g  ·  · ░░░░░░██████░░░██████ · █@███████░░░█████████ · ░░░░░░░░░███ · /^\ g
h  ·  · ████████████░░░░░░███ ·  · ██████░░░███/^\ ·  · ██████░░░███ · ███ h
i  ·  ·  · ████████████░░░ ·  ·  ·  ·  ·  ·  ·  ·  ·  ·  · ███░░░ ·  ·  ·  i
j  ·  ·  ·  ·  ·  ·  ·  ·  ·  ·  ·  ·  ·  ·  ·  ·  ·  ·  ·  ·  ·  ·  ·  ·  j
k  ·  ·  ·  ·  · ██████░░░██████ ·  ·  ·  ·  ·  ·  ·  ·  ·  ·  ·  ·  ·  ·  k
l  ·  ·  ·  · █████████░░░█████████ ·  ·  ·  ·  ·  ·  ·  ·  ·  ·  ·  ·  ·  l
m  ·  ·  ·  ·  · ███/^\░░░██████ ·  ·  ·  ·  ·  ·  ·  ·  ·  ·  ·  ·  ·  ·  m
@ g14 27 squares from the shore
X d1  ●● breath 2
Y g1  ●● breath 2
Z j1  ●● breath 2
Round 4. Orcas? (xyz swim e3 f3 g3 | xy run e 2, z breathe | hint | help)
X breathes, Y swims to g2 and Z breathes.

   4  5  6  7  8  9 10 11 12 13 14 15 16 17 18 19 20 21 22 23 24 25 26 27
a  ·  ·  ·  ·  ·  ·  ·  ·  ·  ·  ·  ·  ·  ·  ·  ·  ·  ·  ·  ·  ·  ·  ·  ·  a
b  ·  ·  ·  ·  ·  ·  ·  ·  ·  ·  ·  ·  ·  ·  ·  ·  ·  ·  ·  ·  ·  ·  ·  ·  b
c  ·  ·  ·  ·  ·  ·  ·  ·  ·  ·  ·  ·  ·  ·  ·  ·  ·  ·  ·  ·  ·  ·  ·  ·  c
d  ·  ·  ·  ·  ·  ·  ·  ·  ·  ·  · ██████░░░██████ ·  ·  · /^\░░░ ·  ·  ·  d
e  ·  ·  · ██████░░░██████ ·  · ███/^\███░░░███/^\███ · /^\/^\░░░███ · ███ e
f  ·  · /^\░░░░░░░░░░░░░░░░░░ · ██████/^\░░░██████/^\ · ███░░░░░░░░░ · ███ f
g  ·  · ░░░░░░██████░░░██████ · █@███████░░░█████████ · ░░░░░░░░░███ · /^\ g
h  ·  · ████████████░░░░░░███ ·  · ██████░░░███/^\ ·  · ██████░░░███ · ███ h
i  ·  ·  · ████████████░░░ ·  ·  ·  ·  ·  ·  ·  ·  ·  ·  · ███░░░ ·  ·  ·  i
j  ·  ·  ·  ·  ·  ·  ·  ·  ·  ·  ·  ·  ·  ·  ·  ·  ·  ·  ·  ·  ·  ·  ·  ·  j
k  ·  ·  ·  ·  · ██████░░░██████ ·  ·  ·  ·  ·  ·  ·  ·  ·  ·  ·  ·  ·  ·  k
l  ·  ·  ·  · █████████░░░█████████ ·  ·  ·  ·  ·  ·  ·  ·  ·  ·  ·  ·  ·  l
m  ·  ·  ·  ·  · ███/^\░░░██████ ·  ·  ·  ·  ·  ·  ·  ·  ·  ·  ·  ·  ·  ·  m
@ g14 27 squares from the shore
X d1  ●● breath 2
Y g2  ●● breath 2
Z j1  ●● breath 2
Round 4. Seal? (e | ee | ne | g9 | stay | drift | hint | help)

   1  2  3  4  5  6  7  8  9 10 11 12 13 14 15 16 17 18 19 20 21 22 23 24
a  ·  ·  ·  ·  ·  ·  ·  ·  ·  ·  ·  ·  ·  ·  ·  ·  ·  ·  ·  ·  ·  ·  ·  ·  a
b  ·  ·  ·  ·  ·  ·  ·  ·  ·  ·  ·  ·  ·  ·  ·  ·  ·  ·  ·  ·  ·  ·  ·  ·  b
c  ·  ·  ·  ·  ·  ·  ·  ·  ·  ·  ·  ·  ·  ·  ·  ·  ·  ·  ·  ·  ·  ·  ·  ·  c
d <X> ·  ·  ·  ·  ·  ·  ·  ·  ·  ·  ·  ·  · ██████░░░██████ ·  ·  · /^\░░░ d
e  ·  ·  ·  ·  ·  · ██████░░░██████ ·  · ███/^\███░░░███/^\███ · /^\/^\░░░ e
f  ·  ·  ·  ·  · /^\░░░░░░░░░░░░░░░░░░ · ██████/^\░░░██████/^\ · ███░░░░░░ f
g  · <Y> ·  ·  · ░░░░░░██████░░░██████ · █@███████░░░█████████ · ░░░░░░░░░ g
h  ·  ·  ·  ·  · ████████████░░░░░░███ ·  · ██████░░░███/^\ ·  · ██████░░░ h
i  ·  ·  ·  ·  ·  · ████████████░░░ ·  ·  ·  ·  ·  ·  ·  ·  ·  ·  · ███░░░ i
j <Z> ·  ·  ·  ·  ·  ·  ·  ·  ·  ·  ·  ·  ·  ·  ·  ·  ·  ·  ·  ·  ·  ·  ·  j
k  ·  ·  ·  ·  ·  ·  ·  · ██████░░░██████ ·  ·  ·  ·  ·  ·  ·  ·  ·  ·  ·  k
l  ·  ·  ·  ·  ·  ·  · █████████░░░█████████ ·  ·  ·  ·  ·  ·  ·  ·  ·  ·  l
m  ·  ·  ·  ·  ·  ·  ·  · ███/^\░░░██████ ·  ·  ·  ·  ·  ·  ·  ·  ·  ·  ·  m
@ g14 27 squares from the shore
X d1  ●● breath 2
Y g2  ●● breath 2
Z j1  ●● breath 2
Round 4. Seal? (e | ee | ne | g9 | stay | drift | hint | help)
