Waves Against the Floe, seed 7.
Orcas X, Y and Z hunt the seal, @, as it flees east. Type help for the rules.
Resumed after 59 turns.

   1  2  3  4  5  6  7  8  9 10 11 12 13 14 15 16 17 18 19 20 21 22 23 24
a  ·  ·  ·  ·  ·  ·  ·  · ███ ·  ·  ·  ·  ·  ·  ·  ·  ·  ·  ·  ·  ·  ·  ·  a
b  ·  ·  ·  ·  ·  ·  · █████████ ·  ·  ·  ·  ·  ·  ·  ·  ·  ·  ·  ·  ·  ·  b
c  ·  ·  ·  ·  ·  ·  ·  · ███ ·  ·  ·  ·  · ███░░░██████ ·  ·  ·  ·  ·  ·  c
d <X> ·  ·  ·  ·  ·  ·  ·  ·  ·  ·  ·  · ██████░░░█████████ ·  · ██████░░░ d
e  ·  ·  ·  ·  ·  · ██████░░░█████████ · ███/^\░░░█████████ · ██████░░░░░░ e
f  ·  ·  ·  ·  · █████████░░░░░░██████ ·  · ███░░░███/^\ ·  · ███/^\░░░███ f
g <Y> ·  ·  ·  · ███████@████░░░███/^\ ·  ·  ·  ·  ·  ·  ·  · ██████░░░███ g
h  ·  ·  ·  ·  · ████████████░░░██████ ·  ·  ·  ·  ·  ·  ·  · ██████░░░███ h
i  ·  ·  ·  ·  ·  · █████████░░░██████ ·  · ███░░░██████ ·  ·  · ███░░░███ i
j <Z> ·  ·  ·  ·  ·  ·  ·  ·  ·  ·  ·  · ███░░░░░░██████/^\ ·  ·  ·  ·  ·  j
k  ·  ·  ·  ·  ·  ·  ·  ·  ·  ·  ·  ·  ·  · ░░░█████████ ·  ·  ·  ·  ·  ·  k
l  ·  ·  ·  ·  ·  ·  ·  ·  ·  ·  ·  ·  ·  ·  ·  ·  ·  ·  ·  ·  ·  ·  ·  ·  l
m  ·  ·  ·  ·  ·  ·  ·  ·  ·  ·  ·  ·  ·  ·  ·  ·  ·  ·  ·  ·  ·  ·  ·  ·  m
@ g8  33 squares from the shore
X d1  ●●●●●● breath 6
Y g1  ●●●●●● breath 6
Z j1  ●●●●●● breath 6
The thaw starts from the west in round 31.
Round 30. Seal? (e | ee | ne | g9 | stay | drift | hint | help)
The seal lies still.

   1  2  3  4  5  6  7  8  9 10 11 12 13 14 15 16 17 18 19 20 21 22 23 24
a  ·  ·  ·  ·  ·  ·  ·  · ███ ·  ·  ·  ·  ·  ·  ·  ·  ·  ·  ·  ·  ·  ·  ·  a
b  ·  ·  ·  ·  ·  ·  · █████████ ·  ·  ·  ·  ·  ·  ·  ·  ·  ·  ·  ·  ·  ·  b
c  ·  ·  ·  ·  ·  ·  ·  · ███ ·  ·  ·  ·  · ███░░░██████ ·  ·  ·  ·  ·  ·  c
d <X> ·  ·  ·  ·  ·  ·  ·  ·  ·  ·  ·  · ██████░░░█████████ ·  · ██████░░░ d
e  ·  ·  ·  ·  ·  · ██████░░░█████████ · ███/^\░░░█████████ · ██████░░░░░░ e
f  ·  ·  ·  ·  · █████████░░░░░░██████ ·  · ███░░░███/^\ ·  · ███/^\░░░███ f
g <Y> ·  ·  ·  · ███████@████░░░███/^\ ·  ·  ·  ·  ·  ·  ·  · ██████░░░███ g
h  ·  ·  ·  ·  · ████████████░░░██████ ·  ·  ·  ·  ·  ·  ·  · ██████░░░███ h
i  ·  ·  ·  ·  ·  · █████████░░░██████ ·  · ███░░░██████ ·  ·  · ███░░░███ i
j <Z> ·  ·  ·  ·  ·  ·  ·  ·  ·  ·  ·  · ███░░░░░░██████/^\ ·  ·  ·  ·  ·  j
k  ·  ·  ·  ·  ·  ·  ·  ·  ·  ·  ·  ·  ·  · ░░░█████████ ·  ·  ·  ·  ·  ·  k
l  ·  ·  ·  ·  ·  ·  ·  ·  ·  ·  ·  ·  ·  ·  ·  ·  ·  ·  ·  ·  ·  ·  ·  ·  l
m  ·  ·  ·  ·  ·  ·  ·  ·  ·  ·  ·  ·  ·  ·  ·  ·  ·  ·  ·  ·  ·  ·  ·  ·  m
@ g8  33 squares from the shore
X d1  ●●●●●● breath 6
Y g1  ●●●●●● breath 6
Z j1  ●●●●●● breath 6
The thaw melts all ice up to column 2 after the seal's next move.
Round 31. Orcas? (xyz swim e3 f3 g3 | xy run e 3, z breathe | hint | help)
X breathes, Y breathes and Z breathes.

   1  2  3  4  5  6  7  8  9 10 11 12 13 14 15 16 17 18 19 20 21 22 23 24
a  ·  ·  ·  ·  ·  ·  ·  · ███ ·  ·  ·  ·  ·  ·  ·  ·  ·  ·  ·  ·  ·  ·  ·  a
b  ·  ·  ·  ·  ·  ·  · █████████ ·  ·  ·  ·  ·  ·  ·  ·  ·  ·  ·  ·  ·  ·  b
c  ·  ·  ·  ·  ·  ·  ·  · ███ ·  ·  ·  ·  · ███░░░██████ ·  ·  ·  ·  ·  ·  c
d <X> ·  ·  ·  ·  ·  ·  ·  ·  ·  ·  ·  · ██████░░░█████████ ·  · ██████░░░ d
e  ·  ·  ·  ·  ·  · ██████░░░█████████ · ███/^\░░░█████████ · ██████░░░░░░ e
f  ·  ·  ·  ·  · █████████░░░░░░██████ ·  · ███░░░███/^\ ·  · ███/^\░░░███ f
g <Y> ·  ·  ·  · ███████@████░░░███/^\ ·  ·  ·  ·  ·  ·  ·  · ██████░░░███ g
h  ·  ·  ·  ·  · ████████████░░░██████ ·  ·  ·  ·  ·  ·  ·  · ██████░░░███ h
i  ·  ·  ·  ·  ·  · █████████░░░██████ ·  · ███░░░██████ ·  ·  · ███░░░███ i
j <Z> ·  ·  ·  ·  ·  ·  ·  ·  ·  ·  ·  · ███░░░░░░██████/^\ ·  ·  ·  ·  ·  j
k  ·  ·  ·  ·  ·  ·  ·  ·  ·  ·  ·  ·  ·  · ░░░█████████ ·  ·  ·  ·  ·  ·  k
l  ·  ·  ·  ·  ·  ·  ·  ·  ·  ·  ·  ·  ·  ·  ·  ·  ·  ·  ·  ·  ·  ·  ·  ·  l
m  ·  ·  ·  ·  ·  ·  ·  ·  ·  ·  ·  ·  ·  ·  ·  ·  ·  ·  ·  ·  ·  ·  ·  ·  m
@ g8  33 squares from the shore
X d1  ●●●●●● breath 6
Y g1  ●●●●●● breath 6
Z j1  ●●●●●● breath 6
The thaw melts all ice up to column 2 after the seal's next move.
Round 31. Seal? (e | ee | ne | g9 | stay | drift | hint | help)
The seal lies still.

   1  2  3  4  5  6  7  8  9 10 11 12 13 14 15 16 17 18 19 20 21 22 23 24
a  ·  ·  ·  ·  ·  ·  ·  · ███ ·  ·  ·  ·  ·  ·  ·  ·  ·  ·  ·  ·  ·  ·  ·  a
b  ·  ·  ·  ·  ·  ·  · █████████ ·  ·  ·  ·  ·  ·  ·  ·  ·  ·  ·  ·  ·  ·  b
c  ·  ·  ·  ·  ·  ·  ·  · ███ ·  ·  ·  ·  · ███░░░██████ ·  ·  ·  ·  ·  ·  c
d <X> ·  ·  ·  ·  ·  ·  ·  ·  ·  ·  ·  · ██████░░░█████████ ·  · ██████░░░ d
e  ·  ·  ·  ·  ·  · ██████░░░█████████ · ███/^\░░░█████████ · ██████░░░░░░ e
f  ·  ·  ·  ·  · █████████░░░░░░██████ ·  · ███░░░███/^\ ·  · ███/^\░░░███ f
g <Y> ·  ·  ·  · ███████@████░░░███/^\ ·  ·  ·  ·  ·  ·  ·  · ██████░░░███ g
h  ·  ·  ·  ·  · ████████████░░░██████ ·  ·  ·  ·  ·  ·  ·  · ██████░░░███ h
i  ·  ·  ·  ·  ·  · █████████░░░██████ ·  · ███░░░██████ ·  ·  · ███░░░███ i
j <Z> ·  ·  ·  ·  ·  ·  ·  ·  ·  ·  ·  · ███░░░░░░██████/^\ ·  ·  ·  ·  ·  j
k  ·  ·  ·  ·  ·  ·  ·  ·  ·  ·  ·  ·  ·  · ░░░█████████ ·  ·  ·  ·  ·  ·  k
l  ·  ·  ·  ·  ·  ·  ·  ·  ·  ·  ·  ·  ·  ·  ·  ·  ·  ·  ·  ·  ·  ·  ·  ·  l
m  ·  ·  ·  ·  ·  ·  ·  ·  ·  ·  ·  ·  ·  ·  ·  ·  ·  ·  ·  ·  ·  ·  ·  ·  m
@ g8  33 squares from the shore
X d1  ●●●●●● breath 6
Y g1  ●●●●●● breath 6
Z j1  ●●●●●● breath 6
The thaw melts all ice up to column 4 after the seal's next move.
Round 32. Orcas? (xyz swim e3 f3 g3 | xy run e 3, z breathe | hint | help)
X breathes, Y breathes and Z breathes.

   1  2  3  4  5  6  7  8  9 10 11 12 13 14 15 16 17 18 19 20 21 22 23 24
a  ·  ·  ·  ·  ·  ·  ·  · ███ ·  ·  ·  ·  ·  ·  ·  ·  ·  ·  ·  ·  ·  ·  ·  a
b  ·  ·  ·  ·  ·  ·  · █████████ ·  ·  ·  ·  ·  ·  ·  ·  ·  ·  ·  ·  ·  ·  b
c  ·  ·  ·  ·  ·  ·  ·  · ███ ·  ·  ·  ·  · ███░░░██████ ·  ·  ·  ·  ·  ·  c
d <X> ·  ·  ·  ·  ·  ·  ·  ·  ·  ·  ·  · ██████░░░█████████ ·  · ██████░░░ d
e  ·  ·  ·  ·  ·  · ██████░░░█████████ · ███/^\░░░█████████ · ██████░░░░░░ e
f  ·  ·  ·  ·  · █████████░░░░░░██████ ·  · ███░░░███/^\ ·  · ███/^\░░░███ f
g <Y> ·  ·  ·  · ███████@████░░░███/^\ ·  ·  ·  ·  ·  ·  ·  · ██████░░░███ g
h  ·  ·  ·  ·  · ████████████░░░██████ ·  ·  ·  ·  ·  ·  ·  · ██████░░░███ h
i  ·  ·  ·  ·  ·  · █████████░░░██████ ·  · ███░░░██████ ·  ·  · ███░░░███ i
j <Z> ·  ·  ·  ·  ·  ·  ·  ·  ·  ·  ·  · ███░░░░░░██████/^\ ·  ·  ·  ·  ·  j
k  ·  ·  ·  ·  ·  ·  ·  ·  ·  ·  ·  ·  ·  · ░░░█████████ ·  ·  ·  ·  ·  ·  k
l  ·  ·  ·  ·  ·  ·  ·  ·  ·  ·  ·  ·  ·  ·  ·  ·  ·  ·  ·  ·  ·  ·  ·  ·  l
m  ·  ·  ·  ·  ·  ·  ·  ·  ·  ·  ·  ·  ·  ·  ·  ·  ·  ·  ·  ·  ·  ·  ·  ·  m
@ g8  33 squares from the shore
X d1  ●●●●●● breath 6
Y g1  ●●●●●● breath 6
Z j1  ●●●●●● breath 6
The thaw melts all ice up to column 4 after the seal's next move.
Round 32. Seal? (e | ee | ne | g9 | stay | drift | hint | help)
The seal lies still.

   1  2  3  4  5  6  7  8  9 10 11 12 13 14 15 16 17 18 19 20 21 22 23 24
a  ·  ·  ·  ·  ·  ·  ·  · ███ ·  ·  ·  ·  ·  ·  ·  ·  ·  ·  ·  ·  ·  ·  ·  a
b  ·  ·  ·  ·  ·  ·  · █████████ ·  ·  ·  ·  ·  ·  ·  ·  ·  ·  ·  ·  ·  ·  b
c  ·  ·  ·  ·  ·  ·  ·  · ███ ·  ·  ·  ·  · ███░░░██████ ·  ·  ·  ·  ·  ·  c
d <X> ·  ·  ·  ·  ·  ·  ·  ·  ·  ·  ·  · ██████░░░█████████ ·  · ██████░░░ d
e  ·  ·  ·  ·  ·  · ██████░░░█████████ · ███/^\░░░█████████ · ██████░░░░░░ e
f  ·  ·  ·  ·  · █████████░░░░░░██████ ·  · ███░░░███/^\ ·  · ███/^\░░░███ f
g <Y> ·  ·  ·  · ███████@████░░░███/^\ ·  ·  ·  ·  ·  ·  ·  · ██████░░░███ g
h  ·  ·  ·  ·  · ████████████░░░██████ ·  ·  ·  ·  ·  ·  ·  · ██████░░░███ h
i  ·  ·  ·  ·  ·  · █████████░░░██████ ·  · ███░░░██████ ·  ·  · ███░░░███ i
j <Z> ·  ·  ·  ·  ·  ·  ·  ·  ·  ·  ·  · ███░░░░░░██████/^\ ·  ·  ·  ·  ·  j
k  ·  ·  ·  ·  ·  ·  ·  ·  ·  ·  ·  ·  ·  · ░░░█████████ ·  ·  ·  ·  ·  ·  k
l  ·  ·  ·  ·  ·  ·  ·  ·  ·  ·  ·  ·  ·  ·  ·  ·  ·  ·  ·  ·  ·  ·  ·  ·  l
m  ·  ·  ·  ·  ·  ·  ·  ·  ·  ·  ·  ·  ·  ·  ·  ·  ·  ·  ·  ·  ·  ·  ·  ·  m
@ g8  33 squares from the shore
X d1  ●●●●●● breath 6
Y g1  ●●●●●● breath 6
Z j1  ●●●●●● breath 6
The thaw melts all ice up to column 6 after the seal's next move.
Round 33. Orcas? (xyz swim e3 f3 g3 | xy run e 3, z breathe | hint | help)
X breathes, Y breathes and Z breathes.

   1  2  3  4  5  6  7  8  9 10 11 12 13 14 15 16 17 18 19 20 21 22 23 24
a  ·  ·  ·  ·  ·  ·  ·  · ███ ·  ·  ·  ·  ·  ·  ·  ·  ·  ·  ·  ·  ·  ·  ·  a
b  ·  ·  ·  ·  ·  ·  · █████████ ·  ·  ·  ·  ·  ·  ·  ·  ·  ·  ·  ·  ·  ·  b
c  ·  ·  ·  ·  ·  ·  ·  · ███ ·  ·  ·  ·  · ███░░░██████ ·  ·  ·  ·  ·  ·  c
d <X> ·  ·  ·  ·  ·  ·  ·  ·  ·  ·  ·  · ██████░░░█████████ ·  · ██████░░░ d
e  ·  ·  ·  ·  ·  · ██████░░░█████████ · ███/^\░░░█████████ · ██████░░░░░░ e
f  ·  ·  ·  ·  · █████████░░░░░░██████ ·  · ███░░░███/^\ ·  · ███/^\░░░███ f
g <Y> ·  ·  ·  · ███████@████░░░███/^\ ·  ·  ·  ·  ·  ·  ·  · ██████░░░███ g
h  ·  ·  ·  ·  · ████████████░░░██████ ·  ·  ·  ·  ·  ·  ·  · ██████░░░███ h
i  ·  ·  ·  ·  ·  · █████████░░░██████ ·  · ███░░░██████ ·  ·  · ███░░░███ i
j <Z> ·  ·  ·  ·  ·  ·  ·  ·  ·  ·  ·  · ███░░░░░░██████/^\ ·  ·  ·  ·  ·  j
k  ·  ·  ·  ·  ·  ·  ·  ·  ·  ·  ·  ·  ·  · ░░░█████████ ·  ·  ·  ·  ·  ·  k
l  ·  ·  ·  ·  ·  ·  ·  ·  ·  ·  ·  ·  ·  ·  ·  ·  ·  ·  ·  ·  ·  ·  ·  ·  l
m  ·  ·  ·  ·  ·  ·  ·  ·  ·  ·  ·  ·  ·  ·  ·  ·  ·  ·  ·  ·  ·  ·  ·  ·  m
@ g8  33 squares from the shore
X d1  ●●●●●● breath 6
Y g1  ●●●●●● breath 6
Z j1  ●●●●●● breath 6
The thaw melts all ice up to column 6 after the seal's next move.
Round 33. Seal? (e | ee | ne | g9 | stay | drift | hint | help)
The seal lies still.

   1  2  3  4  5  6  7  8  9 10 11 12 13 14 15 16 17 18 19 20 21 22 23 24
a  ·  ·  ·  ·  ·  ·  ·  · ███ ·  ·  ·  ·  ·  ·  ·  ·  ·  ·  ·  ·  ·  ·  ·  a
b  ·  ·  ·  ·  ·  ·  · █████████ ·  ·  ·  ·  ·  ·  ·  ·  ·  ·  ·  ·  ·  ·  b
c  ·  ·  ·  ·  ·  ·  ·  · ███ ·  ·  ·  ·  · ███░░░██████ ·  ·  ·  ·  ·  ·  c
d <X> ·  ·  ·  ·  ·  ·  ·  ·  ·  ·  ·  · ██████░░░█████████ ·  · ██████░░░ d
e  ·  ·  ·  ·  ·  · ██████░░░█████████ · ███/^\░░░█████████ · ██████░░░░░░ e
f  ·  ·  ·  ·  ·  · ██████░░░░░░██████ ·  · ███░░░███/^\ ·  · ███/^\░░░███ f
g <Y> ·  ·  ·  ·  · ████@████░░░███/^\ ·  ·  ·  ·  ·  ·  ·  · ██████░░░███ g
h  ·  ·  ·  ·  ·  · █████████░░░██████ ·  ·  ·  ·  ·  ·  ·  · ██████░░░███ h
i  ·  ·  ·  ·  ·  · █████████░░░██████ ·  · ███░░░██████ ·  ·  · ███░░░███ i
j <Z> ·  ·  ·  ·  ·  ·  ·  ·  ·  ·  ·  · ███░░░░░░██████/^\ ·  ·  ·  ·  ·  j
k  ·  ·  ·  ·  ·  ·  ·  ·  ·  ·  ·  ·  ·  · ░░░█████████ ·  ·  ·  ·  ·  ·  k
l  ·  ·  ·  ·  ·  ·  ·  ·  ·  ·  ·  ·  ·  ·  ·  ·  ·  ·  ·  ·  ·  ·  ·  ·  l
m  ·  ·  ·  ·  ·  ·  ·  ·  ·  ·  ·  ·  ·  ·  ·  ·  ·  ·  ·  ·  ·  ·  ·  ·  m
@ g8  33 squares from the shore
X d1  ●●●●●● breath 6
Y g1  ●●●●●● breath 6
Z j1  ●●●●●● breath 6
The thaw melts all ice up to column 8 after the seal's next move.
Round 34. Orcas? (xyz swim e3 f3 g3 | xy run e 3, z breathe | hint | help)
X breathes, Y breathes and Z breathes.

   1  2  3  4  5  6  7  8  9 10 11 12 13 14 15 16 17 18 19 20 21 22 23 24
a  ·  ·  ·  ·  ·  ·  ·  · ███ ·  ·  ·  ·  ·  ·  ·  ·  ·  ·  ·  ·  ·  ·  ·  a
b  ·  ·  ·  ·  ·  ·  · █████████ ·  ·  ·  ·  ·  ·  ·  ·  ·  ·  ·  ·  ·  ·  b
c  ·  ·  ·  ·  ·  ·  ·  · ███ ·  ·  ·  ·  · ███░░░██████ ·  ·  ·  ·  ·  ·  c
d <X> ·  ·  ·  ·  ·  ·  ·  ·  ·  ·  ·  · ██████░░░█████████ ·  · ██████░░░ d
e  ·  ·  ·  ·  ·  · ██████░░░█████████ · ███/^\░░░█████████ · ██████░░░░░░ e
f  ·  ·  ·  ·  ·  · ██████░░░░░░██████ ·  · ███░░░███/^\ ·  · ███/^\░░░███ f
g <Y> ·  ·  ·  ·  · ████@████░░░███/^\ ·  ·  ·  ·  ·  ·  ·  · ██████░░░███ g
h  ·  ·  ·  ·  ·  · █████████░░░██████ ·  ·  ·  ·  ·  ·  ·  · ██████░░░███ h
i  ·  ·  ·  ·  ·  · █████████░░░██████ ·  · ███░░░██████ ·  ·  · ███░░░███ i
j <Z> ·  ·  ·  ·  ·  ·  ·  ·  ·  ·  ·  · ███░░░░░░██████/^\ ·  ·  ·  ·  ·  j
k  ·  ·  ·  ·  ·  ·  ·  ·  ·  ·  ·  ·  ·  · ░░░█████████ ·  ·  ·  ·  ·  ·  k
l  ·  ·  ·  ·  ·  ·  ·  ·  ·  ·  ·  ·  ·  ·  ·  ·  ·  ·  ·  ·  ·  ·  ·  ·  l
m  ·  ·  ·  ·  ·  ·  ·  ·  ·  ·  ·  ·  ·  ·  ·  ·  ·  ·  ·  ·  ·  ·  ·  ·  m
@ g8  33 squares from the shore
X d1  ●●●●●● breath 6
Y g1  ●●●●●● breath 6
Z j1  ●●●●●● breath 6
The thaw melts all ice up to column 8 after the seal's next move.
Round 34. Seal? (e | ee | ne | g9 | stay | drift | hint | help)
The seal lies still.
The thaw melts the ice under it.

   1  2  3  4  5  6  7  8  9 10 11 12 13 14 15 16 17 18 19 20 21 22 23 24
a  ·  ·  ·  ·  ·  ·  ·  · ███ ·  ·  ·  ·  ·  ·  ·  ·  ·  ·  ·  ·  ·  ·  ·  a
b  ·  ·  ·  ·  ·  ·  ·  · ██████ ·  ·  ·  ·  ·  ·  ·  ·  ·  ·  ·  ·  ·  ·  b
c  ·  ·  ·  ·  ·  ·  ·  · ███ ·  ·  ·  ·  · ███░░░██████ ·  ·  ·  ·  ·  ·  c
d <X> ·  ·  ·  ·  ·  ·  ·  ·  ·  ·  ·  · ██████░░░█████████ ·  · ██████░░░ d
e  ·  ·  ·  ·  ·  ·  ·  · ░░░█████████ · ███/^\░░░█████████ · ██████░░░░░░ e
f  ·  ·  ·  ·  ·  ·  ·  · ░░░░░░██████ ·  · ███░░░███/^\ ·  · ███/^\░░░███ f
g <Y> ·  ·  ·  ·  ·  · *@*███░░░███/^\ ·  ·  ·  ·  ·  ·  ·  · ██████░░░███ g
h  ·  ·  ·  ·  ·  ·  ·  · ███░░░██████ ·  ·  ·  ·  ·  ·  ·  · ██████░░░███ h
i  ·  ·  ·  ·  ·  ·  ·  · ███░░░██████ ·  · ███░░░██████ ·  ·  · ███░░░███ i
j <Z> ·  ·  ·  ·  ·  ·  ·  ·  ·  ·  ·  · ███░░░░░░██████/^\ ·  ·  ·  ·  ·  j
k  ·  ·  ·  ·  ·  ·  ·  ·  ·  ·  ·  ·  ·  · ░░░█████████ ·  ·  ·  ·  ·  ·  k
l  ·  ·  ·  ·  ·  ·  ·  ·  ·  ·  ·  ·  ·  ·  ·  ·  ·  ·  ·  ·  ·  ·  ·  ·  l
m  ·  ·  ·  ·  ·  ·  ·  ·  ·  ·  ·  ·  ·  ·  ·  ·  ·  ·  ·  ·  ·  ·  ·  ·  m
@ g8  33 squares from the shore
X d1  ●●●●●● breath 6
Y g1  ●●●●●● breath 6
Z j1  ●●●●●● breath 6
SPLASH! The seal is in the water, and the orcas have won.
Game over. (undo | moves | save NAME | quit)
