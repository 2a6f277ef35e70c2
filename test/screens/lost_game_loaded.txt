Waves Against the Floe, seed 7.
Orcas X, Y and Z hunt the seal, @, as it flees east. Type help for the rules.
Resumed after 3 turns.

   1  2  3  4  5  6  7  8  9 10 11 12 13 14 15 16 17 18 19 20 21 22 23 24
a  ·  ·  ·  ·  ·  ·  ·  · ███ ·  ·  ·  ·  ·  ·  ·  ·  ·  ·  ·  ·  ·  ·  ·  a
b  ·  ·  ·  ·  ·  ·  · █████████ ·  ·  ·  ·  ·  ·  ·  ·  ·  ·  ·  ·  ·  ·  b
c  ·  ·  ·  ·  ·  ·  ·  · ███ ·  ·  ·  ·  · ███░░░██████ ·  ·  ·  ·  ·  ·  c
d  ·  ·  ·  ·  ·  ·  ·  ·  ·  ·  ·  ·  · ██████░░░█████████ ·  · ██████░░░ d
e  ·  ·  ·  ·  ·  · ██████ · █████████ · ███/^\░░░█████████ · ██████░░░░░░ e
f  ·  ·  ·  · <X>█████████ ·  · ██████ ·  · ███░░░███/^\ ·  · ███/^\░░░███ f
g  ·  ·  ·  · <Y>████████████*@*███/^\ ·  ·  ·  ·  ·  ·  ·  · ██████░░░███ g
h  ·  ·  ·  · <Z>████████████ · ██████ ·  ·  ·  ·  ·  ·  ·  · ██████░░░███ h
i  ·  ·  ·  ·  ·  · █████████ · ██████ ·  · ███░░░██████ ·  ·  · ███░░░███ i
j  ·  ·  ·  ·  ·  ·  ·  ·  ·  ·  ·  ·  · ███░░░░░░██████/^\ ·  ·  ·  ·  ·  j
k  ·  ·  ·  ·  ·  ·  ·  ·  ·  ·  ·  ·  ·  · ░░░█████████ ·  ·  ·  ·  ·  ·  k
l  ·  ·  ·  ·  ·  ·  ·  ·  ·  ·  ·  ·  ·  ·  ·  ·  ·  ·  ·  ·  ·  ·  ·  ·  l
m  ·  ·  ·  ·  ·  ·  ·  ·  ·  ·  ·  ·  ·  ·  ·  ·  ·  ·  ·  ·  ·  ·  ·  ·  m
@ g10 31 squares from the shore
X f5  ●●●●○○ breath 4
Y g5  ●●●●○○ breath 4
Z h5  ●●●●○○ breath 4
SPLASH! The seal is in the water, and the orcas have won.
Game over. (undo | moves | save NAME | quit)
No. The chase is over.
seed 7
xyz swim f3 g3 h3
stay
xyz run e 2
Took back 2 turns.

   1  2  3  4  5  6  7  8  9 10 11 12 13 14 15 16 17 18 19 20 21 22 23 24
a  ·  ·  ·  ·  ·  ·  ·  · ███ ·  ·  ·  ·  ·  ·  ·  ·  ·  ·  ·  ·  ·  ·  ·  a
b  ·  ·  ·  ·  ·  ·  · █████████ ·  ·  ·  ·  ·  ·  ·  ·  ·  ·  ·  ·  ·  ·  b
c  ·  ·  ·  ·  ·  ·  ·  · ███ ·  ·  ·  ·  · ███░░░██████ ·  ·  ·  ·  ·  ·  c
d  ·  ·  ·  ·  ·  ·  ·  ·  ·  ·  ·  ·  · ██████░░░█████████ ·  · ██████░░░ d
e  ·  ·  ·  ·  ·  · ██████░░░█████████ · ███/^\░░░█████████ · ██████░░░░░░ e
f  ·  · <X> ·  · █████████░░░░░░██████ ·  · ███░░░███/^\ ·  · ███/^\░░░███ f
g  ·  · <Y> ·  · ███████@████░░░███/^\ ·  ·  ·  ·  ·  ·  ·  · ██████░░░███ g
h  ·  · <Z> ·  · ████████████░░░██████ ·  ·  ·  ·  ·  ·  ·  · ██████░░░███ h
i  ·  ·  ·  ·  ·  · █████████░░░██████ ·  · ███░░░██████ ·  ·  · ███░░░███ i
j  ·  ·  ·  ·  ·  ·  ·  ·  ·  ·  ·  ·  · ███░░░░░░██████/^\ ·  ·  ·  ·  ·  j
k  ·  ·  ·  ·  ·  ·  ·  ·  ·  ·  ·  ·  ·  · ░░░█████████ ·  ·  ·  ·  ·  ·  k
l  ·  ·  ·  ·  ·  ·  ·  ·  ·  ·  ·  ·  ·  ·  ·  ·  ·  ·  ·  ·  ·  ·  ·  ·  l
m  ·  ·  ·  ·  ·  ·  ·  ·  ·  ·  ·  ·  ·  ·  ·  ·  ·  ·  ·  ·  ·  ·  ·  ·  m
@ g8  33 squares from the shore
X f3  ●●●●●● breath 6
Y g3  ●●●●●● breath 6
Z h3  ●●●●●● breath 6
Beware! The next wave could sink the seal at f7, e8, f8, g8, h8, i8, f9, g9, h9 and g10, or after a drift.
Round 1. Seal? (e | ee | ne | g9 | stay | drift | hint | help)
No. There's nothing to undo.
Put back 2 turns.

   1  2  3  4  5  6  7  8  9 10 11 12 13 14 15 16 17 18 19 20 21 22 23 24
a  ·  ·  ·  ·  ·  ·  ·  · ███ ·  ·  ·  ·  ·  ·  ·  ·  ·  ·  ·  ·  ·  ·  ·  a
b  ·  ·  ·  ·  ·  ·  · █████████ ·  ·  ·  ·  ·  ·  ·  ·  ·  ·  ·  ·  ·  ·  b
c  ·  ·  ·  ·  ·  ·  ·  · ███ ·  ·  ·  ·  · ███░░░██████ ·  ·  ·  ·  ·  ·  c
d  ·  ·  ·  ·  ·  ·  ·  ·  ·  ·  ·  ·  · ██████░░░█████████ ·  · ██████░░░ d
e  ·  ·  ·  ·  ·  · ██████ · █████████ · ███/^\░░░█████████ · ██████░░░░░░ e
f  ·  ·  ·  · <X>█████████ ·  · ██████ ·  · ███░░░███/^\ ·  · ███/^\░░░███ f
g  ·  ·  ·  · <Y>████████████*@*███/^\ ·  ·  ·  ·  ·  ·  ·  · ██████░░░███ g
h  ·  ·  ·  · <Z>████████████ · ██████ ·  ·  ·  ·  ·  ·  ·  · ██████░░░███ h
i  ·  ·  ·  ·  ·  · █████████ · ██████ ·  · ███░░░██████ ·  ·  · ███░░░███ i
j  ·  ·  ·  ·  ·  ·  ·  ·  ·  ·  ·  ·  · ███░░░░░░██████/^\ ·  ·  ·  ·  ·  j
k  ·  ·  ·  ·  ·  ·  ·  ·  ·  ·  ·  ·  ·  · ░░░█████████ ·  ·  ·  ·  ·  ·  k
l  ·  ·  ·  ·  ·  ·  ·  ·  ·  ·  ·  ·  ·  ·  ·  ·  ·  ·  ·  ·  ·  ·  ·  ·  l
m  ·  ·  ·  ·  ·  ·  ·  ·  ·  ·  ·  ·  ·  ·  ·  ·  ·  ·  ·  ·  ·  ·  ·  ·  m
@ g10 31 squares from the shore
X f5  ●●●●○○ breath 4
Y g5  ●●●●○○ breath 4
Z h5  ●●●●○○ breath 4
SPLASH! The seal is in the water, and the orcas have won.
Game over. (undo | moves | save NAME | quit)

   1  2  3  4  5  6  7  8  9 10 11 12 13 14 15 16 17 18 19 20 21 22 23 24
a  ·  ·  ·  ·  ·  ·  ·  · ███ ·  ·  ·  ·  ·  ·  ·  ·  ·  ·  ·  ·  ·  ·  ·  a
b  ·  ·  ·  ·  ·  ·  · █████████ ·  ·  ·  ·  ·  ·  ·  ·  ·  ·  ·  ·  ·  ·  b
c  ·  ·  ·  ·  ·  ·  ·  · ███ ·  ·  ·  ·  · ███░░░██████ ·  ·  ·  ·  ·  ·  c
d  ·  ·  ·  ·  ·  ·  ·  ·  ·  ·  ·  ·  · ██████░░░█████████ ·  · ██████░░░ d
e  ·  ·  ·  ·  ·  · ██████ · █████████ · ███/^\░░░█████████ · ██████░░░░░░ e
f  ·  ·  ·  · <X>█████████ ·  · ██████ ·  · ███░░░███/^\ ·  · ███/^\░░░███ f
g  ·  ·  ·  · <Y>████████████*@*███/^\ ·  ·  ·  ·  ·  ·  ·  · ██████░░░███ g
h  ·  ·  ·  · <Z>████████████ · ██████ ·  ·  ·  ·  ·  ·  ·  · ██████░░░███ h
i  ·  ·  ·  ·  ·  · █████████ · ██████ ·  · ███░░░██████ ·  ·  · ███░░░███ i
j  ·  ·  ·  ·  ·  ·  ·  ·  ·  ·  ·  ·  · ███░░░░░░██████/^\ ·  ·  ·  ·  ·  j
k  ·  ·  ·  ·  ·  ·  ·  ·  ·  ·  ·  ·  ·  · ░░░█████████ ·  ·  ·  ·  ·  ·  k
l  ·  ·  ·  ·  ·  ·  ·  ·  ·  ·  ·  ·  ·  ·  ·  ·  ·  ·  ·  ·  ·  ·  ·  ·  l
m  ·  ·  ·  ·  ·  ·  ·  ·  ·  ·  ·  ·  ·  ·  ·  ·  ·  ·  ·  ·  ·  ·  ·  ·  m
@ g10 31 squares from the shore
X f5  ●●●●○○ breath 4
Y g5  ●●●●○○ breath 4
Z h5  ●●●●○○ breath 4
SPLASH! The seal is in the water, and the orcas have won.
Game over. (undo | moves | save NAME | quit)
