Waves Against the Floe, seed 1.
Orcas X, Y and Z hunt the seal, @, as it flees east. Type help for the rules.
Resumed after 37 turns.

  19 20 21 22 23 24 25 26 27 28 29 30 31 32 33 34 35 36 37 38 39 40
a  ·  ·  ·  ·  ·  ·  ·  ·  ·  ·  ·  ·  ·  ·  ·  ·  ·  ·  ·  ·  ·  · %%%%%% a
b  ·  ·  ·  ·  ·  ·  ·  ·  ·  ·  ·  ·  ·  ·  ·  ·  ·  ·  ·  ·  ·  · %%%%%% b
c  ·  ·  ·  ·  ·  ·  ·  ·  ·  ·  ·  ·  ·  ·  ·  · ███░░░███ ·  ·  · %%%%%% c
d  ·  · ███░░░███ ·  ·  ·  ·  ·  ·  ·  ·  ·  · ██████░░░██████ ·  · %%%%%% d
e  · ██████░░░██████ ·  · ██████░░░██████ ·  ·  · /^\░░░██████ ·  · %%%%%% e
f  · ██████░░░██████ · ██████/^\░░░█████████ ·  ·  ·  ·  ·  ·  ·  · %%%%%% f
g  · ███░░░░░░/^\███ · █████████░░░/^\██████ ·  · ██████░░░███ ·  · %%%%%% g
h  · ███░░░/^\███ ·  ·  · ███/^\░░░█████████ ·  · /^\███░░░░░░█@█ · %%%%%% h
i  ·  ·  ·  ·  ·  ·  ·  ·  ·  ·  ·  ·  ·  ·  ·  · ░░░░░░/^\░░░███ · %%%%%% i
j  ·  ·  ·  ·  ·  ·  ·  ·  ·  ·  ·  ·  ·  ·  ·  · ███░░░░░░░░░░░░ · %%%%%% j
k  · ██████░░░/^\ ·  ·  ·  ·  ·  ·  ·  ·  ·  ·  · ███/^\███░░░███ · %%%%%% k
l  · ██████░░░░░░███ ·  ·  ·  ·  ·  ·  ·  ·  ·  · ███/^\███░░░ ·  · %%%%%% l
m  ·  · ███/^\░░░ ·  ·  ·  ·  ·  ·  ·  ·  ·  ·  ·  ·  ·  ·  ·  ·  · %%%%%% m
@ h39 2 squares from the shore
X d1  ●●●●●● breath 6
Y g1  ●●●●●● breath 6
Z j1  ●●●●●● breath 6
Round 19. Seal? (e | ee | ne | g9 | stay | drift | hint | help)
The seal drifts east with its floe.

  19 20 21 22 23 24 25 26 27 28 29 30 31 32 33 34 35 36 37 38 39 40
a  ·  ·  ·  ·  ·  ·  ·  ·  ·  ·  ·  ·  ·  ·  ·  ·  ·  ·  ·  ·  ·  · %%%%%% a
b  ·  ·  ·  ·  ·  ·  ·  ·  ·  ·  ·  ·  ·  ·  ·  ·  ·  ·  ·  ·  ·  · %%%%%% b
c  ·  ·  ·  ·  ·  ·  ·  ·  ·  ·  ·  ·  ·  ·  ·  · ███░░░███ ·  ·  · %%%%%% c
d  ·  · ███░░░███ ·  ·  ·  ·  ·  ·  ·  ·  ·  · ██████░░░██████ ·  · %%%%%% d
e  · ██████░░░██████ ·  · ██████░░░██████ ·  ·  · /^\░░░██████ ·  · %%%%%% e
f  · ██████░░░██████ · ██████/^\░░░█████████ ·  ·  ·  ·  ·  ·  ·  · %%%%%% f
g  · ███░░░░░░/^\███ · █████████░░░/^\██████ ·  ·  · ██████░░░███ · %%%%%% g
h  · ███░░░/^\███ ·  ·  · ███/^\░░░█████████ ·  ·  · /^\███░░░░░░█@█%%%%%% h
i  ·  ·  ·  ·  ·  ·  ·  ·  ·  ·  ·  ·  ·  ·  ·  ·  · ░░░░░░/^\░░░███%%%%%% i
j  ·  ·  ·  ·  ·  ·  ·  ·  ·  ·  ·  ·  ·  ·  ·  ·  · ███░░░░░░░░░░░░%%%%%% j
k  · ██████░░░/^\ ·  ·  ·  ·  ·  ·  ·  ·  ·  ·  ·  · ███/^\███░░░███%%%%%% k
l  · ██████░░░░░░███ ·  ·  ·  ·  ·  ·  ·  ·  ·  ·  · ███/^\███░░░ · %%%%%% l
m  ·  · ███/^\░░░ ·  ·  ·  ·  ·  ·  ·  ·  ·  ·  ·  ·  ·  ·  ·  ·  · %%%%%% m
@ h40 1 square from the shore
X d1  ●●●●●● breath 6
Y g1  ●●●●●● breath 6
Z j1  ●●●●●● breath 6
Round 20. Orcas? (xyz swim e3 f3 g3 | xy run e 3, z breathe | hint | help)
X breathes, Y breathes and Z breathes.

  19 20 21 22 23 24 25 26 27 28 29 30 31 32 33 34 35 36 37 38 39 40
a  ·  ·  ·  ·  ·  ·  ·  ·  ·  ·  ·  ·  ·  ·  ·  ·  ·  ·  ·  ·  ·  · %%%%%% a
b  ·  ·  ·  ·  ·  ·  ·  ·  ·  ·  ·  ·  ·  ·  ·  ·  ·  ·  ·  ·  ·  · %%%%%% b
c  ·  ·  ·  ·  ·  ·  ·  ·  ·  ·  ·  ·  ·  ·  ·  · ███░░░███ ·  ·  · %%%%%% c
d  ·  · ███░░░███ ·  ·  ·  ·  ·  ·  ·  ·  ·  · ██████░░░██████ ·  · %%%%%% d
e  · ██████░░░██████ ·  · ██████░░░██████ ·  ·  · /^\░░░██████ ·  · %%%%%% e
f  · ██████░░░██████ · ██████/^\░░░█████████ ·  ·  ·  ·  ·  ·  ·  · %%%%%% f
g  · ███░░░░░░/^\███ · █████████░░░/^\██████ ·  ·  · ██████░░░███ · %%%%%% g
h  · ███░░░/^\███ ·  ·  · ███/^\░░░█████████ ·  ·  · /^\███░░░░░░█@█%%%%%% h
i  ·  ·  ·  ·  ·  ·  ·  ·  ·  ·  ·  ·  ·  ·  ·  ·  · ░░░░░░/^\░░░███%%%%%% i
j  ·  ·  ·  ·  ·  ·  ·  ·  ·  ·  ·  ·  ·  ·  ·  ·  · ███░░░░░░░░░░░░%%%%%% j
k  · ██████░░░/^\ ·  ·  ·  ·  ·  ·  ·  ·  ·  ·  ·  · ███/^\███░░░███%%%%%% k
l  · ██████░░░░░░███ ·  ·  ·  ·  ·  ·  ·  ·  ·  ·  · ███/^\███░░░ · %%%%%% l
m  ·  · ███/^\░░░ ·  ·  ·  ·  ·  ·  ·  ·  ·  ·  ·  ·  ·  ·  ·  ·  · %%%%%% m
@ h40 1 square from the shore
X d1  ●●●●●● breath 6
Y g1  ●●●●●● breath 6
Z j1  ●●●●●● breath 6
Round 20. Seal? (e | ee | ne | g9 | stay | drift | hint | help)
No. The floe can't drift, as the ice is jammed against the shore.
The seal lunges for the beach.

  19 20 21 22 23 24 25 26 27 28 29 30 31 32 33 34 35 36 37 38 39 40
a  ·  ·  ·  ·  ·  ·  ·  ·  ·  ·  ·  ·  ·  ·  ·  ·  ·  ·  ·  ·  ·  · %%%%%% a
b  ·  ·  ·  ·  ·  ·  ·  ·  ·  ·  ·  ·  ·  ·  ·  ·  ·  ·  ·  ·  ·  · %%%%%% b
c  ·  ·  ·  ·  ·  ·  ·  ·  ·  ·  ·  ·  ·  ·  ·  · ███░░░███ ·  ·  · %%%%%% c
d  ·  · ███░░░███ ·  ·  ·  ·  ·  ·  ·  ·  ·  · ██████░░░██████ ·  · %%%%%% d
e  · ██████░░░██████ ·  · ██████░░░██████ ·  ·  · /^\░░░██████ ·  · %%%%%% e
f  · ██████░░░██████ · ██████/^\░░░█████████ ·  ·  ·  ·  ·  ·  ·  · %%%%%% f
g  · ███░░░░░░/^\███ · █████████░░░/^\██████ ·  ·  · ██████░░░███ · %%%%%% g
h  · ███░░░/^\███ ·  ·  · ███/^\░░░█████████ ·  ·  · /^\███░░░░░░███%@%%%% h
i  ·  ·  ·  ·  ·  ·  ·  ·  ·  ·  ·  ·  ·  ·  ·  ·  · ░░░░░░/^\░░░███%%%%%% i
j  ·  ·  ·  ·  ·  ·  ·  ·  ·  ·  ·  ·  ·  ·  ·  ·  · ███░░░░░░░░░░░░%%%%%% j
k  · ██████░░░/^\ ·  ·  ·  ·  ·  ·  ·  ·  ·  ·  ·  · ███/^\███░░░███%%%%%% k
l  · ██████░░░░░░███ ·  ·  ·  ·  ·  ·  ·  ·  ·  ·  · ███/^\███░░░ · %%%%%% l
m  ·  · ███/^\░░░ ·  ·  ·  ·  ·  ·  ·  ·  ·  ·  ·  ·  ·  ·  ·  ·  · %%%%%% m
@ ashore
X d1  ●●●●●● breath 6
Y g1  ●●●●●● breath 6
Z j1  ●●●●●● breath 6
That would put the seal ashore. Nothing has moved yet.
Round 20. Seal? (e | ee | ne | g9 | stay | drift | hint | help)
The seal lunges for the beach.

  19 20 21 22 23 24 25 26 27 28 29 30 31 32 33 34 35 36 37 38 39 40
a  ·  ·  ·  ·  ·  ·  ·  ·  ·  ·  ·  ·  ·  ·  ·  ·  ·  ·  ·  ·  ·  · %%%%%% a
b  ·  ·  ·  ·  ·  ·  ·  ·  ·  ·  ·  ·  ·  ·  ·  ·  ·  ·  ·  ·  ·  · %%%%%% b
c  ·  ·  ·  ·  ·  ·  ·  ·  ·  ·  ·  ·  ·  ·  ·  · ███░░░███ ·  ·  · %%%%%% c
d  ·  · ███░░░███ ·  ·  ·  ·  ·  ·  ·  ·  ·  · ██████░░░██████ ·  · %%%%%% d
e  · ██████░░░██████ ·  · ██████░░░██████ ·  ·  · /^\░░░██████ ·  · %%%%%% e
f  · ██████░░░██████ · ██████/^\░░░█████████ ·  ·  ·  ·  ·  ·  ·  · %%%%%% f
g  · ███░░░░░░/^\███ · █████████░░░/^\██████ ·  ·  · ██████░░░███ · %%%%%% g
h  · ███░░░/^\███ ·  ·  · ███/^\░░░█████████ ·  ·  · /^\███░░░░░░███%@%%%% h
i  ·  ·  ·  ·  ·  ·  ·  ·  ·  ·  ·  ·  ·  ·  ·  ·  · ░░░░░░/^\░░░███%%%%%% i
j  ·  ·  ·  ·  ·  ·  ·  ·  ·  ·  ·  ·  ·  ·  ·  ·  · ███░░░░░░░░░░░░%%%%%% j
k  · ██████░░░/^\ ·  ·  ·  ·  ·  ·  ·  ·  ·  ·  ·  · ███/^\███░░░███%%%%%% k
l  · ██████░░░░░░███ ·  ·  ·  ·  ·  ·  ·  ·  ·  ·  · ███/^\███░░░ · %%%%%% l
m  ·  · ███/^\░░░ ·  ·  ·  ·  ·  ·  ·  ·  ·  ·  ·  ·  ·  ·  ·  ·  · %%%%%% m
@ ashore
X d1  ●●●●●● breath 6
Y g1  ●●●●●● breath 6
Z j1  ●●●●●● breath 6
SHORE! The seal hauls out on the beach, and the orcas go hungry.
Game over. (undo | moves | save NAME | quit)
No. The chase is over.

   1  2  3  4  5  6  7  8  9 10 11 12 13 14 15 16 17 18 19 20 21 22 23 24
a  ·  ·  ·  ·  ·  ·  ·  ·  ·  ·  ·  ·  ·  ·  ·  ·  ·  ·  ·  ·  ·  ·  ·  ·  a
b  ·  ·  ·  ·  ·  ·  ·  ·  ·  ·  ·  ·  ·  ·  ·  ·  ·  ·  ·  ·  ·  ·  ·  ·  b
c  ·  ·  ·  ·  ·  ·  ·  ·  ·  ·  ·  ·  ·  ·  ·  ·  ·  ·  ·  ·  ·  ·  ·  ·  c
d <X> ·  ·  ·  ·  ·  ·  ·  ·  ·  ·  ·  · ██████░░░██████ ·  · ███░░░███ ·  d
e  ·  ·  ·  ·  ·  · ██████░░░██████ ·  · /^\███░░░███/^\ · ██████░░░██████ e
f  ·  ·  ·  ·  · █████████░░░░░░██████ · ██████░░░██████ · ██████░░░██████ f
g <Y> ·  ·  ·  · /^\█████████░░░██████ ·  · ███░░░███ ·  · ███░░░░░░/^\███ g
h  ·  ·  ·  ·  · █████████/^\░░░██████ ·  ·  ·  ·  ·  ·  · ███░░░/^\███ ·  h
i  ·  ·  ·  ·  ·  · █████████░░░███ ·  ·  ·  ·  ·  ·  ·  ·  ·  ·  ·  ·  ·  i
j <Z> ·  ·  ·  ·  ·  ·  ·  ·  ·  ·  ·  ·  ·  ·  ·  ·  ·  ·  ·  ·  ·  ·  ·  j
k  ·  ·  ·  ·  ·  ·  · ███░░░██████ ·  ·  ·  · ░░░██████ · ██████░░░/^\ ·  k
l  ·  ·  ·  ·  ·  · ██████░░░███/^\███ ·  · ███░░░███/^\ · ██████░░░░░░███ l
m  ·  ·  ·  ·  ·  ·  · ███░░░█████████ ·  ·  · ░░░███ ·  ·  · ███/^\░░░ ·  m
@ ashore
X d1  ●●●●●● breath 6
Y g1  ●●●●●● breath 6
Z j1  ●●●●●● breath 6
SHORE! The seal hauls out on the beach, and the orcas go hungry.
Game over. (undo | moves | save NAME | quit)
Saved to Won.floe.
Took back 1 turn.

  19 20 21 22 23 24 25 26 27 28 29 30 31 32 33 34 35 36 37 38 39 40
a  ·  ·  ·  ·  ·  ·  ·  ·  ·  ·  ·  ·  ·  ·  ·  ·  ·  ·  ·  ·  ·  · %%%%%% a
b  ·  ·  ·  ·  ·  ·  ·  ·  ·  ·  ·  ·  ·  ·  ·  ·  ·  ·  ·  ·  ·  · %%%%%% b
c  ·  ·  ·  ·  ·  ·  ·  ·  ·  ·  ·  ·  ·  ·  ·  · ███░░░███ ·  ·  · %%%%%% c
d  ·  · ███░░░███ ·  ·  ·  ·  ·  ·  ·  ·  ·  · ██████░░░██████ ·  · %%%%%% d
e  · ██████░░░██████ ·  · ██████░░░██████ ·  ·  · /^\░░░██████ ·  · %%%%%% e
f  · ██████░░░██████ · ██████/^\░░░█████████ ·  ·  ·  ·  ·  ·  ·  · %%%%%% f
g  · ███░░░░░░/^\███ · █████████░░░/^\██████ ·  ·  · ██████░░░███ · %%%%%% g
h  · ███░░░/^\███ ·  ·  · ███/^\░░░█████████ ·  ·  · /^\███░░░░░░█@█%%%%%% h
i  ·  ·  ·  ·  ·  ·  ·  ·  ·  ·  ·  ·  ·  ·  ·  ·  · ░░░░░░/^\░░░███%%%%%% i
j  ·  ·  ·  ·  ·  ·  ·  ·  ·  ·  ·  ·  ·  ·  ·  ·  · ███░░░░░░░░░░░░%%%%%% j
k  · ██████░░░/^\ ·  ·  ·  ·  ·  ·  ·  ·  ·  ·  ·  · ███/^\███░░░███%%%%%% k
l  · ██████░░░░░░███ ·  ·  ·  ·  ·  ·  ·  ·  ·  ·  · ███/^\███░░░ · %%%%%% l
m  ·  · ███/^\░░░ ·  ·  ·  ·  ·  ·  ·  ·  ·  ·  ·  ·  ·  ·  ·  ·  · %%%%%% m
@ h40 1 square from the shore
X d1  ●●●●●● breath 6
Y g1  ●●●●●● breath 6
Z j1  ●●●●●● breath 6
Round 20. Seal? (e | ee | ne | g9 | stay | drift | hint | help)
