# Waves Against the Floe

A turn-based skirmish for the terminal. Three orcas line up to make waves, and a seal crosses the
breaking ice toward the shore. Play either side against the computer, or against a friend.

    stet build                        # writes tmp/main
    tmp/main                          # you are the seal
    tmp/main --play orcas --seed 7    # you steer the orcas, on a sea that you can play again
    tmp/main --play both              # two people at one keyboard
    tmp/main --play neither           # the computer plays a whole game

It reads and prints whole lines of UTF-8. Type `help` for the rules, which are in
[src/help.txt](src/help.txt). `try MOVE` shows what a move would do, `hint` gives the computer's
choice, and `auto` plays it.

With `--play both --seed 7`, type `xyz swim f3 g3 h3` for the orcas, `stay` for the seal, and then
`xyz run e 2`:

```text
Round 2. Orcas? (xyz swim e3 f3 g3 | xy run e 3, z breathe | hint | help)
X runs 2 east, Y runs 2 east and Z runs 2 east.
X, Y and Z send a wave of height 3 east. It washes the seal 2 squares along and cracks 1 weak line.

   1  2  3  4  5  6  7  8  9 10 11 12 13 14 15 16 17 18 19 20 21 22 23 24
a  ·  ·  ·  ·  ·  ·  ·  · ███ ·  ·  ·  ·  ·  ·  ·  ·  ·  ·  ·  ·  ·  ·  ·  a
b  ·  ·  ·  ·  ·  ·  · █████████ ·  ·  ·  ·  ·  ·  ·  ·  ·  ·  ·  ·  ·  ·  b
c  ·  ·  ·  ·  ·  ·  ·  · ███ ·  ·  ·  ·  · ███░░░██████ ·  ·  ·  ·  ·  ·  c
d  ·  ·  ·  ·  ·  ·  ·  ·  ·  ·  ·  ·  · ██████░░░█████████ ·  · ██████░░░ d
e  ·  ·  ·  ·  ·  · ██████ · █████████ · ███/^\░░░█████████ · ██████░░░░░░ e
f  ·  ·  ·  · <X>█████████ ·  · ██████ ·  · ███░░░███/^\ ·  · ███/^\░░░███ f
g  ·  ·  ·  · <Y>████████████*@*███/^\ ·  ·  ·  ·  ·  ·  ·  · ██████░░░███ g
h  ·  ·  ·  · <Z>████████████ · ██████ ·  ·  ·  ·  ·  ·  ·  · ██████░░░███ h
i  ·  ·  ·  ·  ·  · █████████ · ██████ ·  · ███░░░██████ ·  ·  · ███░░░███ i
j  ·  ·  ·  ·  ·  ·  ·  ·  ·  ·  ·  ·  · ███░░░░░░██████/^\ ·  ·  ·  ·  ·  j
k  ·  ·  ·  ·  ·  ·  ·  ·  ·  ·  ·  ·  ·  · ░░░█████████ ·  ·  ·  ·  ·  ·  k
l  ·  ·  ·  ·  ·  ·  ·  ·  ·  ·  ·  ·  ·  ·  ·  ·  ·  ·  ·  ·  ·  ·  ·  ·  l
m  ·  ·  ·  ·  ·  ·  ·  ·  ·  ·  ·  ·  ·  ·  ·  ·  ·  ·  ·  ·  ·  ·  ·  ·  m
@ g10 31 squares from the shore
X f5  ●●●●○○ breath 4
Y g5  ●●●●○○ breath 4
Z h5  ●●●●○○ breath 4
SPLASH! The seal is in the water, and the orcas have won.
```

## What's proved
- A wave is made only of runs that ended side by side, facing the same way, and each run goes into
  exactly one wave. Only an orca that ends its run in a turn counts as finishing in it.
- A crack only turns weak ice into water, and no turn of either side leaves more ice than before.
- A push never lands two squares of ice on one, and neither makes, loses nor changes any ice.
- No run is accepted that's longer than the orca's breath, and it costs its length. The computer
  never plans such a run, because it keeps only plans that the rules accept.
- A move or a set of orders that's refused leaves the game as it was.
- Before the thaw, the seal's own move never puts it in the water. No chase lasts past round 50.

These cover the calls that return. That the program never crashes isn't proved: its arithmetic and
lookups are checked as it runs.

## What's only tested
- That orcas who do finish side by side get a single wave, and what a wave then does: its reach,
  the shelter of ridges, the seal's slide, which lines crack and how far floes go.
- That a pushed floe stays in one piece and apart from the others, and that the seal always has a
  way to the shore.
- That the computer's moves are legal in other ways, and sensible. Against itself, it gets the seal
  ashore in about one game of three.
- That "Beware!" names just the squares in reach where one wave could sink the seal, that the
  computer's orcas never pass up such a wave, and that its seal avoids one if it safely can. These
  are compared with a search of the orcas' legal turns, in close fights drawn at random. None of
  them covers two waves in one turn.
- The seeded seas, the map, the reading of lines, and that a seed replays a game.
