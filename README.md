# Waves Against the Floe

This is a turn-based game for the terminal. A seal has to cross the breaking ice to the shore in the
east, while three orcas line up to make waves that will wash it into the sea. You can play either
side against the computer, or play against a friend.

## A first game
Build the program, and start as the seal against the computer:

    stet build
    tmp/main --seed 7

The orcas move first, and then it's your turn:

```text
Waves Against the Floe, seed 7.
Orcas X, Y and Z hunt the seal, @, as it flees east. Type help for the rules.
X swims to f3, Y swims to g3 and Z swims to h3.

   1  2  3  4  5  6  7  8  9 10 11 12 13 14 15 16 17 18 19 20 21 22 23 24
a  ·  ·  ·  ·  ·  ·  ·  · ███ ·  ·  ·  ·  ·  ·  ·  ·  ·  ·  ·  ·  ·  ·  ·  a
b  ·  ·  ·  ·  ·  ·  · █████████ ·  ·  ·  ·  ·  ·  ·  ·  ·  ·  ·  ·  ·  ·  b
c  ·  ·  ·  ·  ·  ·  ·  · ███ ·  ·  ·  ·  · ███░░░██████ ·  ·  ·  ·  ·  ·  c
d  ·  ·  ·  ·  ·  ·  ·  ·  ·  ·  ·  ·  · ██████░░░█████████ ·  · ██████░░░ d
e  ·  ·  ·  ·  ·  · ██████░░░█████████ · ███/^\░░░█████████ · ██████░░░░░░ e
f  ·  · <X> ·  · █████████░░░░░░██████ ·  · ███░░░███/^\ ·  · ███/^\░░░███ f
g  ·  · <Y> ·  · ███████@████░░░███/^\ ·  ·  ·  ·  ·  ·  ·  · ██████░░░███ g
h  ·  · <Z> ·  · ████████████░░░██████ ·  ·  ·  ·  ·  ·  ·  · ██████░░░███ h
i  ·  ·  ·  ·  ·  · █████████░░░██████ ·  · ███░░░██████ ·  ·  · ███░░░███ i
j  ·  ·  ·  ·  ·  ·  ·  ·  ·  ·  ·  ·  · ███░░░░░░██████/^\ ·  ·  ·  ·  ·  j
k  ·  ·  ·  ·  ·  ·  ·  ·  ·  ·  ·  ·  ·  · ░░░█████████ ·  ·  ·  ·  ·  ·  k
l  ·  ·  ·  ·  ·  ·  ·  ·  ·  ·  ·  ·  ·  ·  ·  ·  ·  ·  ·  ·  ·  ·  ·  ·  l
m  ·  ·  ·  ·  ·  ·  ·  ·  ·  ·  ·  ·  ·  ·  ·  ·  ·  ·  ·  ·  ·  ·  ·  ·  m
@ g8  33 squares from the shore
X f3  ●●●●●● breath 6
Y g3  ●●●●●● breath 6
Z h3  ●●●●●● breath 6
Beware! The next wave could sink the seal at f7, e8, f8, g8, h8, i8, f9, g9, h9 and g10, or after a drift.
Round 1. Seal? (e | ee | ne | g9 | stay | drift | hint | help)
```

You are the `@`, at row g and column 8, and the orcas are X, Y and Z. `███` is ice, `░░░` is a weak
line that a wave can crack, `/^\` is a ridge that gives shelter, and `·` is water.

The seal can go one or two steps, as in `e` or `ne`, or it can `stay`, or `drift` east on its floe.
"Beware!" names the moves that one wave could punish, and your own square is among them. Type `stay`
to see why:

```text
The seal lies still.
X runs 2 east, Y runs 2 east and Z runs 2 east.
X, Y and Z send a wave of height 3 east. It washes the seal 2 squares along and cracks 1 weak line.
```

That's a splash, and you've lost. Type `undo` to take it back, and then `w` to step west to g7,
which the warning left out. This time the orcas only rest:

```text
The seal shifts to g7.
X breathes, Y breathes and Z breathes.
```

Keep heading east when it's safe. From round 31, a thaw melts the ice from the west.

## How to play
Type one line at a time. `help` prints the full rules, which are also in
[src/help.txt](src/help.txt). Your terminal has to show UTF-8.

The orcas take all their orders on one line. `xyz swim f3 g3 h3` lines them up, `xyz run e 2` sends
them two squares east to raise a wave, and `z breathe` gets back the breath that Z's runs have cost.
Orcas that finish their runs side by side, facing the same way, raise one higher wave.

| Command | What it does |
|-|-|
| `try MOVE` | It shows what a move would do, without making it. |
| `hint`, `auto` | They show the computer's choice, or play it for you. |
| `undo`, `redo` | They take back your latest turn, even after the ending, or put it back. |
| `map`, `map x` | They show the sea around the seal, or around orca X. Y and Z work too. |
| `moves` | It prints the record, which is the seed and then a line for each turn. |
| `save night` | It writes the record and your side to night.floe, in the current folder. You can edit that file. |
| `quit` | It stops the game. |

| Option | What it does |
|-|-|
| `--play SIDE` | You play the `seal`, the `orcas`, `both` or `neither`, and the computer takes the rest. Without it, you're the seal. |
| `--seed N` | The same seed always lays out the same sea. |
| `--breath N` | It handicaps the orcas with a full breath of N, from 2 to 6. Without it, that's 6. Runs cost the same, so with 2 or 3 there are no long runs. |
| `--load night.floe` | It resumes a save on the side that you were playing, unless you give `--play`. A save has its own seed and breath, so you can't give those. |

With no seed and no save, the program picks a seed on which the seal has a safe answer to the
computer's opening. A person who steers the orcas may still find an opening that leaves no way out.

## Known limits
- Two waves in one turn get no warning, and the computer may overlook them on either side.
- The computer can leave an orca under the ice for many turns.
- A save that's cut short in copying can load as a different game.
- The computer's orcas may need the thaw to beat a seal that never moves.

## What's proved
`stet prove` shows that these hold in every game. "One wave" means the only wave of its turn.

- **Moves.** The orcas' orders, and the seal's steps and leaps, are accepted just when the rules
  allow them. No two orcas share a square. A refused line changes nothing, and nor do `try`, `hint`,
  `map`, `help` and `moves`.
- **Breath.** No run is longer than the orca's breath, and a run costs its length. Breathing in open
  water restores a full breath, and no orca ever has more.
- **Waves.** Runs share a wave just when they end in the same turn, side by side, facing the same
  way. A wave's height, the weak lines that it cracks and whether it sinks the seal follow the rules
  in `help`.
- **Ice.** No wave adds to the amount of ice, or takes away any but weak ice. A push never lands two
  pieces on one square, and never splits or joins floes.
- **The ending.** Before the thaw, the seal's own move never puts it in the water. No wave strikes
  after the ending, and no chase lasts past round 50.
- **The computer's orcas.** They plan only legal turns. If one wave can sink the seal, their plan
  sinks it.
- **Undo, redo and loading.** Afterward, the game is exactly what playing the record's turns from its
  seed and full breath would give. A redo straight after an undo restores everything.
- **Saving.** A save tries to write one file if its name is allowed, and none if it isn't. The
  compiler checks that it can't change the game, and that no other command touches a file.

The next three depend on looking ahead, by playing the seal's move on a copy of the game. That the
copy comes out right is only tested.

- **The warning.** It finds just those moves after which one wave could sink the seal. It leaves out
  a square that's about to melt.
- **The computer's seal.** If any move is safe from one wave and the thaw, it plans such a move.
- **A seed that the program picks.** The seal has such a move after the computer's opening, since
  the program checks each seed that it draws.

The proofs compare the game with rules that are written out separately, mostly in src/*_rules.stet.
They could miss a slip in the few things that both share: the size of the sea, what's on a square,
which square is next to which, and how the chase has ended. The proofs about the record also use the
game's own code to lay out the sea and play each turn.

That the program never crashes or hangs isn't proved. Its arithmetic and lookups are checked as it
runs. It may read any file, but can save only to a name in the current folder that ends in .floe.

## What's only tested
`stet test --scripts` tries these on examples and on games that are drawn at random. Waves and whole
fights are compared with a plain model, in src/plain_*.tests, that shares no logic with the game.

- Waves flatten the right ridges, push the right floes the right distance, and leave a surviving
  seal in the right place. Separate waves strike in order, and ice jams just when it should.
- The warning prints what was found, and the computer's plan is the one that's played or hinted.
- The seal always has a way to the shore, if the orcas leave it alone.
- The computer plays sensibly. Against itself, it gets the seal ashore in about one game of three,
  and more often with a handicap.
- Options and lines are read rightly, and the maps, the prompts and the telling of each turn are
  right. So are which turns `undo` counts as yours, and what works after the ending.
- A seed replays its game, and one that's given or loaded is kept, however hopeless.
- Every save, old or new, loads as the same chase, a new one keeps its side, and a bad file is
  refused.
- A save goes to the right file and follows no link. After a kill, a power cut or a disk fault, that
  file holds the old save or the new one.
