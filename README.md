# Waves Against the Floe

A turn-based skirmish for the terminal. Three orcas line up to make waves, and a seal crosses the
breaking ice toward the shore. Play either side against the computer, or against a friend.

    stet build                        # writes tmp/main
    tmp/main                          # you are the seal
    tmp/main --play orcas --seed 7    # you steer the orcas, on a sea that you can play again
    tmp/main --play both              # two people at one keyboard
    tmp/main --play neither           # the computer plays a whole game
    tmp/main --breath 3               # handicap the orcas, with any --play
    tmp/main --load night.floe        # resume a saved game, on the side that you were playing

It reads and prints whole lines of UTF-8. Type `help` for the rules, which are in
[src/help.txt](src/help.txt). `try MOVE` shows what a move would do, `hint` gives the computer's
choice, and `auto` plays it. The map follows the seal, and `map x`, `map y` or `map z` shows it once
around that orca.

`undo` takes back your latest turn, even after the ending, and `redo` reverses that. `moves` prints
the record, which is the seed and then a line for each turn. `save night` writes it to night.floe in
the current folder. You can edit that file, and write its turns in any way that the prompt accepts.
A save keeps your side in a second line, `play orcas` or `play both`, and one without that line
gives you the seal. A `--play` that's given with `--load` wins, and is what the next save keeps.

`--breath N`, from 2 to 6, sets the orcas' full breath for the whole chase: they start with N, and
breathe back up to N. Without it, that's 6. A seed's sea is the same, and runs cost the same, so
with 2 or 3 there are no long runs. The record keeps a handicap in its first line, as in
`seed 7 breath 4`, so `--load` takes neither `--breath` nor `--seed`.

Without `--seed` or `--load`, the program picks the seed. Whatever `--play` is, it passes over any
seed on which the computer's opening, at this chase's full breath, leaves the seal no move that's
safe from one wave. A drift counts as a move. Only the computer's opening counts, so a person who
steers the orcas may still find one that leaves no way out. A seed that's given or loaded keeps its
sea, however hopeless.

With `--play both --seed 7`, type `xyz swim f3 g3 h3` for the orcas, `stay` for the seal, and then
`xyz run e 2`:

```text
Round 2. Orcas? (xyz swim e3 f3 g3 | xy run e 3, z breathe | hint | help)
X runs 2 east, Y runs 2 east and Z runs 2 east.
X, Y and Z send a wave of height 3 east. It washes the seal 2 squares along and cracks 1 weak line.

   1  2  3  4  5  6  7  8  9 10 11 12 13 14 15 16 17 18 19 20 21 22 23 24
a  ·  ·  ·  ·  ·  ·  ·  · ███ ·  ·  ·  ·  ·  ·  ·  ·  ·  ·  ·  ·  ·  ·  ·  a
b  ·  ·  ·  ·  ·  ·  · █████████ ·  ·  ·  ·  ·  ·  ·  ·  ·  ·  ·  ·  ·  ·  b
c  ·  ·  ·  ·  ·  ·  ·  · ███ ·  ·  ·  ·  · ███░░░██████ ·  ·  ·  ·  ·  ·  c
d  ·  ·  ·  ·  ·  ·  ·  ·  ·  ·  ·  ·  · ██████░░░█████████ ·  · ██████░░░ d
e  ·  ·  ·  ·  ·  · ██████ · █████████ · ███/^\░░░█████████ · ██████░░░░░░ e
f  ·  ·  ·  · <X>█████████ ·  · ██████ ·  · ███░░░███/^\ ·  · ███/^\░░░███ f
g  ·  ·  ·  · <Y>████████████*@*███/^\ ·  ·  ·  ·  ·  ·  ·  · ██████░░░███ g
h  ·  ·  ·  · <Z>████████████ · ██████ ·  ·  ·  ·  ·  ·  ·  · ██████░░░███ h
i  ·  ·  ·  ·  ·  · █████████ · ██████ ·  · ███░░░██████ ·  ·  · ███░░░███ i
j  ·  ·  ·  ·  ·  ·  ·  ·  ·  ·  ·  ·  · ███░░░░░░██████/^\ ·  ·  ·  ·  ·  j
k  ·  ·  ·  ·  ·  ·  ·  ·  ·  ·  ·  ·  ·  · ░░░█████████ ·  ·  ·  ·  ·  ·  k
l  ·  ·  ·  ·  ·  ·  ·  ·  ·  ·  ·  ·  ·  ·  ·  ·  ·  ·  ·  ·  ·  ·  ·  ·  l
m  ·  ·  ·  ·  ·  ·  ·  ·  ·  ·  ·  ·  ·  ·  ·  ·  ·  ·  ·  ·  ·  ·  ·  ·  m
@ g10 31 squares from the shore
X f5  ●●●●○○ breath 4
Y g5  ●●●●○○ breath 4
Z h5  ●●●●○○ breath 4
SPLASH! The seal is in the water, and the orcas have won.
Game over. (undo | moves | save NAME | quit)
```

## What's proved
**Orders and breath**
- The orcas' orders are accepted just when the rules allow them, and so is a step or a leap of the
  seal's. No two orcas ever share a square.
- No run is accepted that's longer than the orca's breath. It costs its length, and the orca goes
  exactly that far, over both turns of a long run, unless the run is broken off.
- The orcas start with their chase's full breath, and none ever has more. No turn, undo or redo
  changes what a full breath is, and a seed lays out the same ice whatever it is.
- An orca that stops to breathe goes back up to a full breath, or gets none if it's under the ice.
- An orca with no order gives up its long run only if finishing it would make the turn illegal, and
  `wait` is always a legal turn for the orcas.
- A line that's refused leaves the game as it was, and so do `try`, `hint`, `map`, `help` and
  `moves`. None of them forgets what could be redone.

**Waves**
- A turn's waves are made of the runs that its orders finish. Runs share a wave only if they end
  side by side, facing the same way, and such runs always do. Each run is in exactly one wave, and
  each wave strikes unless the chase has ended. None strikes after that.
- A wave's height is 1 for each short run in it, and 2 for each long one.
- Whether a wave sinks the seal follows the rules in `help` on reach, shelter, sliding and cracks.
  The orcas' turn ends with the seal and the ice as its last wave left them.

**Ice**
- A wave cracks just the weak lines that it reaches with a height of 2 or more, from end to end, and
  the sea loses as many squares as those lines had.
- No wave, and no turn of the orcas', makes any ice or loses any but weak ice. A ridge may become
  flat. This counts the squares of each kind, and doesn't say where they end up.
- Each one-square push leaves every piece of ice as it was, lands no two on one square, and neither
  splits a floe nor joins two.
- A drift takes the seal one square east, and never ashore.
- A push or a drift is jammed only if some ice, anywhere in the sea, touches the edge that it's
  heading for. That this ice is really in the floe's way is only tested.
- Before the thaw, the seal's own move loses no ice, and never puts it in the water. The thaw leaves
  no ice behind its line, and no chase lasts past round 50.

**The warning and the computer**
- "One wave" here means the only wave of its turn. Two waves in one turn can sink the seal with no
  warning, and the computer may overlook them on either side.
- The squares that are worked out for "Beware!" are just those where the seal could stay, step or
  leap, and then be sunk by one wave. That goes by the ice that the thaw leaves. The warning doesn't
  cover a square that's about to melt.
- A drift is worked out as a danger just when the seal can make it, is still on ice after the thaw,
  and could then be sunk by one wave. This goes by the drift as the game foresees it. That it
  foresees it rightly is only tested.
- The computer plans only legal turns, so never a run that's longer than an orca's breath.
- If one wave can sink the seal, the orders that the computer plans do sink it.
- If the seal has a move that's safe from one wave and the thaw, the computer plans such a move.
  This is proved of the moves as the computer foresees them. That it foresees each one rightly, and
  doesn't overlook a drift, is only tested.
- When the program picks the seed, the seal has such a move after the opening that the computer
  plans. It checks each seed that it draws, and draws again only after one that leaves none. This
  too goes by the moves as the computer foresees them.

**Taking back, saving and resuming**
- After any undo, redo or load, the record's turns are all legal, and none follows the ending. The
  game is exactly what you'd get by playing them from the record's seed and full breath. Writing the
  record as lines, and reading them back, is only tested.
- An undo takes back just the latest turn of a side that a person plays, and any turns after it. It's
  refused only if there's no such turn. A redo straight after it restores everything. Playing a turn
  leaves nothing to redo. Which sides a person plays is only tested.
- A save tries to write one file if its name is allowed, and none if it isn't. The compiler checks
  that it can't change the game.

The proofs check the game against rules that are written out separately, mostly in src/*_rules.stet.
Those rules borrow a few things from the game, so the proofs could miss a slip in them: the size of
the sea, whether a square is ice, water or shore, which square is next in a direction, and how the
chase has ended. The proofs about the record also use the game's own code to lay out the sea and to
play each turn.

## What's checked as it runs
The proofs cover the calls that return. That the program never crashes or hangs isn't proved. Its
arithmetic and lookups are checked as it runs, and so are whose turn it is, and that each orca stays
at sea with a breath from 0 to 6. The limits in package.stet let it read any file, but save only to
a name in the current folder that ends in .floe.

## What's only tested
- Which ridges a wave flattens, which floes it pushes and how far, where a seal that survives ends
  up, and just when ice is jammed. So are the order of separate waves, and that each finds the ice
  and the seal as the one before left them. Single waves and whole fights, drawn at random, are
  compared with a plain model that shares no logic with the game: src/plain_waves.tests and
  src/plain_turns.tests.
- That the warning prints what was worked out, and that the computer's plan is the one played or
  hinted. The warning and both plans are also compared with a search of the orcas' turns, which is
  played on the plain model.
- That the seal always has a way to the shore, if the orcas leave it alone.
- That the computer's moves are sensible. Against itself, it gets the seal ashore in about one game
  of three. On seeds 1 to 150, that was 34%, and 43%, 46%, 57% and 59% with a breath of 5, 4, 3 and 2.
- Which values `--breath` accepts, and that the chase gets the full breath that it or a save gives.
- The seeded seas, the maps, which long runs are shown as blocked, the prompt's examples, the reading
  of lines and the telling of each turn.
- That every save, old or new, loads as the same chase, and that a new one keeps its side.
- Which files are refused, and what works after the ending.
- That a save goes to the right file, follows no link, and leaves the old save or the new one after
  a kill, a power cut or a disk fault.
- That a seed that's given or loaded is kept, even if it's hopeless.
- That a seed replays a game. The compiler does check that laying out a sea and answering any line
  but `save` use no clock, outside chance or other input.
