Three orcas, X, Y and Z, try to wash a seal, @, into the sea before it reaches
the shore in the east. North is up. A square is a row and a column, such as g9.

  ███ ice    ░░░ weak line    /^\ ridge     ·  water    %%% shore

THE SEAL makes one move in a turn.
  e, ee, ne, g9   Go one or two steps. It can leap one square of water, but has
                  to stop on a ridge.
  drift           The current carries its floe one square east.
  stay            Lie still.

THE ORCAS take all their orders on one line, such as: xy run e 3, z swim f4
  xy swim f4 g4   Go up to 5 steps, under ice if need be, to open water.
  xyz run e 3     Run straight through open water, and raise a wave. Each square
                  costs 1 of 6 breaths. A run of 2 or 3 finishes at once, and
                  adds 1 to the wave's height. A long run of 4 to 6 finishes
                  next turn, and adds 2.
  z breathe       Get all its breath back, unless it's under the ice.
  wait            Give no orders. An orca with no order finishes its long run
                  if it can, and otherwise breathes.
A line that puts another orca on the last square of a long run is accepted, and
breaks that run off.

TO CHOOSE A SIDE, start the game with --play seal, orcas, both or neither. The
computer takes the rest. Without --play, you get a save's side, or the seal.

AS A HANDICAP, start the game with --breath N, where N is from 2 to 6. A full
breath is then N, in place of 6, for the whole chase, and a save keeps it. Runs
cost the same, so with 2 or 3 there are no long runs.

WAVES combine when orcas finish in the same turn, side by side, facing the same
way. A wave rolls 4 squares on, in their lanes and one more on each side.
  - A ridge takes 2 off its height, for the ridge's square and those behind it.
  - It washes the seal along by its height less 1. A ridge stops the slide.
  - At height 2 it cracks a weak line from end to end, even under the seal.
  - At height 3 it flattens a ridge.
  - It pushes a floe as far as its height, less 1 for every 6 squares of floe.
From round 31, a thaw melts two columns a round from the west.

THE WARNING "Beware!" comes before the seal's move. It names each square in
reach where one wave could sink the seal next turn, and a drift if one could
after that. It doesn't cover two waves in one turn, or ice that's about to melt.

AT ANY TURN
  try MOVE        See what a move would do, without making it.
  hint, auto      See the computer's choice, or have it played for you.
  undo            Take back your latest turn, and the computer's reply.
  redo            Reverse an undo, unless a turn has been played since.
  moves           See the record: the seed, any handicap, each turn that stands.
  save NAME       Write the record to NAME.floe, replacing any older one. A name
                  is 1 to 40 letters, digits or hyphens. To resume it, start the
                  game with --load NAME.floe. It keeps your side, unless you
                  give --play too.
  map             See the sea around the seal.
  map x           See it around that orca, just this once. Also map y, map z.
  help, quit
After the ending, all but try, hint and auto still work, so it can be undone.
