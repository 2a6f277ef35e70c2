# Notes

## Open questions about the spec
- With a full breath of 2, should the refusals of a line that can't be read suggest a run of 2 too? They say `as in: xy run e 3, z swim f4` and `as in: xyz run e 3`, and the help has the same examples. Here they stay, since the ticket names only the prompt and says that all else stays.

## Rules that must always hold
1. Waves combine when, and only when, orcas finish their runs together, side by side, in the same direction.
2. Cracking never creates ice, and breaks only weak lines. A cracked line becomes open water.
3. Fragments never overlap, and pushing them neither makes nor loses ice.
4. No orca runs farther than its breath allows or than it paid for, and the computer never plans such a run.
5. The seal is on ice for as long as the chase goes on, and the chase ends only at the shore or with a splash. The first splash ends the chase, and no turn follows an ending that stands.
6. An order that's refused changes nothing, and doesn't cost the turn.
7. The same seed, the same full breath and the same lines give the same game.
8. No standoff lasts: from round 31, a thaw melts the ice from the west.
9. "Beware!" names exactly those squares in the seal's reach where one wave could sink it on the orcas' next turn. Every legal line of orders that raises just one wave counts, whatever the other orcas do in that turn. It names a drift just when one wave could sink the seal after it. It goes by the ice that the thaw leaves, and never names a square that melts first, or a drift that's jammed or ends on one.
10. When one wave can sink the seal now, the computer's orcas sink it.
11. The computer's seal never ends its move where one wave could sink it, if it has a move that's safe from both that and the thaw.
12. After any undo, redo or load, the game is exactly what playing its record from its seed and full breath gives: ice, breath, long runs, round and warning.
13. Every save, old or new, loads as the same chase, and no file gets in a turn that the prompt would refuse.
14. Saving never changes the game, or any other file. A save that fails leaves no part-written NAME.floe.
15. No orca ever has more breath than its chase's full breath, which is from 2 to 6 and never changes. A seed lays out the same sea whatever that is.
16. A chase without `--breath` is the same as one with `--breath 6`, and on a given seed the computer's moves are what they were before there was such an option.
17. When the program picks the seed, the seal has an answer to the computer's opening, at that chase's full breath, that's safe from one wave. A drift counts. A seed that's given or loaded keeps its sea.

## Other rules that a player would notice
These are beyond the rules in src/help.txt, which the game prints.
- The sea is 40 columns by 13 rows. The orcas move first.
- A wave washes the seal first, then breaks weak lines and ridges, and then pushes floes. A seal that's washed onto the shore has won. A wave that ends the chase pushes nothing.
- A floe is pushed by the wave's greatest height on any of its squares, and its size is taken after the cracks. A ridge still gives shelter from the wave that flattens it.
- The floe that a wave comes to last is pushed first. Of two that it comes to together, that's the one to the south or the east. A floe that's nudged still gets its own push.
- Separate waves in one turn strike in the order north, east, south, west, and stop once the chase has ended. Of two that face the same way, the rear one goes first, or if they're level, the one to the north or the west.
- A pushed or drifting floe nudges any floe that it would touch, so fragments never join. If any of them would leave the sea, none moves.
- The seal's one or two steps only name a square, so `ne` and `en` are the same move, and it takes whichever way has no ridge.
- The edges of the sea, other than the shore, stop a sliding seal.
- A `--breath` that isn't a whole number from 2 to 6 is refused, with exit code 2, nothing on standard output, and a message on standard error that names `--breath`.
- Under the map, each orca has a dot for each 1 of a full breath. The opening lines are the same with any handicap. The prompt's example is `xy run e 2` with a full breath of 2, and otherwise `xy run e 3`, whatever breath the orcas have left.
- While ice lies on any square that a long run has left to go, that orca's line ends `, blocked by ice`. It goes by the ice as it is now, before any thaw.
- The warning, `try`, `hint` and the computer go by the breath that the orcas really have. The computer never holds an orca back for air when its breath is full.
- Swimming costs no breath. A long run is paid for when it starts, and nothing is given back if another order or drifting ice breaks it off.
- Of two orcas with no order whose long runs end on one square, the first of X, Y and Z finishes, and the other breathes.
- Orcas dive past each other, but two can't end a turn on one square. They don't block the seal or the ice.
- A warning that names a drift ends `, or after a drift.` With no square to name, it's `Beware! The next wave could sink the seal after a drift.`
- `map x`, `map y` and `map z` print what `map` does, with the 24 columns placed around that orca as they are around the seal, even if that leaves the seal out.
- Case doesn't matter, `?` is another way to type `help`, and an empty line shows the map. `quit` or the end of input stops the game, with exit code 0.
- The record is `seed N`, and then a line for each turn that stands, the computer's too, as `hint` would write it. An orca that breathed or tried to is named, and one that finished a long run isn't, so three that all finish are `wait`.
- With a full breath of less than 6, the record's first line gives that too, as in `seed 7 breath 4`, both for `moves` and in a save. A file that gives none loads with 6, and one that gives anything but 2 to 6 has a bad seed line.
- `undo` goes by the sides that people play now, whoever made the turn: a person, `auto` or a loaded file. Only playing a turn forgets what could be redone, and a save doesn't hold it.
- `save` replaces an older save, and its name keeps its case. Spaces before the name don't matter. If writing fails, the older save stays and play goes on. If the disk fails only after the new save has taken its place, that's told as a failure too. A NAME.floe that's a symbolic link isn't written through, so that save fails.
- A save's second line is `play orcas` or `play both`, for the side that's being played. The seal's save has no such line, and `moves` never prints it. In a loaded file, the line takes any word that `--play` does. With another word, or anywhere but next after the seed's line, it's a bad line, even if `--play` is given.
- `--load` takes any path. It counts the loaded turns without telling them, and then the computer moves if it's due.
- In a loaded file, a turn may be written in any way that the prompt accepts, but a command isn't a turn. Case, blank lines, spaces around a line, Windows line endings and a byte-order mark don't matter.
- A bad or missing seed line, a bad `play` line, an illegal turn or a turn after the ending refuses the whole file, with exit code 2, nothing on standard output, and the reason and the first bad line on standard error. Blank lines count, and an all-blank file fails at line 1. An unreadable file, or `--load` with `--seed` or `--breath`, is refused likewise, with no line number.
- After the ending, the program keeps reading, unless it's `--play neither`. Only `map` (with or without an orca), `help` or `?`, an empty line, `quit`, `moves`, `undo`, `redo` and `save` work there.
