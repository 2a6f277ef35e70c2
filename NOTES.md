# Notes

## Rules that must always hold
1. Waves combine when, and only when, orcas finish their runs together, side by side, in the same direction.
2. Cracking never creates ice, and breaks only weak lines. A cracked line becomes open water.
3. Fragments never overlap, and pushing them neither makes nor loses ice.
4. No orca runs farther than its breath allows or than it paid for, and the computer never plans such a run. No orca ever has more than its chase's full breath, which is from 2 to 6 and never changes.
5. The seal is on ice for as long as the chase goes on, and the chase ends only at the shore or with a splash. The first splash ends the chase, and no turn follows an ending that stands.
6. No standoff lasts: from round 31, a thaw melts the ice from the west.
7. An order that's refused changes nothing, and doesn't cost the turn.
8. A seed always lays out the same sea, and with the same full breath and the same lines it gives the same game. So after any undo, redo or load, the game is exactly what playing its record gives: ice, breath, long runs, round and warning.
9. "Beware!" names exactly those squares in the seal's reach where one wave could sink it on the orcas' next turn, and a drift just when one could after that. Every legal line of orders that raises just one wave counts, whatever the other orcas do in that turn. It goes by the ice that the thaw leaves, and never names a square that melts first, or a drift that's jammed or ends on one.
10. When one wave can sink the seal now, the computer's orcas sink it.
11. The computer's seal never ends its move where one wave could sink it, if it has a move that's safe from both that and the thaw.
12. When the program picks the seed, whoever plays, the seal has an answer to the computer's opening, at that chase's full breath, that's safe from one wave. A drift counts. A seed that's given or loaded keeps its sea.
13. Every save, old or new, loads as the same chase, and no file gets in a turn that the prompt would refuse. Saving never changes the game or any other file, and a save that fails leaves no part-written NAME.floe.

## Other rules that a player would notice
These are beyond README.md, and the rules in src/help.txt, which the game prints.

### Moves and breath
- The sea is 40 columns by 13 rows.
- The seal's one or two steps only name a square, so `ne` and `en` are the same move, and it takes whichever way has no ridge.
- Orcas dive past each other, but two can't end a turn on one square. They don't block the seal or the ice. Of two with no order whose long runs end on one square, the first of X, Y and Z finishes, and the other breathes.
- Swimming costs no breath. A long run is paid for when it starts, and nothing is given back if another order or drifting ice breaks it off.
- The warning, `try`, `hint` and the computer go by the breath that the orcas really have. The computer never holds an orca back for air when its breath is full.

### Waves and ice
- A wave washes the seal first, then breaks weak lines and ridges, and then pushes floes, unless it has ended the chase. A ridge still gives shelter from the wave that flattens it.
- A seal that's washed onto the shore has won. The other edges of the sea stop it.
- A floe is pushed by the wave's greatest height on any of its squares, and its size is taken after the cracks. The floe that the wave comes to last is pushed first. Of two that it comes to together, that's the one to the south or the east.
- A pushed or drifting floe nudges any floe that it would touch, so fragments never join. If any of them would leave the sea, none moves. A floe that's nudged still gets its own push.
- Separate waves in one turn strike in the order north, east, south, west. Of two that face the same way, the rear one goes first, or if they're level, the one to the north or the west.

### The screen and the prompt
- `map x`, `map y` and `map z` place the 24 columns around that orca as `map` does around the seal, even if that leaves the seal out.
- Under the map, each orca has a dot for each 1 of a full breath. Its line ends `, blocked by ice` while ice lies on any square that its long run has left to go, as the ice is now, before any thaw.
- The prompt's example is `xy run e 2` with a full breath of 2, and otherwise `xy run e 3`, whatever breath the orcas have left. The examples in the refusals and the help always have a run of 3.
- A warning that names a drift ends `, or after a drift.` With no square to name, it's `Beware! The next wave could sink the seal after a drift.`
- Case doesn't matter, `?` is another way to type `help`, and an empty line shows the map. `quit` or the end of input stops the game, with exit code 0.
- After the ending, the program keeps reading, unless it's `--play neither`. It then refuses every line but `map` (with or without an orca), `help`, `moves`, `undo`, `redo`, `save` and `quit`.
- `undo` goes by the sides that people play now, whoever made the turn: a person, `auto` or a loaded file. Only playing a turn forgets what could be redone, and a save doesn't hold it.

### Records, saving and loading
- A record starts `seed 7`, or `seed 7 breath 4` if the full breath is less than 6. Then comes a line for each turn that stands, the computer's too, as `hint` would write it. An orca that breathed or tried to is named, and one that finished a long run isn't, so three that all finish are `wait`.
- A save is the record, with `play orcas` or `play both` as its second line, unless the side that's being played is the seal. `moves` never prints that line.
- A save's name keeps its case, and spaces before it don't matter. If writing fails, as it does when NAME.floe is a symbolic link, the older save stays and play goes on. If the disk fails only after the new save has taken its place, that's told as a failure too.
- `--load` takes any path. It counts the loaded turns without telling them, and then the computer moves if it's due. A file that gives no breath loads with 6, and one that gives no side loads as the seal's.
- In a loaded file, a turn may be written in any way that the prompt accepts, but a command isn't a turn. The `play` line takes any word that `--play` does. Case, blank lines, spaces around a line, Windows line endings and a byte-order mark don't matter.
- One bad line refuses the whole file, and the reason gives the first such line's number. That's a bad or missing seed line, a breath outside 2 to 6, an illegal turn, a turn after the ending, or a `play` line that has another word or isn't next after the seed's, even if `--play` is given. Blank lines count, and an all-blank file fails at line 1.
- A refused start has exit code 2, nothing on standard output, and its reason on standard error. Besides a bad line, that covers an unreadable file, `--load` with `--seed` or `--breath`, and a `--breath` that isn't a whole number from 2 to 6, whose reason names that option.
