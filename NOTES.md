# Notes

## Open questions about the spec
SPEC.md is a brief, so the board, the numbers and the commands are choices made here.
- Is finishing together in the same direction enough for waves to combine? Here the orcas also have to finish side by side, as the brief's first lines say.
- May cracking lose ice? Here it does: a weak line is one square wide, and crumbles into open water.
- Can a seal that's washed off climb back? Here it can't. The first splash ends the game.
- Should a standoff be allowed to last? Here it isn't: orcas could drive the seal back for ever, so a thaw was added, which the brief doesn't mention.

## Rules that must always hold
1. Waves combine only when orcas finish their runs together, side by side, in the same direction.
2. Cracking never creates ice, and breaks only weak lines.
3. Fragments never overlap, and pushing them neither makes nor loses ice.
4. No orca runs farther than its breath allows, and the computer never plans such a run.
5. The seal is on ice for as long as the chase goes on, and the chase ends only at the shore or with a splash.
6. An order that's refused changes nothing, and doesn't cost the turn.
7. The same seed and the same lines give the same game.

## Other rules that a player would notice
These are beyond the rules in src/help.txt, which the game prints.
- The sea is 40 columns by 13 rows. The orcas move first.
- A wave washes the seal first, then breaks weak lines and ridges, and then pushes floes. A seal that's washed onto the shore has won.
- Separate waves in one turn strike in the order north, east, south, west, and stop once the chase has ended.
- A pushed or drifting floe nudges any floe that it would touch, so fragments never join. If any of them would leave the sea, none moves.
- The edges of the sea, other than the shore, stop a sliding seal.
- Swimming costs no breath. A long run is paid for when it starts, and nothing is given back if another order or drifting ice breaks it off.
- Orcas dive past each other, but two can't end a turn on one square. They don't block the seal or the ice.
- The "Beware!" line covers each single wave that could come next. It leaves out two waves in one turn, where a drift would lead, and the thaw, which has its own line.
- Case doesn't matter, and an empty line shows the map. `quit` or the end of input stops the game, with exit code 0.
