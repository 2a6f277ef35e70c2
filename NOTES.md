# Notes

## Open questions about the spec
SPEC.md is a brief, so the board, the numbers and the commands are choices made here.
- Is finishing together in the same direction enough for waves to combine? Here the orcas also have to finish side by side, as the brief's first lines say.
- May cracking lose ice? Here it does: a weak line is one square wide, and crumbles into open water.
- Can a seal that's washed off climb back? Here it can't. The first splash ends the game.

## Rules that must always hold
1. Waves combine only when orcas finish their runs together, side by side, in the same direction.
2. Cracking never creates ice, and breaks only weak lines.
3. Fragments never overlap, and pushing them neither makes nor loses ice.
4. No orca runs farther than its breath allows, and the computer never plans such a run.
5. The seal is on ice for as long as the chase goes on, and the chase ends only at the shore or with a splash.
6. An order that's refused changes nothing, and doesn't cost the turn.
7. The same seed and the same lines give the same game.
