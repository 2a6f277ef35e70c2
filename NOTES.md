# Notes

## Open questions about the spec
- The warning "leaves out the thaw". Should it also ignore what the thaw does to the next wave? Here it doesn't, because rule 9 says "exactly": it goes by the ice that will be left when the orcas move. It never names a square that melts first.
- The help says that an orca with no order "finishes its long run if it can". Here it can't if another orca will end the turn on the run's last square, so it breathes and loses the run. Of two such runs to one square, X's finishes before Y's, and Y's before Z's. Should such a line be refused instead, and the help say so?

## Rules that must always hold
1. Waves combine when, and only when, orcas finish their runs together, side by side, in the same direction.
2. Cracking never creates ice, and breaks only weak lines. A cracked line becomes open water.
3. Fragments never overlap, and pushing them neither makes nor loses ice.
4. No orca runs farther than its breath allows or than it paid for, and the computer never plans such a run.
5. The seal is on ice for as long as the chase goes on, and the chase ends only at the shore or with a splash. The first splash ends the game.
6. An order that's refused changes nothing, and doesn't cost the turn.
7. The same seed and the same lines give the same game.
8. No standoff lasts: from round 31, a thaw melts the ice from the west.
9. "Beware!" names exactly those squares in the seal's reach where one wave could sink it on the orcas' next turn. Every legal line of orders that raises just one wave counts, whatever the other orcas do in that turn.
10. When one wave can sink the seal now, the computer's orcas sink it.
11. The computer's seal never ends its move where one wave could sink it, if it has a move that's safe from both that and the thaw.

## Other rules that a player would notice
These are beyond the rules in src/help.txt, which the game prints.
- The sea is 40 columns by 13 rows. The orcas move first.
- A wave washes the seal first, then breaks weak lines and ridges, and then pushes floes. A seal that's washed onto the shore has won. A wave that ends the chase pushes nothing.
- A floe is pushed by the wave's greatest height on any of its squares, and its size is taken after the cracks. A ridge still gives shelter from the wave that flattens it.
- The floe that a wave comes to last is pushed first. Of two that it comes to together, that's the one to the south or the east. A floe that's nudged still gets its own push.
- Separate waves in one turn strike in the order north, east, south, west, and stop once the chase has ended. Of two that face the same way, the rear one goes first, or if they're level, the one to the north or the west.
- A pushed or drifting floe nudges any floe that it would touch, so fragments never join. If any of them would leave the sea, none moves.
- The seal's one or two steps only name a square, so `ne` and `en` are the same move, and it takes whichever way has no ridge.
- The edges of the sea, other than the shore, stop a sliding seal.
- Swimming costs no breath. A long run is paid for when it starts, and nothing is given back if another order or drifting ice breaks it off.
- Orcas dive past each other, but two can't end a turn on one square. They don't block the seal or the ice.
- The "Beware!" line leaves out two waves in one turn, where a drift would lead, and the thaw, which has its own line.
- Case doesn't matter, and an empty line shows the map. `quit` or the end of input stops the game, with exit code 0.
