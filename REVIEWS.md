# Reviews

## 2027-01-08, at e407268
**No bug found.**

### What I tried
- 1,000 games (87,000 moves, undos and redos) against a model written for this review, with every
  breath and a mix of random and hinted turns. 439 reached the thaw. The map, breath, long runs,
  warning, `try` and whether a line was refused all agreed, and each game's save loaded as it was.
- 2,800 games of the computer against itself or an idle player, with every breath. All ended, none
  panicked, and the slowest took 1.3 s. README.md's win rates are right.
- 120 sessions without `--breath`, which print the same bytes as the build from before that option.
- Odd option values, spaces, numbers and save names. Records that are edited, cut at every byte,
  piped in or 100 MB long. Saves onto a link, a folder and a pipe, and four games saving to one name
  at once. Undo and redo after a load, with each `--play`.

### For the owner to decide
None of these breaks a written rule, but each could hurt a player. A slash separates the lines typed.

1. **A drift can sink the seal on a square that "Beware!" leaves out.** With `--play both --seed 142`,
   type `xyz swim f3 g3 h3`. The warning names eight squares but not g9, and `try drift` shows the
   seal on g9 and says "The chase would go on." Then `drift` / `xy run e 2` is a splash. It came up 40
   times in the 1,000 games. NOTES.md has this gap, but `help` doesn't mention the warning at all.
   Should the warning cover a drift, or the help say that it doesn't?
2. **Two waves in one turn get no warning, and the computer can miss them.** With
   `--play both --seed 93`, type `xyz swim f3 d1 k2` / `stay` / `xyz swim h4 i1 i2` / `stay` /
   `yz run e 4`. The warning names f9, g9 and h9. But `ss` (to i8) / `wait` is a splash, from the two
   long runs that were already on the map. In place of `wait`, `hint` gives `xy breathe`, which
   throws the win away. This gap is rare, and took a search to find. Should the help mention it?
3. **The computer can leave an orca under the ice with no breath, turn after turn.** With
   `--play neither --seed 247 --breath 2`, Z "can't get air" at g24 in all 19 rounds from 16 to 34,
   though open water is one step away. On seeds 1 to 400, an orca does that three or
   more times running in 6 games with a breath of 2, and in 3 with a breath of 6 (seeds 29, 39 and
   248). README.md says that sensible play is only tested. Should such an orca swim out?
4. **A save that's cut short can load as a different game, without a word.** A record that starts
   `seed 71 breath 4` / `xyz swim f3 g3 h3` / `ee` loads with the move `e` if it's cut inside `ee`,
   and as seed 7 with no handicap if it's cut after six bytes. `save` never leaves such a file, but a
   bad copy could. That's the price of records that people can edit. Is it acceptable?

## 2027-01-08, at fdefaf9
**No bug found.** The code is the same as for the review above, so I looked where that one didn't.

### What I tried
- What's told and why lines are refused, against the maps: 56,000 lines in 600 games, with 19,000
  refusals and 7,300 waves. Every reason was true, and no wave moved the seal or the ice untold. For
  single waves that pushed nothing, the counts of squares washed, cracks and ridges were right too.
- 200 computer games, each resumed from up to four points, and each played again among undos, redos,
  tries and hints. The computer's moves never changed.
- Who wins. The computer's seal got ashore on all 3,000 seeds against orcas that only `wait`. I also
  played the first round of 20,000 seeds, and a seal that only stays on 1,000.
- A real terminal, blocking and not: resizing, stopping and continuing, Ctrl-D in the middle of a
  line, Ctrl-C and a hang-up. A driver on two pipes. A session of 350,000 lines, which took 20 MB.
- Saves in oddly named folders, in one that's moved or deleted during play, and with no room to
  write. Saves named like options, as in `--help`, which all load. Files in UTF-16 or with bare
  carriage returns, which are refused.

### For the owner to decide
None of these breaks a written rule. They're numbered on from the four above, which are still open.

5. **About 1 new game in 22 is lost before the seal has moved.** Start with `--seed 8`. After the
   computer's opening, "Beware!" names all 13 squares in reach, and each of them, and `drift`, is a
   splash. `undo` only leads back there. The hinted first move loses at once on 890 of seeds 0 to
   19,999. That's so on 39 of seeds 1 to 1,000, and on each of those I tried all 14 moves, which all
   lose. The handicap hardly helps: it's 39 with a breath of 3, 4 or 5 too, and 29 with 2. README.md's
   "the seal always has a way to the shore" is tested only with no orcas. I'd call this the worst
   gap, but not a bug, since rules 10 and 16 in NOTES.md require just this game of seed 8. Should a
   game with no `--seed` pass over such seas?
6. **Resuming as `help` says turns the orcas' player into the seal.** With `--play orcas --seed 7`,
   type `xyz swim f3 g3 h3` / `save night`. Then start with `--load night.floe`. The computer plays
   the orcas' turn at once, and asks "Seal?". The file is unharmed, and adding `--play orcas` works,
   but `help` never mentions `--play`. Should it, or should a save keep the side?
7. **An orca that falls behind has to be steered blind.** With `--play orcas --seed 40`, type `wait`
   three times. The map starts at column 4, and all three orcas are in column 1. Their squares are
   listed, but no command shows the ice around them. Even with `auto` on every turn, an orca was off
   the map at 7% of the orcas' prompts, in 60 of 300 games. Should `map` show the whole sea?
8. **The computer's orcas can fail to catch a seal that never moves.** With `--seed 2`, type `stay`
   34 times. They breathe and send harmless waves until the thaw wins for them, as it does on 136 of
   seeds 1 to 1,000. With `--play both`, `xyz swim f1 g1 h1` / `stay` / `xyz run e 4` / `stay` /
   `wait` sinks that seal in round 3. The orcas still win, so this only makes for a dull game.
