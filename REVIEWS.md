# Reviews

## 2027-01-08, at e407268
**No bug found.**

### What I tried
- 1,000 games (87,000 moves, undos and redos) against a model written for this review, with every
  breath and a mix of random and hinted turns. 439 reached the thaw. The map, breath, long runs,
  warning, `try` and whether a line was refused all agreed, and each game's save loaded as it was.
- 2,800 games of the computer against itself or an idle player, with every breath. All ended, none
  panicked, and the slowest took 1.3 s. README.md's win rates are right.
- 120 sessions without `--breath`, which print the same bytes as the build from before that option.
- Odd option values, spaces, numbers and save names. Records that are edited, cut at every byte,
  piped in or 100 MB long. Saves onto a link, a folder and a pipe, and four games saving to one name
  at once. Undo and redo after a load, with each `--play`.

### For the owner to decide
None of these breaks a written rule, but each could hurt a player. A slash separates the lines typed.

1. **A drift can sink the seal on a square that "Beware!" leaves out.** With `--play both --seed 142`,
   type `xyz swim f3 g3 h3`. The warning names eight squares but not g9, and `try drift` shows the
   seal on g9 and says "The chase would go on." Then `drift` / `xy run e 2` is a splash. It came up 40
   times in the 1,000 games. NOTES.md has this gap, but `help` doesn't mention the warning at all.
   Should the warning cover a drift, or the help say that it doesn't?
2. **Two waves in one turn get no warning, and the computer can miss them.** With
   `--play both --seed 93`, type `xyz swim f3 d1 k2` / `stay` / `xyz swim h4 i1 i2` / `stay` /
   `yz run e 4`. The warning names f9, g9 and h9. But `ss` (to i8) / `wait` is a splash, from the two
   long runs that were already on the map. In place of `wait`, `hint` gives `xy breathe`, which
   throws the win away. This gap is rare, and took a search to find. Should the help mention it?
3. **The computer can leave an orca under the ice with no breath, turn after turn.** With
   `--play neither --seed 247 --breath 2`, Z "can't get air" at g24 in all 19 rounds from 16 to 34,
   though open water is one step away. On seeds 1 to 400, an orca does that three or
   more times running in 6 games with a breath of 2, and in 3 with a breath of 6 (seeds 29, 39 and
   248). README.md says that sensible play is only tested. Should such an orca swim out?
4. **A save that's cut short can load as a different game, without a word.** A record that starts
   `seed 71 breath 4` / `xyz swim f3 g3 h3` / `ee` loads with the move `e` if it's cut inside `ee`,
   and as seed 7 with no handicap if it's cut after six bytes. `save` never leaves such a file, but a
   bad copy could. That's the price of records that people can edit. Is it acceptable?
