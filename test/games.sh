#!/bin/sh
# Plays whole games with the built program, $PROGRAM.
set -eu

expect_ending() {
  tail -n 1 "$1" | grep -Eq '^(SHORE|SPLASH)!' || { echo "$2 didn't end:"; tail "$1"; exit 1; }
}

# Prints a person's game up to its ending, and fails unless "Game over" follows that.
before_game_over() {
  [ "$(tail -n 1 "$1")" = 'Game over. (undo | moves | save NAME | quit)' ] && sed '$d' "$1"
}

# Computer games all end, and each side wins its share.
: > endings
for seed in $(seq 1 40) 18446744073709551615; do
  "$PROGRAM" --play neither --seed "$seed" < /dev/null > out
  expect_ending out "seed $seed"
  tail -n 1 out >> endings
done
for ending in SHORE SPLASH; do
  [ "$(grep -c "^$ending" endings)" -ge 10 ] || { echo "too few games ended in $ending"; exit 1; }
done

# They end with any handicap too, and no orca is shown with more than a full breath.
for breath in 2 3 4 5; do
  for seed in $(seq 1 5); do
    "$PROGRAM" --play neither --seed "$seed" --breath "$breath" < /dev/null > out
    expect_ending out "seed $seed with a breath of $breath"
    [ "$(grep -o 'breath [0-9]' out | sort | tail -n 1)" = "breath $breath" ]
  done
done

# A seal that never moves is caught, and orcas that never move lose it. The lines that are left
# over are refused, so each game finishes by asking for the map.
{ yes stay | head -n 60; echo map; } | "$PROGRAM" --seed 1 > out
before_game_over out | tail -n 1 | grep -q '^SPLASH!'
{ yes wait | head -n 60; echo map; } | "$PROGRAM" --seed 1 --play orcas > out
before_game_over out | tail -n 1 | grep -q '^SHORE!'

# Huge lines, and bytes that aren't text, are refused, and the game goes on.
{
  head -c 1000000 /dev/zero | tr '\0' e; echo
  printf '\377\376\n'
  yes auto | head -n 60
  echo map
} | "$PROGRAM" --seed 2 > out
[ "$(sed '/^Game over/q' out | grep -c '^No\. ')" = 2 ]
before_game_over out > ended
expect_ending ended "the game after bad lines"
