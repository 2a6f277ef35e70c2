#!/bin/sh
# Plays whole games with the built program, $PROGRAM.
set -eu

expect_ending() {
  tail -n 1 "$1" | grep -Eq '^(SHORE|SPLASH)!' || { echo "$2 didn't end:"; tail "$1"; exit 1; }
}

# Computer games all end, and each side wins its share.
: > endings
for seed in $(seq 1 40) 18446744073709551615; do
  "$PROGRAM" --play neither --seed "$seed" < /dev/null > out
  expect_ending out "seed $seed"
  tail -n 1 out >> endings
done
for ending in SHORE SPLASH; do
  [ "$(grep -c "^$ending" endings)" -ge 10 ] || { echo "too few games ended in $ending"; exit 1; }
done

# A seal that never moves is caught, and orcas that never move lose it.
yes stay | head -n 60 | "$PROGRAM" --seed 1 > out
tail -n 1 out | grep -q '^SPLASH!'
yes wait | head -n 60 | "$PROGRAM" --seed 1 --play orcas > out
tail -n 1 out | grep -q '^SHORE!'

# Huge lines, and bytes that aren't text, are refused, and the game goes on.
{
  head -c 1000000 /dev/zero | tr '\0' e; echo
  printf '\377\376\n'
  yes auto | head -n 60
} | "$PROGRAM" --seed 2 > out
[ "$(grep -c '^No\. ' out)" = 2 ]
expect_ending out "the game after bad lines"
