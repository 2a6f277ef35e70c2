#!/bin/sh
# Tries saves with the built program, $PROGRAM, on a real disk and under its real limits.
set -eu

# A save changes no other file, even one that its name is linked to, and leaves nothing behind.
mkdir here
cd here
echo kept > other.floe
ln -s other.floe soft.floe
ln -s missing.floe dangling.floe
ln other.floe hard.floe
printf 'save %s\n' soft dangling hard | "$PROGRAM" --seed 7 | tail -n 3 > ../out
diff - ../out <<END
No. Can't save to soft.floe.
No. Can't save to dangling.floe.
Saved to hard.floe.
END
[ "$(cat other.floe)" = kept ]
[ "$(ls -A | tr '\n' ' ')" = 'dangling.floe hard.floe other.floe soft.floe ' ]

# A record loads from any path, even by a link that leaves the folder.
mv hard.floe ../away
ln -s ../away link.floe
for path in ../away "$PWD/../away" link.floe ././link.floe; do
  "$PROGRAM" --load "$path" < /dev/null > ../out
  grep -qx 'Resumed after 1 turn.' ../out
done

# Whole games, which end both ways, load as they were saved.
for seed in $(seq 1 8); do
  { yes auto | head -n 100; echo 'save whole'; echo map; } | "$PROGRAM" --seed "$seed" > ../played
  "$PROGRAM" --load whole.floe < /dev/null | tail -n +4 > ../loaded
  tail -n 21 ../played | diff - ../loaded
  cat ../loaded >> ../endings
done
grep -q '^SHORE!' ../endings
grep -q '^SPLASH!' ../endings

# A huge file is refused at the right line.
{
  printf 'seed 7\nwait\n'
  head -c 1000000 /dev/zero | tr '\0' '\n'
  head -c 1000000 /dev/zero | tr '\0' e
} > huge
code=0
"$PROGRAM" --load huge < /dev/null > ../out 2> ../error || code=$?
[ "$code" = 2 ]
[ ! -s ../out ]
grep -q 'line 1000003:' ../error
