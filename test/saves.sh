#!/bin/sh
# Tries saves with the built program, $PROGRAM, on a real disk and under its real limits.
set -eu

# A save changes no other file, even one that its name is linked to, and leaves nothing behind.
mkdir here
cd here
echo kept > other.floe
ln -s other.floe soft.floe
ln -s missing.floe dangling.floe
ln other.floe hard.floe
printf 'save %s\n' soft dangling hard | "$PROGRAM" --seed 7 | tail -n 3 > ../out
diff - ../out <<END
No. Can't save to soft.floe.
No. Can't save to dangling.floe.
Saved to hard.floe.
END
[ "$(cat other.floe)" = kept ]
[ "$(ls -A | tr '\n' ' ')" = 'dangling.floe hard.floe other.floe soft.floe ' ]
