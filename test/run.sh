#!/bin/sh
# Takes the built program, $PROGRAM, through a day at the desk. It runs in an empty folder.
set -eu

"$PROGRAM" desk init
for offer in '1000 30' '3500 27' '4000 27.5' '20000 22'; do
  "$PROGRAM" desk add $offer > /dev/null
done

{
  "$PROGRAM" desk best 2000
  "$PROGRAM" desk withdraw 2
  "$PROGRAM" desk withdraw 2 2>&1 || echo "exit code $?"
  "$PROGRAM" desk stretches
} > out

diff - out <<'END'
offer 2: 3500 + 27 per ton, 57500 in all
withdrew offer 2: 3500 + 27 per ton
offers: there's no live offer 2
exit code 1
[0, 1200] offer 1: 1000 + 30 per ton
(1200, 32000/11] offer 3: 4000 + 27.5 per ton
(32000/11, inf) offer 4: 20000 + 22 per ton
END

# The folder is locked and synced under any of its names.
ln -s desk link
for name in desk/ desk/. ./desk link "$PWD/desk"; do
  "$PROGRAM" "$name" add 1 1 > /dev/null
done
