#!/bin/sh
set -e
# Plays the built program, $PROGRAM, from its opening to the flop.

expect_text() {
  grep -qF -- "$1" out || { echo "expected '$1', but got:"; tail -n 60 out; exit 1; }
}

# Takes the constable's advice six times, which settles every bearing.
printf 'next\nnext\nnext\nnext\nnext\nnext\nscuffs\npackets\n' > moves
for spell in 1 2 3 4 5 6; do
  printf 'hint\nhint\n' >> moves
  "$PROGRAM" 7 < moves | tr '\n' ' ' | grep -o 'face [1-6] [a-z-]*' | tail -n 1 > advice
  cat advice >> moves
done
printf 'confront %s\n' 'yarrow 5' 'sorrel 17' 'burdock 5' 'thrift 12' 'borage 12' >> moves
printf 'hint\nmap\nnotes\naccuse Tansy\n' >> moves
"$PROGRAM" 7 < moves > out
expect_text 'All six bearings look right'
expect_text 'YOU ARE RIGHT'
expect_text 'PROVED. You ruled out everyone else. Hints taken: 13.'
[ "$(tail -n 1 out)" = 'FLOP.' ]

# The largest case number, and a line of a megabyte.
yes 'rock 3' | head -n 150000 | tr '\n' ' ' | "$PROGRAM" 9223372036854775807 > out
expect_text 'Rock 3 at 2:20'
expect_text 'stays open'

# A megabyte of ranges, and one of before and after.
yes 'rocks 4 to 6' | head -n 80000 | tr '\n' ' ' | "$PROGRAM" 7 > out
[ "$(grep -c '^Rock ' out)" = 3 ]
yes 'green boots after 2:30 or' | head -n 40000 | tr '\n' ' ' | "$PROGRAM" 7 > out
expect_text 'Rock 5 at 2:40'
[ "$(grep -c '^Rock ' out)" = 1 ]

# A megabyte of ranges of bumps, and a confrontation of a megabyte.
yes 'who bumped you in rocks 7 to 8 or' | head -n 30000 | tr '\n' ' ' | "$PROGRAM" 7 > out
[ "$(grep '^Bump ' out)" = 'Bump 2, between spells 2 and 3' ]
yes 'confront tansy with rock 5' | head -n 40000 | tr '\n' ' ' | "$PROGRAM" 7 > out
expect_text 'Give one guest and one rock'

# A megabyte each of after and until, of the time between bumps, and of a closing "after the bump".
yes 'green boots after rock 5 until rock 9 or' | head -n 25000 | tr '\n' ' ' | "$PROGRAM" 7 > out
expect_text '"Someone in green boots? Not in rocks 6 to 9."'
yes 'the marrow between bumps 4 and 2 or' | head -n 28000 | tr '\n' ' ' | "$PROGRAM" 7 > out
expect_text '"What you call the marrow table? Not in rocks 8 to 13. But people'
yes 'what did you see at 2:40 after the bump' | head -n 25000 | tr '\n' ' ' | "$PROGRAM" 7 > out
expect_text 'stays open'
{ yes 'at 2:40' | head -n 125000 | tr '\n' ' '; echo 'after the bump'; } | "$PROGRAM" 7 > out
[ "$(grep '^Rock ' out)" = 'Rock 5 at 2:40, in spell 2' ]

# A carry whose number is a megabyte long, and a megabyte of carries, on one line and on many.
{ printf 'carry 1 to '; yes 9999999999 | head -n 100000 | tr -d '\n'; } | "$PROGRAM" 7 > out
expect_text 'The spells are numbered from 1 to 6.'
yes 'carry 1 to 2' | head -n 80000 | tr '\n' ' ' | "$PROGRAM" 7 > out
expect_text 'Give two neighbouring spells'
{ printf 'bump 1\nface 1 north\n'; yes 'carry 1 to 2' | head -n 80000; } | "$PROGRAM" 7 > out
[ "$(grep -c '^SPELL 2 .* facing: south-west$' out)" = 80000 ]

# Input that can't be read.
status=0
"$PROGRAM" 7 < . > out 2> errors || status=$?
[ "$status" = 1 ] && grep -q '^witness: ' errors || { echo "exit $status:"; cat errors; exit 1; }
