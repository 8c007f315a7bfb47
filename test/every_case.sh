#!/bin/sh
set -e
# Plays every case that can come up at random in the built program, $PROGRAM. Nothing proves that a
# deal ends, or that a question can't panic.

printf 'next\nnext\nnext\nnext\nnext\nnext\nscuffs\npackets\nhint\nmap\nnotes\nquit\n' > moves

# Plays every fourth case, starting from $1.
play_share() {
  for number in $(seq "$1" 4 9999); do
    "$PROGRAM" "$number" < moves || echo "case $number exited with $?"
  done | grep -E '^Case [0-9]+ stays open|^case [0-9]+ exited' > "endings$1"
}

for first in 1 2 3 4; do play_share "$first" & done
wait

if grep exited endings?; then exit 1; fi
[ "$(cat endings? | wc -l)" -eq 9999 ]
