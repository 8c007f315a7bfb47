# Notes

## Rules that must always hold
1. The tortoise never lies. Every glimpse follows from which way he lay and how far he tipped, and what he says of a bump, or a scuff shows, is what happened.
2. Exactly one guest fits the evidence, and that guest is the thief.
3. I never have to guess. Each way he faced can be worked out in turn from what I'm shown, and the thief follows from that.
4. Nothing spoils the answer. The notebook gains just what I was told, and the map follows my bearings, right or wrong. The guests' answers and the lineup follow from my notebook and the packets alone.
5. A question or a slip of the keyboard never counts as an accusation, and a question never changes my bearings, crosses anyone off or leaves the game.
6. An answer about a stretch of the afternoon leaves out nothing that I asked for, and adds nothing from outside it.
7. The tortoise never denies a thing that he saw in the time that I asked about, as he understood it. Whatever I type, none of the rocks that a denial names shows the thing that it names, and it never gives away whether someone stood in front of a landmark.
8. Carrying a true bearing gives a true one, and carrying a wrong one gives a wrong one. A carry changes no bearing but the second spell's, and carrying straight back leaves the first as it was.
9. With true bearings, every innocent guest can be crossed off, and the thief never can.
10. When I accuse someone, I'm told truly whether I was right, and I hear the whole story, down to the flop. I'm told PROVED only when my own evidence truly leaves nobody but the thief.

## Other rules
These are the rules that neither SPEC.md nor README.md gives.

### The case
- Case numbers start at 1, and a random one is at most 9999. Every number keeps the case that it deals now, so how cases are drawn mustn't change.
- Two particular marks of the thief's three trips settle the case, and the other confirms it.
- Counting the figures that he saw just once never singles out the thief.

### Questions
- Questions and hints are free and unlimited.
- A line that names guests shows the packet of each. Guests are always listed in the order that `packets` has them.
- With the packets, a guest or a landmark, `inspect` does as `examine` does. Otherwise it shows the scuffs.
- The small man is the gnome.
- Asked what he saw on the lawn or at the stalls, with nothing more exact in the line, he answers as for rocks 1 to 6, or 7 to 12. A bare `what did you see?` tells the next spell.
- `did you see a …` or `an …`, with nothing that he recognizes, gets "Gladstone blinks". If he recognizes a place or a time, as in `did you see a dog on the lawn?` or `… at 3:10?`, he tells those rocks.
- Asked about a rock or a spell, the scuff is that spell's, and the bumps are those on either side of it.

### Stretches of the afternoon
- **Numbers.** A number goes with its noun, and `at 3` is three o'clock. So is a bare number from 2 to 5 after `before`, `after` or `between`, unless the line says what it counts. But both ends of a range count the same thing, so a bare end is o'clock only if the other is a time, or is from 1 to 6: `between 3 and 8` is rocks, or bumps in a question about bumps. Without `pm`, 10:00 and 11:00 are in the morning.
- **Ranges.** `A to B`, `A-B`, `A through B`, `A until B` and `between A and B` answer as listing everything from the earlier end to the later would. A time needn't fall on a rock, and a range with no rock in it gets the "ten minutes" answer. If the ends are of different kinds, it's the rocks from one to the other.
- **Before and after.** These give the nearest rock on that side of a rock or a time, and the nearest spell on that side of a spell or a bump, or else the "ten minutes" answer. If the question names something seen, he tells every glimpse of it on that side, or denies it.
  - `after A and before B`, or `in A after B`, is all of the time that they share.
  - `after A until B` and `from just after A to B` are the same, with B included. `till` and `through` do as `until` and `to`, and `just` may be `right`, `shortly` or left out. Without the `from`, as in `after rocks 1 to 6`, it's after the whole range.
  - If the after and the before share no time, as in `after 2:50 until 2:10`, they're two stretches: after 2:50, and up to 2:10.
- **Who bumped him.** In a range of rocks or times, or one with ends of different kinds, he tells only the bumps that could have fallen inside it, or says "Not in that time." That goes for `after A and before B` too. A bump could have fallen at any minute between two spells, so the range needs no rock in it. The bumps between two spells are just those. Before or after, he leaves out a bump on the wrong side, and with none left says "Not before that." or "Not after that."
- **What he saw between bumps.** Asked what or whom he saw, what happened, or whether he saw something, `between` two different bumps in either order, he answers as for after the earlier and before the later. Any other range of bumps tells the bumps.
- **A closing bump.** When `before the bump` or `after the bump` ends a question about what he saw in a spell, at a rock or at a time, he skips those three words. They count if the line names no time, or asks about bumps, scuffs or his bearing, or for `explain`.
- **Denials.** A denial of a sight for a time names the thing as his heading does, and the rocks as `rock 18`, `rocks 5 to 6`, or separate runs, earliest first, each joined by `or`. Each thing gets its own paragraph, even if he denies them all: landmarks, of which the hedge is one, then boots, habits, heights and sacks. If the time has no rock in it, he gives just the "ten minutes" answer, once. A denial of bumps, or one with no time, names no rocks.

### Hints
- A hint comes only for the word `hint`, or a bare plea such as `I'm stuck`. It may cite something that hasn't been asked about, and doesn't put it in the notebook.
- The notebook accepts a wrong bearing without comment. Only a hint points it out.

### Orders
- An order is a set phrase, such as `face 2 north-east`, `in spell 2 he faced south`, `erase 2` or `quit`. With any other word, or any mark but `. , : ! - "`, it changes nothing.
- A carry is `carry`, a number, `to` and a number, each perhaps after `spell`. Any other line whose first word is `carry` is told the form, unless its second word is `on`, which makes it an ordinary question.
- A carry gets the first answer that applies: a spell is out of range; the spells aren't neighbours; the first has no bearing; the bump between them isn't in the notebook, which gets `You haven't heard bump N.`; he doesn't recall its swing exactly, whatever else would settle it; or the first spell's bearing is turned by the swing, or back by it, and pencilled in just as by `face`. Only the last changes anything. Half a turn is exact.
- A confrontation is `confront`, a guest, named as in an accusation, perhaps `with`, perhaps `rock`, and a number. Any other line that begins with those letters, even `confronting` or `confront hint`, is told the form. So is one that names someone who isn't at this fête, whatever its number.
- A confrontation gets the first answer that applies: the rock isn't in the notebook; it showed nobody; its spell has no bearing; by that bearing, the figure is at some guest's position and has that guest's mark; the guest lacks the figure's mark, and is crossed off; or the guest repeats the packet's quotation. Only crossing off changes anything, and every rock that crosses a guest off is remembered.
- `lineup` shows each guest as a suspect, or with the lowest rock that crosses them off. While anyone is crossed off, `notes` ends with it.
- When a change of bearing cancels crossings-off, the answer names any guests whom that frees. Putting the bearing back doesn't restore them, and pencilling the one that's already there cancels nothing.

### The ending
- An accusation is `accuse` or `I accuse`, perhaps `the`, then one guest's surname, title or both, and perhaps one of a few set charges, such as `of theft` or `of stealing the marrow`. Mr and Mrs need their surnames. With any other word, or any mark but `.` and `!`, it doesn't count, and the constable says how to accuse.
- A wrong bearing that has crossed off the thief doesn't stop a right accusation from being PROVED. NOT PROVED names all who are left. After a wrong accusation, I'm told the lowest rock that crossed off the thief, if any did. The count of hints includes repeats.
- `quit` or the end of the input leaves the case open, and doesn't give the answer. Nothing is saved.
- The exit code is 0 however the game ends, 2 for a bad argument, 1 if the input can't be read, and 101 if the output can't be written.
