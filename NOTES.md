# Notes

## Open questions
- What should `after A until B` mean when B isn't later than A, as in `after 2:50 until 2:10`? For now it follows `after 2:50 and before 2:10`, which is two stretches: after 2:50, and up to 2:10. It could instead get the "ten minutes" answer.

## Rules that must always hold
1. The tortoise never lies. Every glimpse follows from which way he lay and how far he tipped, and what he says of a bump, or a scuff shows, is what happened.
2. Exactly one guest fits the evidence, and that guest is the thief.
3. I never have to guess. Each way he faced can be worked out in turn from what I'm shown, and the thief follows from that.
4. Nothing spoils the answer. The notebook holds only what I've found out, and the map follows my bearings, right or wrong.
5. A question or a slip of the keyboard never counts as an accusation, and a question never changes my bearings, crosses anyone off or leaves the game.
6. When I accuse someone, I'm told truly whether I was right, and I hear the whole story, down to the flop.
7. An answer about a stretch of the afternoon leaves out nothing that I asked for, and adds nothing from outside it.
8. The tortoise never denies a thing that he saw in the time that I asked about, as he understood it. Whatever I type, a denial that names rocks is true: none of them shows the thing that it names.
9. The notebook gains just what I was told.
10. The guests' answers and the lineup follow from my notebook and the packets alone, so confronting never gives the thief away.
11. With true bearings, every innocent guest can be crossed off, and the thief never can.
12. I'm told PROVED only when my own evidence truly leaves nobody but the thief.
13. Carrying a true bearing gives a true bearing, and carrying a wrong one gives a wrong one.
14. Carrying a bearing over a bump and straight back leaves it as it was.
15. A carry changes no bearing but the second spell's.
16. A denial never gives away whether someone stood in front of a landmark.

## Other rules
- There's one accusation, and then the true story is told, whether it was right or wrong.
- An innocent guest stays at the packet's position all afternoon. Only the thief ever leaves it.
- There are 18 rocks, ten minutes apart, in six spells. He lies in the middle of the lawn throughout, and a bump only turns him.
- He rocks from side to side. On his back with his head to the north, his left is east.
- A person hides the landmark behind them, and shows one mark: boots on the lawn, a habit at the stalls, or a height at the hedge.
- The thief is glimpsed away from their position three times: on the lawn, at the marrow table and at the hedge. Two particular marks of those three settle it, and the other confirms it.
- Up to two scuffs are trampled, and he may recall only part of a bump, or none of it. Every case needs its scuffs: without them, the facings can't be settled one at a time from the landmarks and the bumps. That's enough, though a player who tries every story against the alibis can usually do without them.
- The simplest tricks don't pick out the thief. Each ring shows someone who looks unlike the thief, counting the figures that he saw just once never singles out the thief, and within a spell, only at the marrow table does anyone come or go between two looks.
- A player who finds the thief by comparing opposite glimpses has earned it, so cases that allow it, such as case 11, are still dealt.
- Questions and hints are free and unlimited. A hint comes only for the word `hint`, or a bare plea such as `I'm stuck`. A second hint at the same point gives the reasoning, but no hint names the thief. A hint may cite something that hasn't been asked about, and doesn't put it in the notebook.
- A question is read by its key words, and each answer says what it's about. A line that names guests shows the packet of each, in the order that `packets` has them.
- Before or after a rock or a time is the nearest rock on that side, and for a spell or a bump, the nearest spell. Where there's none, he gives the "ten minutes" answer. If the question names something seen, he tells every glimpse of it on that side, or denies it.
- A denial of a sight for a time names the thing, as his heading does, and the rocks that he looked in: `rock 18`, `rocks 5 to 6`, or separate runs, earliest first, each joined by `or`. Each thing gets its own paragraph, even if he denies them all: landmarks, then boots, habits, heights and sacks. If the time has no rock in it, he gives just the "ten minutes" answer, once. A denial of bumps, or one with no time, names no rocks.
- Whenever he denies a landmark for a time, the hedge included, he adds "But people will stand in front of things.", whether or not anyone hid it.
- `after A and before B`, or `in A after B`, is all of the time that they share. Asked who bumped him before or after, he leaves out a bump on the wrong side, and with none left says "Not before that." or "Not after that."
- `after A until B` and `from just after A to B` are `after A and before B`, with B itself included. `till` and `through` do as `until` and `to`, and `just` may be `right`, `shortly` or left out. Without the `from`, as in `after rocks 1 to 6`, it's after the whole range.
- When `before the bump` or `after the bump` ends a question about what he saw in a spell, at a rock or at a time, he answers as if those three words weren't there. They still count if the line names no time, or asks about bumps, scuffs or his bearing, or for `explain`.
- `A to B`, `A-B` and `between A and B` answer as listing everything from the earlier end to the later would, and so do `through` and `until`, except about who bumped him. A time needn't fall on a rock, and a range with no rock in it gets the "ten minutes" answer. If the ends are of different kinds, it's the rocks from one to the other. The bumps between two spells are just those.
- Asked what or whom he saw, what happened, or whether he saw something, `between` two different bumps in either order, he answers as for after the earlier and before the later. Any other range of bumps tells the bumps, and so does a line that also asks who bumped him.
- Asked who bumped him in a range of rocks or times, he tells only the bumps that could have fallen inside it, or says "Not in that time." A bump could have fallen at any minute between two spells, so the range needs no rock in it. That goes for `after A and before B` too, and for a range whose ends are of different kinds.
- Both ends of a range count the same thing, so `between 3 and 8` is rocks 3 to 8, or bumps in a question about bumps, though a bare 3 would be o'clock. It's o'clock only if the other end is a time, or is from 1 to 6.
- A number goes with its noun, and `at 3` is three o'clock. So is a bare number from 2 to 5 after `before`, `after` or `between`, unless the line says what it counts. Without `pm`, 10:00 and 11:00 are in the morning. Asked about a rock or a spell, the scuff is that spell's, and the bumps are those on either side of it.
- The small man is the gnome. Asked what he saw on the lawn or at the stalls, with nothing more exact in the line, he answers as for rocks 1 to 6, or 7 to 12.
- `did you see a …` or `an …`, with nothing that he recognizes, gets "Gladstone blinks", and adds nothing to the notebook. If he recognizes a place or a time, as in `did you see a dog on the lawn?` or `… at 3:10?`, he tells those rocks. `what did you see?` tells the next spell.
- With the packets, a guest or a landmark, `inspect` does as `examine` does. Otherwise it shows the scuffs.
- The notebook accepts a wrong bearing without comment. Only a hint points it out.
- An accusation is `accuse` or `I accuse`, perhaps `the`, then one guest's surname, title or both, and perhaps one of a few set charges, such as `of theft` or `of stealing the marrow`. Mr and Mrs need their surnames. With any other word, or any mark but `.` and `!`, it doesn't count, and the constable says how to accuse.
- An order is a set phrase, such as `face 2 north-east`, `in spell 2 he faced south`, `erase 2` or `quit`. With any other word, or any mark but `. , : ! - "`, it changes nothing.
- `carry` is an order too: then a number, `to` and a number, each perhaps after `spell`. Any other line whose first word is `carry` changes nothing and is told the form, unless its second word is `on`, which makes it an ordinary question.
- A carry gets the first answer that applies: a spell is out of range; the spells aren't neighbours; the first has no bearing; the bump between them isn't in the notebook, even if a hint has cited it, which gets `You haven't heard bump N.`; he doesn't recall its swing exactly, whatever else would settle it; or the first spell's bearing, right or wrong, is turned by the swing, or back by it, and pencilled in just as by `face`. Only the last changes anything. Half a turn is exact.
- `confront` is an order too: then a guest, named as in an accusation, perhaps `with`, perhaps `rock`, and a number. Any other line that begins with those letters, even `confronting` or `confront hint`, changes nothing and is told the form. So is one that names someone who isn't at this fête, whatever its number.
- A confrontation gets the first answer that applies: the rock isn't in the notebook; it showed nobody; its spell has no bearing; by that bearing, right or wrong, the figure is at some guest's position and has that guest's mark; the guest lacks the figure's mark, and is crossed off; or the guest repeats the packet's quotation. Only crossing off changes anything, and every rock that crosses a guest off is remembered.
- `lineup` shows each guest as a suspect, or with the lowest rock that crosses them off. While anyone is crossed off, `notes` ends with it. Guests are always listed in the packets' order.
- Changing or erasing a bearing cancels every crossing-off by that spell's rocks, and the answer names any guests whom that frees. Putting the bearing back doesn't restore them, and pencilling the one that's already there cancels nothing.
- A guest is ruled out only by a crossing-off whose bearing is true. A right accusation is PROVED if the other five are ruled out, even if a wrong bearing has crossed off the thief too. Otherwise it's NOT PROVED, and all who are left are named. After a wrong one, I'm told the lowest rock that crossed off the thief, if any did. Every ending counts the hints given, repeats included.
- `quit` or the end of the input leaves the case open, and doesn't give the answer. Nothing is saved.
- Case numbers start at 1, and a random one is at most 9999. Every number keeps the case that it deals now, so how cases are drawn mustn't change.
- The exit code is 0 however the game ends, 2 for a bad argument, 1 if the input can't be read, and 101 if the output can't be written.
