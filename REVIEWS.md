# Reviews
Each review tells of the commit that it names. Since then, bugs 1, 2 and 4 of the first have been mended, and of the second, bug 1 and the `before the bump` and `after the bump` of bug 5. The owner has left the other misreadings, which README.md gives as limits.

## 2027-01-06, at 017ba6d
I read the code and its claims, and played the built program.

I found nothing wrong in the puzzle itself. In cases 1 to 150, I carried all eight bearings both ways over every bump, and checked the answers against the retelling. Confronting every guest with every rock, by true bearings, earned PROVED in each. 200,000 random lines of key words, lines of a megabyte, CR LF, bytes that aren't UTF-8, bad arguments, a full output device and the game piped into itself gave no panic, and no line took over two seconds.

The bugs are all in answers to questions. Each input is the first line typed, in case 7 unless it says otherwise. The rules are those of NOTES.md.

### Bugs, worst first
1. **He denies the theft.** `did you see anyone at the marrow table after 3:00?`
   - Right: rock 12 among the people that he saw, or at least the warning that he gives when there's no time in the line, "Someone may have been in front of it." At 3:50 he saw Lady Tansy at that table. SPEC.md says that he never lies, and rule 8 that he never denies a thing that he saw.
   - Got: only `"Not after that."` `… before 4:00?` gets `"Not before that."`, and `did you see anyone by the bandstand after 3:00?` is denied too, despite rocks 8 and 10. With `after 2:50`, the marrow question gets the flat denial in 294 of cases 1 to 500, though he glimpses the theft in every one.
2. **`after A until B` is answered for after B.** `did you see green boots after 2:10 until 2:50?`
   - Right: rocks 4 and 5, as for `after 2:10 and before 2:50`. Rock 5 shows the thief. He knows both `after` and `until` (rules 7 and 8).
   - Got: `"Not after that."` Likewise `what did you see from just after 2:30 to 3:00?` tells only rock 8, at 3:10.
3. **He denies a sight that's put in his own words.** In case 1, `did you see someone hanging by the feet after 2:50?`
   - Right: rock 7, at 3:00, which he tells as "someone hanging by the feet, with their head poking out below a nest of feathers". README.md says that he knows what he saw "in his words or yours" (and rule 8).
   - Got: `"Not after that."` Without the time, he tells only the boots, and leaves rock 7 out.
4. **Asked what he saw between two bumps, he tells no glimpse.** `what did you see between bump 1 and bump 2?`, or `did you see green boots between bump 1 and bump 2?`
   - Right: rocks 5 to 7, as for `after bump 1 and before bump 2`. README.md says "A range tells every glimpse in it" (and rule 7). NOTES.md has a range answer as its listing, but these ask what he saw.
   - Got: bumps 1 and 2, and nothing else, so the thief's boots at rock 5 are missed.
5. **Beside `before` or `after`, a spell is dropped if it's an ordinal or the last of a list.** NOTES.md says that `in A after B` is the time that they share (and rule 7).
   - `what did you see in the third spell after 2:10?` Right: rocks 8 to 10, as for `in spell 3`. Got: only rock 3, which is in spell 1.
   - `did you see green boots in the third spell after 2:10?` Right: `"Not in that time."` Got: rocks 4 and 5, from spells 1 and 2.
   - `what did you see in spells 3 and 4 after 3:20?` Right: rocks 10 to 13, as for `spells 3 to 4`. Got: rocks 8 to 10, so two are too early and spell 4 is missing.
6. **Asked who bumped him before a bump, he tells that same bump.** `who bumped you before bump 2?`
   - Right: bump 1, as for `who bumped you before rock 7?` NOTES.md says that he leaves out a bump on the wrong side (and rule 7).
   - Got: rocks 5 to 7 and bump 2, and no bump 1.

### For the owner to decide
- **Words that he skips can lose the thief.** README.md names this limit. `did you see green boots since 2:30?` tells only rock 4, and misses the thief at rock 5. `… earlier than 3:00?` tells only the rock at 3:00. `the first three rocks` tells rocks 1 and 3, and `rocks 1—6`, with a long dash, tells 1 and 6. Nothing but the headings shows that he misunderstood.
- **`what do you mean?` can translate the wrong glimpse.** After `rock 1` and `rock 7`, `what do you mean by the hammock?` gets "Rock 7, that'd be the coconut shy." After `spells 1 and 2`, `what do you mean?` covers only spell 2.
- **Someone can come or go between two looks, away from the marrow table.** NOTES.md says that nobody does, but that holds only within one spell. In case 5, rock 3 shows the east wheelbarrow, and rock 6 the thief's boots in front of it. 144 of cases 1 to 500 have such a pair. It takes the turn between the spells to notice, so it may be only NOTES.md that needs changing.
- **A minus sign is skipped in an order.** `carry -1 to 2` carries spell 1's bearing, where the ticket has an answer for a spell out of range. NOTES.md allows the mark.
- **The open question stands.** `face 1 north` and then `carry 1 to 2` gets `You haven't heard bump 1.`, which the ticket doesn't list. It gives nothing away, and changes nothing.

## 2027-01-06, at dfda916
A second look at the same code, where the review above didn't go. Its bugs aren't repeated here.

I found nothing wrong in the hints, the map or the start of a game. In cases 1 to 1000, I began from random bearings and followed the hints to the end. Each bearing offered agreed with the retelling and followed from the reasons given, and the last hint listed just the thief's three trips. With all 18 rocks placed by arbitrary bearings, the map lost none and kept its frame. The largest case number, a byte order mark and a line that arrives in two pieces all work.

I also asked about 150 questions by hand, with two subjects, ordinals, spoken times, or `before` and `after` in other places. The bugs are all there. Each input is the first line typed, in case 7 unless it says otherwise. The rules are those of NOTES.md.

### Bugs, worst first
1. **`after the bump` or `before the bump` makes him deny what he saw in the spell that's named.** `did you see green boots in spell 2 after the bump?`
   - Right: rock 5, the thief, as for `in spell 2 after bump 1`. Rule 8 says that he never denies a thing that he saw in the time asked about.
   - Got: only `"Not after that."` So does `… at 2:40, after the bump?`, and `did you see red boots in spell 2, before the bump?` gets `"Not before that."`, despite rock 6. In 339 of cases 1 to 500 the thief's boots are seen after spell 1, and asking for that colour and spell in this way gets the denial in 330.
2. **Two things, each with its own time, are denied.** `did you see red boots before 3:10 and someone knitting after 3:00?`
   - Right: rocks 6 and 9, which the two halves get when asked apart (rule 8). NOTES.md lets a question have two things in it.
   - Got: only `"Not in that time."` And `did you see green boots after 2:30 and a hammock before 3:00?` denies the deckchair by name, despite rocks 1 and 3.
3. **The colour of something else is given to the boots.** `did you see the green airship or any boots after 2:40?`
   - Right: rock 6, with its red boots, as for `did you see boots after 2:40?` "Green airship" is the notebook's own name for the marrow (rule 8).
   - Got: only `"Not after that."` `did you see a white trapeze or any boots?` denies white boots, and tells none of rocks 2, 4, 5 and 6.
4. **`first` and `last` bring a rock or a spell that wasn't asked about.** `in which spell did you last see green boots?`
   - Right: rock 5, in spell 2, or all three glimpses of them, as for `when did you last see green boots?`
   - Got: spell 6, which has no boots, and so reads as a false answer. `what was your first glimpse of red boots?` gets the hammock at rock 1, and not rock 6.
   - `what did you see first in spell 3?` tells all of spell 1 as well, and `what was the last rock of spell 2?` begins with rock 18. Rule 7 says that nothing is added from outside the stretch.
5. **Asked what he saw at a rock or in a spell, he tells no glimpse if the line mentions a bump.** `what did you see in spell 2 before the bump?`
   - Right: rocks 5 to 7, as for `in spell 2 before bump 2` (rule 7).
   - Got: only bump 1. `what did you see at 3:10, after the bump?` gets only bump 3, and `what did you see in spell 2, and who bumped you?` only bumps 1 and 2. This is like bug 4 above, but needs no range.
6. **`before or during` loses the before.** `did you see green boots before or during spell 2?`
   - Right: rocks 2, 4 and 5, as for `during or before spell 2` (rule 7).
   - Got: spell 2 alone. Likewise `what did you see before or at 2:40?` tells rock 5, where `at or before` tells 4 and 5.
7. **Some times are taken for rock numbers.** `what did you see at about 3?`
   - Right: rock 7, at 3:00. README.md says that he skips other words, and NOTES.md that `at 3` is three o'clock.
   - Got: rock 3, at 2:20. `what did you see between ten and twenty past three?` tells rocks 9 and 10, for 8 and 9. `what did you see at 2, 3 and 4 o'clock?` tells rocks 1, 3 and 13, for 1, 7 and 13.
8. **The second tuba is taken for bump 2.** In case 1, `when did the second tuba bump you?`
   - Right: bump 5, of which he says "I was struck by the second tuba", or all five bumps, as for `when did the tuba bump you?`
   - Got: only bump 2, which was someone else.

### For the owner to decide
- **Refusing a hint takes one.** `no more hints please` and `how many hints have I taken?` each give a hint, which can't be taken back and counts in the ending. NOTES.md allows it, since the word is there.
- **`what happened next?` can go backwards.** After `spell 3` it tells spell 1, the earliest that's unheard. So does `what happened after that?` after `rock 8`.
- **A repeated glimpse gives away the earlier one, which isn't noted.** `rock 4` says "the same as at 2:10: green boots", but the notebook has rock 2 as not asked, and confronting with it gets `You haven't heard rock 2.` Rule 9 could be read either way.
- **More words that he skips or mistakes.** `what did you see at half three?` tells rock 3, at 2:20. `did you see green boots on or after rock 5?` leaves rock 5 out, and gets `"Not after that."` `did you see a person?` gets a blink, and `did you see a lady in green boots?` gets only Lady Tansy's packet.
