# Reviews

## 2027-01-06, at 017ba6d
I read the code and its claims, and played the built program.

I found nothing wrong in the puzzle itself. In cases 1 to 150, I carried all eight bearings both ways over every bump, and checked the answers against the retelling. Confronting every guest with every rock, by true bearings, earned PROVED in each. 200,000 random lines of key words, lines of a megabyte, CR LF, bytes that aren't UTF-8, bad arguments, a full output device and the game piped into itself gave no panic, and no line took over two seconds.

The bugs are all in answers to questions. Each input is the first line typed, in case 7 unless it says otherwise. The rules are those of NOTES.md.

### Bugs, worst first
1. **He denies the theft.** `did you see anyone at the marrow table after 3:00?`
   - Right: rock 12 among the people that he saw, or at least the warning that he gives when there's no time in the line, "Someone may have been in front of it." At 3:50 he saw Lady Tansy at that table. SPEC.md says that he never lies, and rule 8 that he never denies a thing that he saw.
   - Got: only `"Not after that."` `… before 4:00?` gets `"Not before that."`, and `did you see anyone by the bandstand after 3:00?` is denied too, despite rocks 8 and 10. With `after 2:50`, the marrow question gets the flat denial in 294 of cases 1 to 500, though he glimpses the theft in every one.
2. **`after A until B` is answered for after B.** `did you see green boots after 2:10 until 2:50?`
   - Right: rocks 4 and 5, as for `after 2:10 and before 2:50`. Rock 5 shows the thief. He knows both `after` and `until` (rules 7 and 8).
   - Got: `"Not after that."` Likewise `what did you see from just after 2:30 to 3:00?` tells only rock 8, at 3:10.
3. **He denies a sight that's put in his own words.** In case 1, `did you see someone hanging by the feet after 2:50?`
   - Right: rock 7, at 3:00, which he tells as "someone hanging by the feet, with their head poking out below a nest of feathers". README.md says that he knows what he saw "in his words or yours" (and rule 8).
   - Got: `"Not after that."` Without the time, he tells only the boots, and leaves rock 7 out.
4. **Asked what he saw between two bumps, he tells no glimpse.** `what did you see between bump 1 and bump 2?`, or `did you see green boots between bump 1 and bump 2?`
   - Right: rocks 5 to 7, as for `after bump 1 and before bump 2`. README.md says "A range tells every glimpse in it" (and rule 7). NOTES.md has a range answer as its listing, but these ask what he saw.
   - Got: bumps 1 and 2, and nothing else, so the thief's boots at rock 5 are missed.
5. **Beside `before` or `after`, a spell is dropped if it's an ordinal or the last of a list.** NOTES.md says that `in A after B` is the time that they share (and rule 7).
   - `what did you see in the third spell after 2:10?` Right: rocks 8 to 10, as for `in spell 3`. Got: only rock 3, which is in spell 1.
   - `did you see green boots in the third spell after 2:10?` Right: `"Not in that time."` Got: rocks 4 and 5, from spells 1 and 2.
   - `what did you see in spells 3 and 4 after 3:20?` Right: rocks 10 to 13, as for `spells 3 to 4`. Got: rocks 8 to 10, so two are too early and spell 4 is missing.
6. **Asked who bumped him before a bump, he tells that same bump.** `who bumped you before bump 2?`
   - Right: bump 1, as for `who bumped you before rock 7?` NOTES.md says that he leaves out a bump on the wrong side (and rule 7).
   - Got: rocks 5 to 7 and bump 2, and no bump 1.

### For the owner to decide
- **Words that he skips can lose the thief.** README.md names this limit. `did you see green boots since 2:30?` tells only rock 4, and misses the thief at rock 5. `… earlier than 3:00?` tells only the rock at 3:00. `the first three rocks` tells rocks 1 and 3, and `rocks 1—6`, with a long dash, tells 1 and 6. Nothing but the headings shows that he misunderstood.
- **`what do you mean?` can translate the wrong glimpse.** After `rock 1` and `rock 7`, `what do you mean by the hammock?` gets "Rock 7, that'd be the coconut shy." After `spells 1 and 2`, `what do you mean?` covers only spell 2.
- **Someone can come or go between two looks, away from the marrow table.** NOTES.md says that nobody does, but that holds only within one spell. In case 5, rock 3 shows the east wheelbarrow, and rock 6 the thief's boots in front of it. 144 of cases 1 to 500 have such a pair. It takes the turn between the spells to notice, so it may be only NOTES.md that needs changing.
- **A minus sign is skipped in an order.** `carry -1 to 2` carries spell 1's bearing, where the ticket has an answer for a spell out of range. NOTES.md allows the mark.
- **The open question stands.** `face 1 north` and then `carry 1 to 2` gets `You haven't heard bump 1.`, which the ticket doesn't list. It gives nothing away, and changes nothing.
