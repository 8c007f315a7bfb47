# The Witness Was Upside Down
Solve a garden fête theft by questioning a truthful tortoise, who saw it all in glimpses while rocking himself off his back. It's a terminal game that reads and prints whole lines.

    stet build    # writes tmp/main
    tmp/main      # a case at random
    tmp/main 7    # case 7, which is the same every time

Work out which way he faced between each bump and the next, and his nonsense turns into a map. Someone on that map is standing where no alibi puts them. These lines make a start:

    rules
    what happened first?
    what do you mean?
    did you see green boots?
    did you see green boots after 2:30?
    rocks 1 to 6
    inspect the scuffs
    packets
    face 1 north
    map
    notes
    hint

When you're sure, type `accuse` and a surname. You get one go. `help` lists everything, and `quit` leaves.

## Carrying a bearing
The notebook can turn a bearing by a bump for you. In case 7, this pencils in spell 2 as south-west:

    bump 1
    face 1 north
    carry 1 to 2

`carry 2 to 1` goes backwards, and `spell` may come before either number. The spells have to be neighbours, you have to have heard the bump between them, and he has to recall its swing exactly. It takes your bearing, right or wrong, and replaces the second spell's just as `face` would.

## Building a case
Once you've heard of a figure and pencilled in its spell, confront a guest with it. In case 7:

    rock 5
    face 2 south-west
    confront burdock with rock 5
    lineup

If by your bearing no packet accounts for the figure, a guest who doesn't look like it is crossed off. `with` and `rock` are optional. `lineup` shows who is left, and so does `notes` while anyone is crossed off.

The guests take your bearing on trust, so a wrong one can cross off anybody, even the thief. Changing or erasing a bearing cancels what that spell's rocks crossed off.

You can accuse anyone at any time, but the ending says PROVED only if you name the thief and have crossed off the other five by true bearings. It also counts your hints.

## What he understands
He goes by key words, and can't understand all English. He knows:
- rocks, spells, scuffs and bumps, by number or by the clock, as in `rock 8` or `ten to three`
- ranges of those, as in `scuffs 1-3` or `between 3:05 and 3:35`, and `before` or `after` just ahead of one
- `after 2:10 until 2:50`, which includes 2:50, and what he saw `between bumps 1 and 2`
- the things that he saw, in his words or yours, and the lawn and the stalls
- the guests' names, which bring their packets, as in `compare tansy and borage`

That's the limit: he skips other words, and answers what's left. So `not`, `except` and `since` do nothing, and `before the theft` doesn't narrow a question. `did you see a dog?` gets a blink, but `did you see the dog?` tells the next spell. A range of rocks, spells or times tells every glimpse in it, whatever else you name, or if you ask who bumped him, the bumps that could have fallen inside it. And `who did you see at the stalls?` tells everyone that he saw anywhere.

He also misreads these:
- Two things share all the times in the line, so ask about `boots after 2:30` and `a hammock before 3:00` separately. Any colour in the line goes to the boots, and `someone hanging by the feet` is boots too.
- Beside `before` or `after`, `the third spell` is dropped, and so is the last of `spells 3 and 4`. `before or during` loses the before, and `on or after` the on.
- `first`, `last` and `second` pick a rock, spell or bump, even in `in which spell did you last see boots?` or `the second tuba`.
- `at about 3`, `half three` and `between ten and twenty past three` have a time taken for a rock's number. `the first three rocks` and `1—6`, with a long dash, aren't ranges.
- `who bumped you before bump 2?` tells spell 2 and bump 2. A line that asks both what he saw and who bumped him gets just the bumps.
- `a lady` brings Lady Tansy's packet, and `a person` a blink. Any line with `hint` in it takes one.
- `what happened next?` tells the earliest spell that you haven't heard, and `what do you mean by the hammock?` translates the latest glimpses, whatever they were.

You can tell what he took you to mean. Each glimpse is headed with its rock and time, and a denial shows what he understood, by naming the thing and the rocks that he looked in:

    "Someone in green boots? Not in rocks 6 to 18."

A person hides the landmark behind them, and `anyone at the marrow table` asks only about the table. So whenever he denies a landmark for a time, he adds "But people will stand in front of things.", whether or not anyone did.

## What's proved
The proofs cover what the game works out. Unless a rule says otherwise, three things around that are only tested: reading your line, passing each step's answer to the next, and the words that are printed.
- **His evidence is true.** Each glimpse shows who or what was at the spot that he looked at, and each scuff and remembered bump agrees with the ways he faced. His rocks go to opposite sides by turns, six each to the lawn, the stalls and the hedge. His left is a quarter turn clockwise from his head.
- **The afternoon is as the story tells it.** No two guests share a name or a position, and every bump turns him. Only the thief moves, and is glimpsed away on the lawn, at the marrow table and at the hedge, in that order. At most two scuffs are trampled.
- **Only an accusation counts as one.** A line counts just if it has no question mark, and is a set opening such as `I accuse`, one guest's name and perhaps a set charge such as `of theft`. The ending comes once, for that guest, and for no other line. The lists of set phrases, and splitting a line into words, are only tested.
- **A question costs nothing.** A line with a question mark never ends the game, or changes a bearing or who is crossed off. For a question without its mark, that's only tested. Reading a line can't crash the game.
- **He doesn't deny what he saw, if he understood you.** Looking for a thing in a stretch of time, he finds every glimpse of it there, and the notebook gains just those. Whatever you type, a denial that names rocks names just those that he looked in, and none of them shows the thing. Which sights count as that thing is only tested. So are which thing and time he takes you to mean, and those can go wrong, as above.
- **A denial for a time gives nothing away.** Its words depend only on the thing and the rocks, and not on what those rocks did show, so they can't tell you whether someone hid a landmark. It adds nothing to the notebook.
- **The verdict is true.** Its last line says whether you were right, and names the real thief. The ending can't crash.
- **The notebook and the map show nothing unasked.** Their text doesn't depend on any glimpse, scuff or bump that isn't noted, though the notebook always shows which rocks fall in which spell. The map puts each noted glimpse at the spot that your bearing gives, right or wrong. That just what you were told gets noted is only tested.
- **Carrying is sound.** A bearing is carried just when the spells are neighbours, the first has one, and you've heard the bump between them, which he recalls exactly. Otherwise nothing changes, and which refusal you get is only tested. A true bearing carries to a true one, and a wrong one to a wrong one. Carrying it straight back leaves it as it was. Only the second spell's bearing can change, which cancels just that spell's crossings-off.
- **Carrying and confronting give nothing away.** What comes of a carry, a guest's answer and the lineup don't depend on any glimpse, scuff or bump that isn't noted.
- **A crossing-off has its grounds.** Confronting crosses a guest off just when you've heard the rock, and by your bearing it shows a figure that no packet accounts for, with a mark that the guest lacks. Which of the other answers you get is only tested. Changing or erasing a bearing cancels just that spell's crossings-off, and none ever outlasts its grounds.
- **True bearings are fair.** With all six, and every rock heard, each innocent guest can be crossed off. No rock whose bearing is true can cross off the thief.
- **PROVED is earned.** You get it just when you name the thief, and have crossed off each other guest by a true bearing. The glimpses that you've heard and the bearings that you have right are then enough to rule out everyone else. NOT PROVED picks out just the innocent guests who are left, and a bearing that's blamed for crossing off the thief really is wrong. The count of hints is only tested.
- **The constable's bearings are right.** Until your six bearings are right, he offers a true one that you lack, and doubts just your earliest wrong one. A hint can't crash the game. The reasons that he gives, and his last hint, about the figures that no packet accounts for, are only tested.

## What's checked on every deal
A deal draws cases until one passes its checks. It's proved that a case which passes has each of these. That a deal soon finds one is only tested, on every case up to 9999 and some beyond.
- **Exactly one guest fits.** The real thief fits the evidence, and no innocent guest does, whichever ways he's supposed to have faced. Only the true facings fit.
- **You needn't guess.** Whichever true facings you've found so far, another follows directly from its spell's scuff and landmarks, and the bumps beside it. With all six, a single glimpse clears each innocent guest, and none clears the thief.
- **You need the scuffs for that.** Without them, those steps come to a stop. Trying every story may still find the thief.
- **Two shortcuts are closed.** On the lawn, at the stalls and at the hedge, he sees someone who looks unlike the thief. Within a spell, only at the marrow table does anyone come or go between two looks at one spot. Between looks in different spells, that can happen elsewhere too.

## What's only tested
Most of these use a test player who has only the printed text, on 50 to 200 numbered cases, on drawn ones, or on both.
- The wording, the packets and the map. That player tries every story, and finds just one that fits.
- That the notebook, the map, the constable's translations and the answers about a thing all agree with the tortoise's words.
- That the retelling has who stood where, and each deed's time and place, and that the reason given for a wrong accusation is true.
- That counting the figures doesn't pick out the thief. Comparing opposite glimpses sometimes does, and that's allowed.
- That the notebook notes just what you've been told, and that no hint names a guest. The build also refuses code in play that deals a case, calls `solve` or tells the story.
- That the guests' answers, the lineup, who is back under suspicion and the paragraph after the verdict are what that player works out by hand, after any moves.
- That a carry gives the bearing, or the refusal, which that player works out from his words about the bump.
- That a denial, read back from his words, is true however jumbled the question, and that every landmark's has the warning.
- That `after A until B`, `between` two bumps and a closing `after the bump` are answered as their plainer forms are.
- That a range answers as its listing would, or with just the bumps that could have fallen inside it, that before and after find the nearest rock or spell, and that every guest you name gets a packet.
- Understanding your questions, and that no answer panics. That no slip of one key in `accuse NAME` accuses someone else, and that sample orders to pencil, erase or quit survive a slip or do nothing, and that no slip in a sample carry names other spells.

## Where things are
| In src/ | Job |
|-|-|
| compass, rocking, garden, villagers, guests | The world |
| afternoon, evidence | What happened, and what can be found out about it |
| staging, deduction, mystery | Making up a case, solving it, and dealing it if it's fair |
| wording, request, accusation, orders, clock, phrases, parts, stretches, topics | Reading the player's line |
| inquiry, notebook, carrying, confrontation, hints | Play, which is given the evidence and never the truth |
| briefing, testimony, runs, scuffs, packets, plan, story, page | What's printed |
