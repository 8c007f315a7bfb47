# The Witness Was Upside Down
This is a detective game for the terminal. The prize marrow has been stolen from a village fête, and one of six guests took it. Your only witness is Gladstone, a truthful tortoise who spent the afternoon on his back and saw everything upside down. You type questions, work out which way he was facing, and find the guest whose alibi is false. Every case can be solved without guessing.

    stet build    # writes tmp/main
    tmp/main      # plays a case at random
    tmp/main 7    # plays case 7, which is the same every time

## The game's words
- A **rock** is one tip of his shell. He lay in the middle of the lawn and rocked 18 times, to his left and his right by turns, every ten minutes from 2:00.
- A **glimpse** is the one spot that a rock showed him, straight out to that side. His first six rocks reached the lawn, the next six the stalls, and the last six the hedge.
- A **landmark** is the thing at a spot, such as a deckchair. A person hides the landmark behind them, and shows just one **mark**: boots on the lawn, a habit such as knitting at the stalls, or a height at the hedge.
- A **bump** is a knock from a passer-by, which spun him where he lay. There were five, and he may recall all of a bump's swing, part of it or none of it.
- A **spell** is a run of rocks with no bump among them, so he faced one way throughout. There were six.
- A **scuff** is the line that a spell's rocking left in the grass, running from his left to his right. Up to two have been trampled.
- A **bearing** is the compass point where you think that his head pointed in a spell. You pencil it into your notebook. Being on his back swaps his sides, so with his head to the north, his left is east.
- A **packet** is a guest's alibi, printed as a seed packet. It gives the guest's three marks and position. The innocent guests stayed at their positions all afternoon, so a figure that no packet accounts for is the thief.

## An example
This is a start on case 7. The lines that you type are marked with `>`, though the game shows no prompt.

```text
> what did you see at 2:00?
Rock 1 at 2:00, in spell 1
    "I tipped a little to my left, and saw a striped hammock that bulged up
    towards the lawn, for napping underneath."

> what do you mean?
Constable Dock bends over, and considers it from between his knees.
    "Rock 1, that'd be a deckchair."

> scuff 1
You kneel on the lawn. Each spell of rocking left one scuff, which runs from
his left to his right, and doesn't say which was which.

  Spell 1  (-)  a faint graze, running east and west
```

So his left was east or west. The `map` has a deckchair to the east and none to the west, which means that his head pointed north.

```text
> face 1 north
You pencil it in.

SPELL 1   scuff: E-W   facing: north
   1  left  lawn    striped hammock      -> E  deckchair
   2  (not asked)
   3  (not asked)
   4  (not asked)

> bump 1
Bump 1, between spells 1 and 2
    "I was struck by a Morris dancer. My head swung three eighths of a turn to
    the right."

> rock 5
Rock 5 at 2:40, in spell 2
    "I tipped a little to my left, and saw green boots hanging from the lawn,
    with legs dropping out."

> carry 1 to 2
You pencil it in.

SPELL 2   scuff: not inspected   facing: south-west
   5  left  lawn    green boots          -> NW bucket
   6  (not asked)
   7  (not asked)
```

Nobody's packet gives the north-west bucket, so the thief wears green boots. Major Burdock's are red.

```text
> confront burdock with rock 5
"Someone in green boots? Read my packet," says Major Burdock, and is crossed
off.
```

## How to play
1. **Gather the evidence.** `what happened next?` tells a spell, `scuffs` shows the scuffs, and `packets` shows the alibis. `notes` shows what you've found out so far.
2. **Work out each spell's bearing** from its scuff, its landmarks and the bumps. `face 1 north` pencils one in, and `erase 1` rubs it out. `map` then shows where your bearings put his glimpses.
3. **Carry a bearing over a bump,** if you'd like the notebook to do the turning. `carry 1 to 2` goes forwards, and `carry 2 to 1` goes backwards. The spells have to be neighbours, you have to have heard the bump between them, and he has to recall its swing exactly. It takes your bearing, right or wrong, and replaces the second spell's just as `face` would.
4. **Confront the guests** with a figure, once you've heard of it and pencilled in its spell. If by your bearing no packet accounts for the figure, a guest who doesn't look like it is crossed off, and `lineup` shows who is left. The guests take your bearing on trust, so a wrong one can cross off anybody, even the thief. Changing or erasing a bearing cancels what that spell's rocks crossed off.
5. **Accuse someone** by typing `accuse` and a surname. You can do that at any time, but you get one go, and then the true story is told whether you were right or wrong. The ending says PROVED only if you name the thief and have crossed off the other five by true bearings.

If you're stuck, `hint` gives a nudge, and a second `hint` at the same point gives the reasoning. The ending counts your hints. `rules` explains the puzzle, `help` lists all that you can type, and `quit` leaves.

## What he understands
He goes by key words, and can't understand all English.
- You can name rocks, spells, scuffs and bumps by number or by the clock, as in `rock 8` or `ten to three`.
- You can give a range of those, as in `scuffs 1-3` or `between 3:05 and 3:35`, or put `before` or `after` just ahead of one.
- You can ask what he saw `after 2:10 until 2:50`, which includes 2:50, or `between bumps 1 and 2`.
- You can ask about the things that he saw, in his words or yours, as in `did you see green boots after 2:30?`, and about the lawn and the stalls.
- You can name guests to see their packets, as in `compare tansy and borage`.

You can tell what he took you to mean. Each glimpse is headed with its rock and time, and a denial shows what he understood, by naming the thing and the rocks that he looked in:

    "Someone in green boots? Not in rocks 6 to 18."

A person hides the landmark behind them, and `anyone at the marrow table` asks only about the table. So whenever he denies a landmark for a time, he adds "But people will stand in front of things.", whether or not anyone did.

## Limits
He skips the words that he doesn't know, and answers what's left. So `not`, `except` and `since` do nothing, and `before the theft` doesn't narrow a question. `did you see a dog?` gets a blink, but `did you see the dog?` tells the next spell. A range of rocks, spells or times tells every glimpse in it, whatever else you name, or if you ask who bumped him, the bumps that could have fallen inside it. And `who did you see at the stalls?` tells everyone that he saw anywhere.

He also misreads some questions:
- Two things share all the times in the line, so ask about `boots after 2:30` and `a hammock before 3:00` separately. Any colour in the line goes to the boots, and `someone hanging by the feet` is boots too.
- Beside `before` or `after`, `the third spell` is dropped, and so is the last of `spells 3 and 4`. `before or during` loses the before, and `on or after` the on.
- `first`, `last` and `second` pick a rock, spell or bump, even in `in which spell did you last see boots?` or `the second tuba`.
- `at about 3`, `half three` and `between ten and twenty past three` have a time taken for a rock's number. `the first three rocks` and `1—6`, with a long dash, aren't ranges.
- `who bumped you before bump 2?` tells spell 2 and bump 2. A line that asks both what he saw and who bumped him gets just the bumps.
- `a lady` brings Lady Tansy's packet, and `a person` a blink. Any line with `hint` in it takes one.
- `what happened next?` tells the earliest spell that you haven't heard, and `what do you mean by the hammock?` translates the latest glimpses, whatever they were.

Three more limits have to do with your orders and the notebook:
- A minus sign in an order is skipped, so `carry -1 to 2` carries spell 1's bearing.
- When he says that he saw "the same as at 2:10", that doesn't put the earlier glimpse in the notebook. You have to ask for it too.
- `confront` and `carry` must come first in the line, so `I confront tansy with rock 5` and `please carry 1 to 2` only tell rocks.

## What's proved
A proved rule holds for every input, and `stet prove --thorough` checks the proofs. They cover what the game works out. Unless a rule says otherwise, three things around that are only tested: reading your line, passing each step's answer to the next, and the words that are printed.
- **His evidence is true.** Each glimpse shows who or what was at the spot that he looked at, and each scuff and remembered bump agrees with the ways he faced. His rocks go to opposite sides by turns, six each to the lawn, the stalls and the hedge. His left is a quarter turn clockwise from his head.
- **The afternoon is as the story tells it.** No two guests share a name or a position, and every bump turns him. Only the thief moves, and is glimpsed away on the lawn, at the marrow table and at the hedge, in that order. At most two scuffs are trampled.
- **Only an accusation counts as one.** A line counts just if it has no question mark, and is a set opening such as `I accuse`, one guest's name and perhaps a set charge such as `of theft`. The ending comes once, for that guest, and for no other line. The lists of set phrases, and splitting a line into words, are only tested.
- **A question costs nothing.** A line with a question mark never ends the game, or changes a bearing or who is crossed off. For a question without its mark, that's only tested. Reading a line can't crash the game.
- **He doesn't deny what he saw, if he understood you.** Looking for a thing in a stretch of time, he finds every glimpse of it there, and the notebook gains just those. Whatever you type, a denial that names rocks names just those that he looked in, and none of them shows the thing. Which sights count as that thing is only tested. So are which thing and time he takes you to mean, and those can go wrong, as above.
- **A denial for a time gives nothing away.** Its words depend only on the thing and the rocks, and not on what those rocks did show, so they can't tell you whether someone hid a landmark. It adds nothing to the notebook.
- **The verdict is true.** Its last line says whether you were right, and names the real thief. The ending can't crash.
- **The notebook and the map show nothing unasked.** Their text doesn't depend on any glimpse, scuff or bump that isn't noted, though the notebook always shows which rocks fall in which spell. The map puts each noted glimpse at the spot that your bearing gives, right or wrong. That just what you were told gets noted is only tested.
- **Carrying is sound.** A bearing is carried just when the spells are neighbours, the first has one, and you've heard the bump between them, which he recalls exactly. Otherwise nothing changes, and which refusal you get is only tested. A true bearing carries to a true one, and a wrong one to a wrong one. Carrying it straight back leaves it as it was. Only the second spell's bearing can change, which cancels just that spell's crossings-off.
- **Carrying and confronting give nothing away.** What comes of a carry, a guest's answer and the lineup don't depend on any glimpse, scuff or bump that isn't noted.
- **A crossing-off has its grounds.** Confronting crosses a guest off just when you've heard the rock, and by your bearing it shows a figure that no packet accounts for, with a mark that the guest lacks. Which of the other answers you get is only tested. Changing or erasing a bearing cancels just that spell's crossings-off, and none ever outlasts its grounds.
- **True bearings are fair.** With all six, and every rock heard, each innocent guest can be crossed off. No rock whose bearing is true can cross off the thief.
- **PROVED is earned.** You get it just when you name the thief, and have crossed off each other guest by a true bearing. The glimpses that you've heard and the bearings that you have right are then enough to rule out everyone else. NOT PROVED picks out just the innocent guests who are left, and a bearing that's blamed for crossing off the thief really is wrong. The count of hints is only tested.
- **The constable's bearings are right.** Until your six bearings are right, he offers a true one that you lack, and doubts just your earliest wrong one. A hint can't crash the game. The reasons that he gives, and his last hint, about the figures that no packet accounts for, are only tested.

## What's checked on every deal
To deal a case, the game makes up afternoons from the case's number until one passes its checks. It's proved that a case which passes has each of these. That a deal soon finds one is only tested, on every case up to 9999 and some beyond.
- **Exactly one guest fits.** The real thief fits the evidence, and no innocent guest does, whichever ways he's supposed to have faced. Only the true facings fit.
- **You needn't guess.** Whichever true facings you've found so far, another follows directly from its spell's scuff and landmarks, and the bumps beside it. With all six, a single glimpse clears each innocent guest, and none clears the thief.
- **You need the scuffs for that.** Without them, those steps come to a stop. Trying every story may still find the thief.
- **Two shortcuts are closed.** On the lawn, at the stalls and at the hedge, he sees someone who looks unlike the thief. Within a spell, only at the marrow table does anyone come or go between two looks at one spot. Between looks in different spells, that can happen elsewhere too.

## What's only tested
A tested rule has held for the inputs that were tried, and `stet test --thorough --scripts` tries them again. Most of these tests use a test player who has only the printed text, on 50 to 200 numbered cases, on drawn ones, or on both.
- The wording, the packets and the map are enough to solve a case. That player tries every story, and finds just one that fits.
- The notebook, the map, the constable's translations and the answers about a thing all agree with the tortoise's words.
- The retelling has who stood where, and each deed's time and place. The reason given for a wrong accusation is true.
- Counting the figures doesn't pick out the thief. Comparing opposite glimpses sometimes does, and that's allowed.
- The notebook notes just what you've been told, and no hint names a guest. The build also refuses code in play that deals a case, calls `solve` or tells the story.
- The guests' answers, the lineup, who is back under suspicion and the paragraph after the verdict are what that player works out by hand, after any moves.
- A carry gives the bearing, or the refusal, which that player works out from his words about the bump.
- A denial, read back from his words, is true however jumbled the question, and every landmark's has the warning.
- `after A until B`, `between` two bumps and a closing `after the bump` are answered as their plainer forms are.
- A range answers as its listing would, or with just the bumps that could have fallen inside it. Before and after find the nearest rock or spell, and every guest you name gets a packet.
- He understands the questions described above, and no answer crashes the game.
- No slip of one key in `accuse NAME` accuses someone else. Sample orders to pencil, erase or quit survive a slip or do nothing, and no slip in a sample carry names other spells.
- The example on this page runs as shown.

## Where things are
SPEC.md is the owner's brief, and NOTES.md has the rules that must always hold, and the finer ones that this page leaves out.

| In src/ | Job |
|-|-|
| compass, rocking, garden, villagers, guests | The world |
| afternoon, evidence | What happened, and what can be found out about it |
| staging, deduction, mystery | Making up a case, solving it, and dealing it if it's fair |
| request, wording, accusation, orders | Reading a line as an accusation, an order or a question |
| questions, cues, bump_cues, topics | What a question is about, and which reading wins |
| clock, mentions, phrases, stretches, parts | What time it asks about, from its words down to rocks, spells and bumps |
| main, inquiry, notebook, carrying, confrontation, hints | Play. Main deals the case, and gives the rest the evidence and never the truth |
| briefing, testimony, denials, runs, scuffs, packets, plan, story, page | What's printed |

A module's tests are beside it, in a .tests file of the same name. Those that cross several modules are in ranges, before_after, bumps, agreement and lineup. The test player is in detective.tests, and has its own words and geometry so that it can't share the game's mistakes. The other shared helpers are in asking, naming, typing and sample.
