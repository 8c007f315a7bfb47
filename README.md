# The Witness Was Upside Down
Solve a garden fête theft by questioning a truthful tortoise, who saw it all in glimpses while rocking himself off his back. It's a terminal game that reads and prints whole lines.

    stet build    # writes tmp/main
    tmp/main      # a case at random
    tmp/main 7    # case 7, which is the same every time

Work out which way he faced between each bump and the next, and his nonsense turns into a map. Someone on that map is standing where no alibi puts them. These lines make a start:

    rules
    what happened first?
    what do you mean?
    did you see green boots?
    inspect the scuffs
    packets
    face 1 north
    map
    notes
    hint

When you're sure, type `accuse` and a surname. You get one go. `help` lists everything, and `quit` leaves.

## What's proved
These are about the facts of a case, before they're put into words.
- **The tortoise never lies.** Each glimpse shows who or what was at the spot that he looked at, and each scuff and remembered bump agrees with the ways he faced. His rocks go to opposite sides by turns, and never reach less far than before.
- **Exactly one guest fits.** The real thief fits the evidence, and no innocent guest does, whichever ways he's supposed to have faced. Only the true facings fit.

## What's checked on every deal
- **You needn't guess.** A case is dealt only if a solver can finish it from the evidence alone, fixing one facing at a time without trial and error. That solver's conclusions are proved to be right, which is how we know that one guest fits. That a deal soon finds such a case is only tested.

## What's only tested
- The wording, the packets and the map, and that left and right are what the rules say. A test player who has only the printed text tries every story in hundreds of cases, and finds just one that fits.
- That hints lead to the true bearings, and that the notebook shows only what you've asked for.
- Understanding your questions, and taking nothing doubtful for an accusation.
- The verdict and the retelling.

## Where things are
| In src/ | Job |
|-|-|
| compass, rocking, garden, villagers, guests | The world |
| afternoon, evidence | What happened, and what can be found out about it |
| staging, deduction, mystery | Making up a case, solving it, and dealing it if it's fair |
| wording, request, topics | Reading the player's line |
| inquiry, notebook, hints | Play, which is given the evidence and never the truth |
| briefing, testimony, scuffs, packets, plan, story, page | What's printed |
