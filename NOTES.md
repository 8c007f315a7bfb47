# Notes

## Open questions
- SPEC.md doesn't say what follows a wrong accusation. Here the player gets one accusation, and the true story is told whether it was right or wrong.
- SPEC.md doesn't say how an alibi can be false. Here an innocent guest stays at the packet's position all afternoon, and only the thief ever leaves it.

## Rules that must always hold
1. The tortoise never lies. Every glimpse follows from which way he lay and how far he tipped, and what he says of a bump, or a scuff shows, is what happened.
2. Exactly one guest fits the evidence, and that guest is the thief.
3. I never have to guess. Each way he faced can be worked out in turn from what I'm shown, and the thief follows from that.
4. Nothing spoils the answer. The notebook holds only what I've found out, and the map follows my bearings, right or wrong.
5. A question or a slip of the keyboard never counts as an accusation.
6. When I accuse someone, I'm told truly whether I was right, and I hear the whole story, down to the flop.
