import ./detective { ask }
import ./inquiry { Inquiry }
import ./mystery { deal }
import ./sample

test "the help lists all that a player can type" {
  var inquiry = Inquiry(deal(7).evidence)
  expect ask(edit inquiry, "help") == """
    Question Gladstone, in your own words or these
      what happened next?             the next spell of rocking (or: next)
      what did you see at 3:10?       one glimpse (or: rock 8, or: spell 3)
      did you see green boots?        each glimpse of something
      who bumped you?                 how he was spun (or: bump 2)
      what do you mean?               the constable translates (or: explain 8)
    Look around
      packets                         the six alibis (or type a guest's name)
      scuffs                          the marks that his shell left
      map                             the garden, and the glimpses you've placed
    Work it out
      face 2 north-east               pencil in where his head was in spell 2
      erase 2                         rub that out again
      carry 1 to 2                    turn spell 1's bearing by the bump, for 2
      confront NAME with rock 5       cross off a guest who can't be that figure
      lineup                          who is crossed off, and who is left
      notes                           all that you've found out so far
      hint                            a nudge, and more if you ask twice
      accuse NAME                     you get one go, and it ends the case
    And
      rules, help, quit
    """
}

test "the rules say how a tortoise works, a thief is caught and a case is proved" {
  var inquiry = Inquiry(deal(7).evidence)
  expect ask(edit inquiry, "rules") == """
    HOW A TORTOISE WORKS

    Gladstone rocked 18 times, to his left and his right by turns. Each rock
    showed him one spot, straight out to that side. His first six reached only the
    lawn around him, the next six the stalls, and the last six the hedge.

    He saw whoever stood at that spot, or the spot itself if nobody did. Of a
    person he could make out only boots on the lawn, a habit at the stalls, and a
    height against the hedge. Everything on the lawn has a twin, and the hedge is
    the same all the way round. Everyone at the hedge had a sack, so a sack proves
    nothing. Only the six guests ever show in a glimpse.

    Five bumps split the afternoon into six spells. All through a spell, his head
    pointed to one of the eight compass points. Mind that he was ON HIS BACK: with
    his head to the north, his left was EAST. So a swing of his head to the left
    is clockwise on the map, and each eighth of a turn is one point.

    HOW A THIEF IS CAUGHT

    Work out which way he faced in each spell, from the scuffs, the landmarks and
    the bumps, and pencil it in (face 1 north). His glimpses then appear on the
    map.

    Once you've heard a bump whose swing he recalls exactly, the notebook can
    carry your bearing over it, forwards (carry 1 to 2) or backwards (carry 2 to
    1). A wrong bearing carries to a wrong one.

    Five guests stayed all afternoon just where their packets say. The thief
    slipped away now and then. So a figure that no packet accounts for is the
    thief. Collect those, and find the one guest who matches them all.

    HOW A CASE IS PROVED

    Once you've heard of a figure and pencilled in its spell, you can confront a
    guest with it (confront NAME with rock 5). If by your bearing no packet
    accounts for the figure, a guest who doesn't look like it is crossed off. Type
    lineup to see who is left.

    The guests take your bearing on trust, so a wrong one can cross off anybody,
    even the thief. Changing or erasing a bearing cancels what that spell's rocks
    crossed off.

    You may accuse at any time. But the case is PROVED only if you name the thief,
    and have crossed off the other five by true bearings.
    """
}

test "the help and the rules explain confronting and the lineup" {
  var inquiry = Inquiry(sample.clues())
  text = ask(edit inquiry, each("help", "rules"))
  expect text.lines().all(line => line.char_count() <= 78)
  expect text.replace("\n", " ").contains("confront NAME with rock 5") and text.contains("lineup")
}

test "the help and the rules explain carrying" {
  var inquiry = Inquiry(sample.clues())
  expect ask(edit inquiry, each("help", "rules")).replace("\n", " ").contains("carry 1 to 2")
}
