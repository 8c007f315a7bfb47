// Which reading of a question wins, and some of the answers in case 7, word for word.
import ./asking { request_for }
import ./detective { ask }
import ./inquiry { Inquiry }
import ./mystery { deal }

test "the packets, the map, the lineup, the rules and the help each come for their words" {
  expect request_for(each("packets", "Compare the alibis.", "who are the suspects?")) == :packets
  expect request_for(each("burdock", "What is the Major's alibi?")) == :packets_of([2])
  expect request_for(each("map", "look", "show me the garden")) == :map
  expect request_for(each("lineup", "Show me the lineup.", "line-up")) == :lineup
  expect request_for("do the scuffs line up?") is :scuffs(_)
  expect request_for("explain the rules") == :rules
  expect request_for(each("help", "?")) == :help
  expect request_for(each("", " \t")) == :nothing
  expect request_for(each("xyzzy", "...")) == :unclear
}

test "a question finds the rocks, spells or bumps that it names, or else what comes next" {
  expect request_for(each("3", "rock 3", "What did you see on your third rock?", "and at 2:20?"))
    == :rocks([2])
  expect request_for("rocks 11 12") == :rocks([10, 11])
  expect request_for("what was the last thing you saw?") == :rocks([17])
  expect request_for(each("What happened first?", "tell me about spell one")) == :spells([0])
  expect request_for(each("next", "Go on.", "and then?", "what did you see?")) == :next
  expect request_for("who bumped you?") == :bumps([0, 1, 2, 3, 4])
  expect request_for(each("bump 5", "how did the last bump spin you?")) == :bumps([4])
  expect request_for("what do you mean?") == :explain([])
  expect request_for("explain 7") == :explain([6])
  expect request_for("explain one") == :explain([0])
}

test "a question about a thing or a person finds its topic or its remark" {
  expect request_for("Did you see any green boots?") == :about([:mark(:boots(:green))])
  expect request_for("a bucket, or boots?") == :about([:landmark(:bucket), :boots])
  expect request_for("tell me about the green airship") == :about([:landmark(:marrow_table)])
  expect request_for("which one was crying?") == :about([:mark(:habit(:weeping))])
  expect request_for("who did you see?") == :about([:people])
  expect request_for(each("Who stole the marrow?", "who did it")) == :remark(:culprit)
  expect request_for("which way were you facing?") == :remark(:bearing)
}

test "asking which way he faced in a spell, or how far he tipped, gets a remark" {
  expect request_for("which way did you face in spell 2?") == :remark(:bearing)
  expect request_for("how far did you tip?") == :remark(:tipping)
}

test "anything more exact comes before the lawn or the stalls" {
  place = each("on the lawn", "at the stalls")
  for asked in ["at 3:10", "in spell 2", "after rock 3", "by the cake stall", "first", "of boots"] {
    expect request_for("what did you see {place} {asked}?")
      == request_for("what did you see {asked}?")
  }
}

test "inspecting the packets, a guest or a landmark shows that, and not the scuffs" {
  var inquiry = Inquiry(deal(7).evidence)
  expect ask(edit inquiry, "inspect the packets") == ask(edit inquiry, "packets")
  expect ask(edit inquiry, "inspect tansy") == """
    Gladstone knows nobody by name, but the constable finds the packet.

    .-----------------------.
    |      LADY TANSY       |
    |  Aristocrata frigida  |
    |         (o.o)~~~      |
    |          \\|/          |
    |        __\\|/__        |
    | HEIGHT   Tall         |
    | ROOTS    Green boots  |
    | HABIT    Trailing:    |
    | wears a long scarf    |
    | POSITION Full sun,    |
    | by the west bucket    |
    |                       |
    | "One does not move.   |
    | People come to one."  |
    |                       |
    '-----------------------'
    """

  expect ask(edit inquiry, "inspect the hedge") == """
    "What you call the hedge? Let me see."
    Rock 13 at 4:00, in spell 4
        "I lurched wildly to my left, and saw someone who dangled only halfway
        down the hedge, holding down a sack."
    Rock 14 at 4:10, in spell 5
        "I lurched wildly to my right, and saw someone who dangled only halfway
        down the hedge, holding down a sack."
    Rock 15 at 4:20, in spell 5
        "I lurched wildly to my left, and saw a long green curtain let down from
        the lawn, and nobody in front of it."
    Rock 16 at 4:30, in spell 6
        "I lurched wildly to my right, and saw a long green curtain let down from
        the lawn, and nobody in front of it."
    Rock 17 at 4:40, in spell 6
        "I lurched wildly to my left, and saw someone so long that their hat
        dipped below the hedge and into the sky, holding down a sack."
    Rock 18 at 4:50, in spell 6
        "I lurched wildly to my right, and saw the same as at 4:30: green
        curtain."
    """

  expect ask(edit inquiry, "notes") == """
    SPELL 1   scuff: not inspected   facing: ?
       1  (not asked)
       2  (not asked)
       3  (not asked)
       4  (not asked)
          ~ bump 1: (not asked)
    SPELL 2   scuff: not inspected   facing: ?
       5  (not asked)
       6  (not asked)
       7  (not asked)
          ~ bump 2: (not asked)
    SPELL 3   scuff: not inspected   facing: ?
       8  (not asked)
       9  (not asked)
      10  (not asked)
          ~ bump 3: (not asked)
    SPELL 4   scuff: not inspected   facing: ?
      11  (not asked)
      12  (not asked)
      13  left  hedge   someone short
          ~ bump 4: (not asked)
    SPELL 5   scuff: not inspected   facing: ?
      14  right hedge   someone short
      15  left  hedge   green curtain
          ~ bump 5: (not asked)
    SPELL 6   scuff: not inspected   facing: ?
      16  right hedge   green curtain
      17  left  hedge   someone tall
      18  right hedge   green curtain
    """

  expect ask(edit inquiry, "inspect the lawn") == """
    You kneel on the lawn. Each spell of rocking left one scuff, which runs from
    his left to his right, and doesn't say which was which.

      Spell 1  (-)  a faint graze, running east and west
      Spell 2  (\\)  a long groove, running south-east and north-west
      Spell 3  (|)  a long groove, running north and south
      Spell 4  (?)  trampled past reading
      Spell 5  (/)  a deep furrow, running north-east and south-west
      Spell 6  (\\)  a deep furrow, running south-east and north-west
    """
}

test "comparing guests shows each one's packet" {
  var inquiry = Inquiry(deal(7).evidence)
  expect ask(edit inquiry, "compare tansy and borage") == """
    Gladstone knows nobody by name, but the constable finds the packets.

    .-----------------------. .-----------------------.
    |      LADY TANSY       | |     FARMER BORAGE     |
    |  Aristocrata frigida  | |  Rusticus taciturnus  |
    |         (o.o)~~~      | |        &(o.o)&        |
    |          \\|/          | |          \\|/          |
    |        __\\|/__        | |        __\\|/__        |
    | HEIGHT   Tall         | | HEIGHT   Tall         |
    | ROOTS    Green boots  | | ROOTS    Green boots  |
    | HABIT    Trailing:    | | HABIT    Twining:     |
    | wears a long scarf    | | is forever knitting   |
    | POSITION Full sun,    | | POSITION Deep shade,  |
    | by the west bucket    | | by the south hedge    |
    |                       | |                       |
    | "One does not move.   | | "Stood there. Kept on |
    | People come to one."  | | standing there."      |
    |                       | |                       |
    '-----------------------' '-----------------------'
    """

  expect ask(edit inquiry, "compare borage, sorrel, thrift and yarrow") == """
    Gladstone knows nobody by name, but the constable finds the packets.

    .-----------------------. .-----------------------. .-----------------------.
    |   PROFESSOR YARROW    | |       MR SORREL       | |      MISS THRIFT      |
    | Pedanticus horribilis | | Publicanus rubicundus | | Postmistressa curiosa |
    |         (o.o)~~~      | |                       | |                       |
    |          \\|/          | |        &(o.o)&        | |        &(o.o)&        |
    |        __\\|/__        | |        __\\|/__        | |        __\\|/__        |
    | HEIGHT   Tall         | | HEIGHT   Short        | | HEIGHT   Short        |
    | ROOTS    Red boots    | | ROOTS    Green boots  | | ROOTS    Red boots    |
    | HABIT    Trailing:    | | HABIT    Twining:     | | HABIT    Twining:     |
    | wears a long scarf    | | is forever knitting   | | is forever knitting   |
    | POSITION Full sun,    | | POSITION Deep shade,  | | POSITION Part shade,  |
    | by the south-east     | | by the north-east     | | by the Punch and Judy |
    | gnome                 | | hedge                 | | booth                 |
    | "My displacement was, | | "Never budged. Too    | | "I never stirred. One |
    | strictly, nil."       | | full to budge."       | | might miss            |
    |                       | |                       | | something."           |
    '-----------------------' '-----------------------' '-----------------------'
    .-----------------------.
    |     FARMER BORAGE     |
    |  Rusticus taciturnus  |
    |        &(o.o)&        |
    |          \\|/          |
    |        __\\|/__        |
    | HEIGHT   Tall         |
    | ROOTS    Green boots  |
    | HABIT    Twining:     |
    | is forever knitting   |
    | POSITION Deep shade,  |
    | by the south hedge    |
    |                       |
    | "Stood there. Kept on |
    | standing there."      |
    |                       |
    '-----------------------'
    """
}

test "a dog, a small man, the stalls and the lawn each get their own answer" {
  var inquiry = Inquiry(deal(7).evidence)
  expect ask(edit inquiry, "did you see a dog?") == """
    Gladstone blinks, which takes some time. "Ask me what happened next, or what I
    saw, or who bumped me." (Or type help.)
    """

  expect ask(edit inquiry, "did you see a small man?") == """
    "What you call the gnome? I never saw it. But people will stand in front of
    things."
    """

  expect ask(edit inquiry, "what did you see at the stalls?") == """
    Rock 7 at 3:00, in spell 2
        "I swung well over to my left, and saw a row of hairy heads dangling from
        poles. One was hit, and flew up to the lawn."
    Rock 8 at 3:10, in spell 3
        "I swung well over to my right, and saw someone tethered to the lawn by
        the neck, with a long woolly rope."
    Rock 9 at 3:20, in spell 3
        "I swung well over to my left, and saw someone clicking two sticks, while
        a sock grew upward out of them."
    Rock 10 at 3:30, in spell 3
        "I swung well over to my right, and saw the same as at 3:10: someone
        trailing."
    Rock 11 at 3:40, in spell 4
        "I swung well over to my left, and saw a tall jellyfish on a stick, its
        ribbons all reaching up for the grass."
    Rock 12 at 3:50, in spell 4
        "I swung well over to my right, and saw someone tethered to the lawn by
        the neck, with a long woolly rope."
    """

  expect ask(edit inquiry, "notes") == """
    SPELL 1   scuff: not inspected   facing: ?
       1  (not asked)
       2  (not asked)
       3  (not asked)
       4  (not asked)
          ~ bump 1: (not asked)
    SPELL 2   scuff: not inspected   facing: ?
       5  (not asked)
       6  (not asked)
       7  left  stalls  hairy heads
          ~ bump 2: (not asked)
    SPELL 3   scuff: not inspected   facing: ?
       8  right stalls  someone trailing
       9  left  stalls  someone twining
      10  right stalls  someone trailing
          ~ bump 3: (not asked)
    SPELL 4   scuff: not inspected   facing: ?
      11  left  stalls  jellyfish
      12  right stalls  someone trailing
      13  (not asked)
          ~ bump 4: (not asked)
    SPELL 5   scuff: not inspected   facing: ?
      14  (not asked)
      15  (not asked)
          ~ bump 5: (not asked)
    SPELL 6   scuff: not inspected   facing: ?
      16  (not asked)
      17  (not asked)
      18  (not asked)
    """

  expect ask(edit inquiry, "what did you see on the lawn?") == """
    Rock 1 at 2:00, in spell 1
        "I tipped a little to my left, and saw a striped hammock that bulged up
        towards the lawn, for napping underneath."
    Rock 2 at 2:10, in spell 1
        "I tipped a little to my right, and saw green boots hanging from the lawn,
        with legs dropping out."
    Rock 3 at 2:20, in spell 1
        "I tipped a little to my left, and saw the same as at 2:00: striped
        hammock."
    Rock 4 at 2:30, in spell 1
        "I tipped a little to my right, and saw the same as at 2:10: green boots."
    Rock 5 at 2:40, in spell 2
        "I tipped a little to my left, and saw green boots hanging from the lawn,
        with legs dropping out."
    Rock 6 at 2:50, in spell 2
        "I tipped a little to my right, and saw red boots hanging from the lawn,
        with legs dropping out."
    """
}

test "he can't say who the thief is, or which way he faced" {
  var inquiry = Inquiry(deal(7).evidence)
  expect ask(edit inquiry, "who stole the marrow?")
    == `"I saw several people, a piece at a time. None of the pieces was labelled."`
  expect ask(edit inquiry, "which way were you facing?")
    == `"Which way? Up, mostly. I had a left and a right. The compass is your affair."`
}
