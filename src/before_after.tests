// Questions with "before", "after" or "until" in them. In the sample each spell has three rocks.
// These tests count from 1, as the player does.
import ./asking {
  Told, expect_notes, expect_same_answers, outcome_of, request_for, ten_minutes, told_for,
}
import ./detective { ask }
import ./inquiry { Inquiry }
import ./mystery { deal }
import ./naming {
  PastOne, bumps_beside, from_to, minutes_at, moments, names_of, on_the_clock, up_to,
}

test "before or after a rock or a time is the nearest rock on that side" {
  (name, first, last) = each(moments())
  for (side, nearest) in [
    ("before", up_to(18).filter(rock => minutes_at(rock) < first).last()),
    ("after", up_to(18).filter(rock => minutes_at(rock) > last).first()),
  ] {
    for asking in ["what happened", "explain what you saw", "who bumped you"] {
      line = "{asking} {side} {name}?"
      if name == "8" and asking == "who bumped you" { continue }  // That would be bump 8.
      rock = nearest else {
        expect (line, outcome_of(line)) == (line, (ten_minutes, outcome_of("help").1))
        continue
      }

      // Bump n comes between rocks 3n and 3n + 1.
      bumps = bumps_beside((rock + 2) / 3).filter(n => if side == "after" {
        minutes_at(3 * n + 1) > last + 1
      } else {
        minutes_at(3 * n) < first - 1
      })

      wanted = if asking == "who bumped you" { Told { bumps } } else { Told { rocks: [rock] } }
      expect (line, told_for(line)) == (line, wanted)
    }
  }
}

test "before or after a spell or a bump is the nearest spell on that side" {
  number = each(1..=6)
  asking = each("what happened", "the scuff")
  var cases = List<(Text, Int)>()
  for name in names_of("spell", number, 6) {
    cases.append([("before {name}", number - 1), ("after {name}", number + 1)])
  }

  if number <= 5 {
    for name in names_of("bump", number, 5) {
      cases.append([("before {name}", number), ("after {name}", number + 1)])
    }
  }

  for (when, spell) in cases {
    wanted = if 1 <= spell <= 6 { "{asking} in spell {spell}" } else { "at 5:00" }
    expect (when, outcome_of("{asking} {when}?")) == (when, outcome_of(wanted))
  }
}

test "before and after go with the right words" {
  (line, rocks) = each(
    ("the rock after 3", [4][..]),
    ("what was the first thing you saw after 3?", [8][..]),
    ("the last rock before 3:00", [6][..]),
    ("the one before rock 5", [4][..]),
    ("what happened before and after 3?", [6, 8][..]),
    ("before or after rock 18", [17][..]),
    ("after rocks 3 and 7", [4, 8][..]),
    ("rock 1, and after rock 7", [1, 8][..]),
    ("what happened after 2:10 and before 2:50?", [3, 4, 5][..]),
    ("rock 3: what came after that?", [4][..]),
    ("and after that, at 3:20?", [9][..]),
    ("what did you see at 3:20, after lunch?", [9][..]),
    ("bump 1: what happened after the goat left?", [4, 5, 6][..]),
    ("did you see green boots at 2:40 or after?", [5, 6][..]),
    ("did you see green boots at or before 2:40?", [4, 5][..]),
    ("did you see boots in spell 1 after 2:00?", [2][..]),
    ("did you see green boots after 2:30 and before 2:50?", [5][..]),
    ("did you see green boots after the rock at 2:30?", [5, 6][..]),
    ("did you see green boots before the end of spell 2?", [4, 5, 6][..]),
    ("did you glimpse green boots before 3?", [4, 5, 6][..]),
    ("when did you first see green boots before the theft?", [4, 5, 6][..]),
    ("when did you last see green boots after 2:30?", [5, 6][..]),
  )
  expect told_for(line).rocks == rocks
}

test "before or after is the nearest rock or spell on that side" {
  var inquiry = Inquiry(deal(7).evidence)
  expect ask(edit inquiry, "what happened after 3:10?") == """
    Rock 9 at 3:20, in spell 3
        "I swung well over to my left, and saw someone clicking two sticks, while
        a sock grew upward out of them."
    """

  expect ask(edit inquiry, "what happened before 3:15?") == """
    Rock 8 at 3:10, in spell 3
        "I swung well over to my right, and saw someone tethered to the lawn by
        the neck, with a long woolly rope."
    """

  expect ask(edit inquiry, "what happened before 3?") == """
    Rock 6 at 2:50, in spell 2
        "I tipped a little to my right, and saw red boots hanging from the lawn,
        with legs dropping out."
    """

  expect ask(edit inquiry, "what happened after rock 3?") == """
    Rock 4 at 2:30, in spell 1
        "I tipped a little to my right, and saw the same as at 2:10: green boots."
    """

  expect ask(edit inquiry, "what happened before spell 2?") == """
    Rock 1 at 2:00, in spell 1
        "I tipped a little to my left, and saw a striped hammock that bulged up
        towards the lawn, for napping underneath."
    Rock 2 at 2:10, in spell 1
        "I tipped a little to my right, and saw green boots hanging from the lawn,
        with legs dropping out."
    Rock 3 at 2:20, in spell 1
        "I tipped a little to my left, and saw the same as at 2:00: striped
        hammock."
    Rock 4 at 2:30, in spell 1
        "I tipped a little to my right, and saw the same as at 2:10: green boots."
    Bump 1, between spells 1 and 2
        "I was struck by a Morris dancer. My head swung three eighths of a turn to
        the right."
    """

  expect ask(edit inquiry, "what happened after rock 18?")
    == `"I rocked once every ten minutes, from 2:00 to 4:50. The rest was sky."`
  expect ask(edit inquiry, "what happened before spell 1?")
    == `"I rocked once every ten minutes, from 2:00 to 4:50. The rest was sky."`
}

test "a bare number, an ordinal and a list are each read with their before or after" {
  var inquiry = Inquiry(deal(7).evidence)
  expect ask(edit inquiry, "what did you see at 8 after the bump?") == """
    Rock 8 at 3:10, in spell 3
        "I swung well over to my right, and saw someone tethered to the lawn by
        the neck, with a long woolly rope."
    """

  expect ask(edit inquiry, "what was the first thing you saw after 4?") == """
    Rock 14 at 4:10, in spell 5
        "I lurched wildly to my right, and saw someone who dangled only halfway
        down the hedge, holding down a sack."
    """

  expect ask(edit inquiry, "what happened after rocks 5 and 10?") == """
    Rock 6 at 2:50, in spell 2
        "I tipped a little to my right, and saw red boots hanging from the lawn,
        with legs dropping out."
    Rock 11 at 3:40, in spell 4
        "I swung well over to my left, and saw a tall jellyfish on a stick, its
        ribbons all reaching up for the grass."
    """

  expect ask(edit inquiry, "the second to last rock") == """
    Rock 17 at 4:40, in spell 6
        "I lurched wildly to my left, and saw someone so long that their hat
        dipped below the hedge and into the sky, holding down a sack."
    """

  expect ask(edit inquiry, "did you see green boots at or before 2:30?") == """
    "Someone in green boots? Let me see."
    Rock 2 at 2:10, in spell 1
        "I tipped a little to my right, and saw green boots hanging from the lawn,
        with legs dropping out."
    Rock 4 at 2:30, in spell 1
        "I tipped a little to my right, and saw the same as at 2:10: green boots."
    """

  expect ask(edit inquiry, "did you see red boots after 2:50 until 2:10?")
    == `"Someone in red boots? Not in rocks 1 to 2 or rocks 7 to 18."`
  expect ask(edit inquiry, "the scuff in spell 2 after the bump") == """
    You kneel on the lawn. Each spell of rocking left one scuff, which runs from
    his left to his right, and doesn't say which was which.

      Spell 3  (|)  a long groove, running north and south
    """

  expect_notes(inquiry, rocks: [2, 4, 6, 8, 11, 14, 17], bumps: [], scuffs: [3])
}

fn limits_of(start: Str, end: Str) -> List<Text> {
  [
    "after {start} until {end}",
    "after {start} up till {end}",
    "from just after {start} to {end}",
    "from after {start} through {end}",
  ]
}

const askings: List<Text> = [
  "what did you see",
  "who did you see",
  "did you see green boots or a bucket",
  "explain",
  "the scuffs",
  "who bumped you",
]

type BeforeSix = Int where 0 <= it < 300

test "after one time until another is after the first, and before a minute past the second" (
  start: PastOne,
  end: BeforeSix,
) {
  expect_same_answers(
    askings,
    limits_of(on_the_clock(start), on_the_clock(end)),
    "after {on_the_clock(start)} and before {on_the_clock(end + 1)}",
  )
}

test "after any rock, spell or bump until a later one, he tells just the rocks up to its end" {
  // Each has its last rock, or for a bump, the one before it.
  ends = up_to(18).map(n => ("rock {n}", n))
    + up_to(6).map(n => ("spell {n}", 3 * n))
    + up_to(5).map(n => ("bump {n}", 3 * n))
    + [("the rock at 2:30", 4), ("the second spell", 6), ("ten to three", 6), ("3:15", 8)]
  ((start, before), (end, last)) = (each(ends), each(ends))
  if before >= last { return }
  rocks = from_to(before + 1, last)
  for when in limits_of(start, end) {
    expect (when, told_for("what did you see {when}?").rocks) == (when, rocks)
    expect told_for("any green boots {when}?") == Told { rocks: rocks.filter(n => n is 4..=6) }
  }
}

test "after and until go with the right words" {
  (line, first, last) = each(
    ("after 2 until 3", 2, 7),
    ("from just after 3 to 4", 8, 13),
    ("after rock 2 until 5", 3, 5),
    ("after rocks 1 to 3 until rocks 7 to 9", 4, 9),
    ("after 2:10 but only until 2:50", 3, 6),
    ("after 2:10 until just before 2:50", 3, 5),
    ("in spell 2 after 2:30 until 4:00", 5, 6),
    ("from 2:10 until 2:50", 2, 6),
    ("just after rocks 1 to 6", 7, 7),
    ("after rocks 1 through 6", 7, 7),
    ("from the lawn after rocks 1 to 6", 7, 7),
  )
  expect told_for("what did you see {line}?") == Told { rocks: from_to(first, last) }
}

test "after A until B finds a thing up to and including B" {
  var inquiry = Inquiry(deal(7).evidence)
  expect ask(edit inquiry, "did you see green boots after 2:10 until 2:50?") == """
    "Someone in green boots? Let me see."
    Rock 4 at 2:30, in spell 1
        "I tipped a little to my right, and saw the same as at 2:10: green boots."
    Rock 5 at 2:40, in spell 2
        "I tipped a little to my left, and saw green boots hanging from the lawn,
        with legs dropping out."
    """

  expect ask(edit inquiry, "did you see red boots after 2:10 until 2:50?") == """
    "Someone in red boots? Let me see."
    Rock 6 at 2:50, in spell 2
        "I tipped a little to my right, and saw red boots hanging from the lawn,
        with legs dropping out."
    """

  expect ask(edit inquiry, "did you see green boots after rock 5 until rock 9?")
    == `"Someone in green boots? Not in rocks 6 to 9."`
  expect_notes(inquiry, rocks: [4, 5, 6], bumps: [])
}

test "from just after A to B is all of that time, and after a range is the next rock" {
  var inquiry = Inquiry(deal(7).evidence)
  expect ask(edit inquiry, "what did you see from just after 2:30 to 3:00?") == """
    Rock 5 at 2:40, in spell 2
        "I tipped a little to my left, and saw green boots hanging from the lawn,
        with legs dropping out."
    Rock 6 at 2:50, in spell 2
        "I tipped a little to my right, and saw red boots hanging from the lawn,
        with legs dropping out."
    Rock 7 at 3:00, in spell 2
        "I swung well over to my left, and saw a row of hairy heads dangling from
        poles. One was hit, and flew up to the lawn."
    """

  expect ask(edit inquiry, "what happened after spell 3 until spell 5?") == """
    Rock 11 at 3:40, in spell 4
        "I swung well over to my left, and saw a tall jellyfish on a stick, its
        ribbons all reaching up for the grass."
    Rock 12 at 3:50, in spell 4
        "I swung well over to my right, and saw someone tethered to the lawn by
        the neck, with a long woolly rope."
    Rock 13 at 4:00, in spell 4
        "I lurched wildly to my left, and saw someone who dangled only halfway
        down the hedge, holding down a sack."
    Bump 4, between spells 4 and 5
        "I was struck by the egg-and-spoon race. My head swung half a turn."

    Rock 14 at 4:10, in spell 5
        "I lurched wildly to my right, and saw someone who dangled only halfway
        down the hedge, holding down a sack."
    Rock 15 at 4:20, in spell 5
        "I lurched wildly to my left, and saw a long green curtain let down from
        the lawn, and nobody in front of it."
    Bump 5, between spells 5 and 6
        "I was struck by a runaway pram. My head swung less than half a turn to
        the right. I was too cross to measure it."
    """

  expect ask(edit inquiry, "what happened after rocks 1 to 6?") == """
    Rock 7 at 3:00, in spell 2
        "I swung well over to my left, and saw a row of hairy heads dangling from
        poles. One was hit, and flew up to the lawn."
    """

  expect_notes(inquiry, rocks: [5, 6, 7, 11, 12, 13, 14, 15], bumps: [4, 5])
}

test "before or after a bump that's named by an ordinal is the spell on that side" {
  expect request_for("what happened after the second bump?") == :spells([2])
  expect request_for("what did you see before the first bump?") == :spells([0])
}
