// A range is told in full, however its ends are given. In the sample each spell has three rocks.
// These tests count from 1, as the player does.
import ./asking { Told, outcome_of, ten_minutes, told_for }
import ./detective { ask }
import ./inquiry { Inquiry }
import ./mystery { deal }
import ./naming {
  PastOne, from_to, in_order, minutes_at, on_the_clock, ranges_of, spelled, times_of, up_to,
}

test "a range answers as listing everything in it would, whichever end comes first" {
  (asking, noun, count) = each(
    ("what did you see in", "rock", 18),
    ("explain", "rock", 18),
    ("the scuffs for", "rock", 18),
    ("what happened in", "spell", 6),
    ("explain", "spell", 6),
    ("inspect", "scuff", 6),
    ("tell me about", "bump", 5),
  )
  one = each(1..=count)
  for other in 1..=count {
    listed = outcome_of("{asking} {noun}s {from_to(one, other).map(n => "{n}").join(", ")}")
    var ranges = ranges_of("{noun} {one}", "{noun} {other}")
    ranges.append([
      "{noun}s {one} to {other}",
      "{noun}s {one}-{other}",
      "{noun}s {one} through {other}",
      "{noun}s between {one} and {other}",
    ])
    if max(one, other) <= 6 {
      ranges.append(ranges_of("{noun} {spelled[one - 1]}", spelled[other - 1]))
      ranges.append(ranges_of("the {in_order[one - 1]}", "the {in_order[other - 1]} {noun}"))
    }

    for range in ranges {
      expect (range, outcome_of("{asking} {range}")) == (range, listed)
    }
  }
}

test "a range of times has just the rocks that fall in it" (one: PastOne, other: PastOne) {
  rocks = up_to(18).filter(rock => min(one, other) <= minutes_at(rock) <= max(one, other))
  for range in ranges_of(on_the_clock(one), on_the_clock(other)) {
    line = "{each("what did you see", "explain", "did you see boots")} {range}?"
    expect told_for(line) == Told { rocks }
    expect (outcome_of(line).0 == ten_minutes) == rocks.is_empty()
  }
}

test "a range may have its ends in any of the ways to tell the time" {
  (one, other) = (each(1..=18), each(1, 6, 8, 13))
  for start in times_of(one) {
    for end in times_of(other) {
      line = "what did you see between {start} and {end}?"
      expect (line, told_for(line).rocks) == (line, from_to(one, other))
    }
  }
}

test "each end of a range is read as what it was given for" {
  (line, first, last) = each(
    ("between 2 and 3", 1, 7),
    ("between 4 and 6", 13, 18),
    ("between 3 and 8", 3, 8),
    ("did you see boots between 7 and 9?", 7, 9),
    ("from 3 to 4 o'clock", 7, 13),
    ("3-4pm", 7, 13),
    ("2:30 p.m. to 3:10 p.m.", 4, 8),
    ("ten to three to ten past three", 6, 8),
    ("between twenty-five past two and three forty-five", 4, 11),
    ("between three fifteen and half-past three", 9, 10),
    ("two-thirty", 4, 4),
    ("rock 3 to 3:10", 3, 8),
    ("rock 15 to the last", 15, 18),
    ("spell 2 to rock 8", 4, 8),
    ("what happened between bump 1 and 3:10?", 4, 8),
    ("2 to 4", 2, 4),
    ("rocks thirteen, fourteen, fifteen", 13, 15),
    ("explain one to three", 1, 3),
    ("explain 13 to 11", 11, 13),
    ("explain 5 to 3", 3, 5),
    ("explain 10 to 3", 6, 6),
    ("the second to last rock", 17, 17),
    ("rocks ten to three", 3, 10),
    ("your rock at ten to three", 6, 6),
  )
  expect told_for(line) == Told { rocks: from_to(first, last) }
}

test "ranges and single rocks can be listed together" {
  expect told_for("rocks 1-3, 7 and 10 to 12").rocks == [1, 2, 3, 7, 10, 11, 12]
  expect told_for("between rocks 1 and 3, and 7").rocks == [1, 2, 3, 7]
}

test "a range that runs off the end is refused, as its listing would be" {
  expect outcome_of(each("rocks 15 to 19", "rocks 0-3")) == outcome_of("rock 19")
}

test "a range of rocks or scuffs is told in full, and noted" {
  var inquiry = Inquiry(deal(7).evidence)
  expect ask(edit inquiry, "rocks 1 to 6") == """
    Rock 1 at 2:00, in spell 1
        "I tipped a little to my left, and saw a striped hammock that bulged up
        towards the lawn, for napping underneath."
    Rock 2 at 2:10, in spell 1
        "I tipped a little to my right, and saw green boots hanging from the lawn,
        with legs dropping out."
    Rock 3 at 2:20, in spell 1
        "I tipped a little to my left, and saw the same as at 2:00: striped
        hammock."
    Rock 4 at 2:30, in spell 1
        "I tipped a little to my right, and saw the same as at 2:10: green boots."
    Rock 5 at 2:40, in spell 2
        "I tipped a little to my left, and saw green boots hanging from the lawn,
        with legs dropping out."
    Rock 6 at 2:50, in spell 2
        "I tipped a little to my right, and saw red boots hanging from the lawn,
        with legs dropping out."
    """

  expect ask(edit inquiry, "scuffs 1-3") == """
    You kneel on the lawn. Each spell of rocking left one scuff, which runs from
    his left to his right, and doesn't say which was which.

      Spell 1  (-)  a faint graze, running east and west
      Spell 2  (\\)  a long groove, running south-east and north-west
      Spell 3  (|)  a long groove, running north and south
    """

  expect ask(edit inquiry, "explain rocks 11 to 13") == """
    Constable Dock bends over, and considers it from between his knees.
        "Rock 11, that'd be the maypole."
        "Rock 12, that'd be someone of a trailing habit."
        "Rock 13, that'd be someone short."
    """

  expect ask(edit inquiry, "notes") == """
    SPELL 1   scuff: E-W   facing: ?
       1  left  lawn    striped hammock
       2  right lawn    green boots
       3  left  lawn    striped hammock
       4  right lawn    green boots
          ~ bump 1: (not asked)
    SPELL 2   scuff: SE-NW   facing: ?
       5  left  lawn    green boots
       6  right lawn    red boots
       7  (not asked)
          ~ bump 2: (not asked)
    SPELL 3   scuff: N-S   facing: ?
       8  (not asked)
       9  (not asked)
      10  (not asked)
          ~ bump 3: (not asked)
    SPELL 4   scuff: not inspected   facing: ?
      11  left  stalls  jellyfish
      12  right stalls  someone trailing
      13  left  hedge   someone short
          ~ bump 4: (not asked)
    SPELL 5   scuff: not inspected   facing: ?
      14  (not asked)
      15  (not asked)
          ~ bump 5: (not asked)
    SPELL 6   scuff: not inspected   facing: ?
      16  (not asked)
      17  (not asked)
      18  (not asked)
    """
}

test "a range of times or bumps is told in full" {
  var inquiry = Inquiry(deal(7).evidence)
  expect ask(edit inquiry, "what did you see between 3:05 and 3:35?") == """
    Rock 8 at 3:10, in spell 3
        "I swung well over to my right, and saw someone tethered to the lawn by
        the neck, with a long woolly rope."
    Rock 9 at 3:20, in spell 3
        "I swung well over to my left, and saw someone clicking two sticks, while
        a sock grew upward out of them."
    Rock 10 at 3:30, in spell 3
        "I swung well over to my right, and saw the same as at 3:10: someone
        trailing."
    """

  expect ask(edit inquiry, "what did you see between 4 and 5?") == """
    Rock 13 at 4:00, in spell 4
        "I lurched wildly to my left, and saw someone who dangled only halfway
        down the hedge, holding down a sack."
    Rock 14 at 4:10, in spell 5
        "I lurched wildly to my right, and saw someone who dangled only halfway
        down the hedge, holding down a sack."
    Rock 15 at 4:20, in spell 5
        "I lurched wildly to my left, and saw a long green curtain let down from
        the lawn, and nobody in front of it."
    Rock 16 at 4:30, in spell 6
        "I lurched wildly to my right, and saw a long green curtain let down from
        the lawn, and nobody in front of it."
    Rock 17 at 4:40, in spell 6
        "I lurched wildly to my left, and saw someone so long that their hat
        dipped below the hedge and into the sky, holding down a sack."
    Rock 18 at 4:50, in spell 6
        "I lurched wildly to my right, and saw the same as at 4:30: green
        curtain."
    """

  expect ask(edit inquiry, "what did you see between 3:01 and 3:09?")
    == `"I rocked once every ten minutes, from 2:00 to 4:50. The rest was sky."`
  expect ask(edit inquiry, "ten to three") == """
    Rock 6 at 2:50, in spell 2
        "I tipped a little to my right, and saw red boots hanging from the lawn,
        with legs dropping out."
    """

  expect ask(edit inquiry, "the bump between spells 2 and 3") == """
    Bump 2, between spells 2 and 3
        "I was struck by the goat from Pets' Corner. My head swung three eighths
        of a turn, one way or the other. I was too giddy to say which."
    """

  expect ask(edit inquiry, "bumps 3 to 5") == """
    Bump 3, between spells 3 and 4
        "I was struck by a child with a large balloon. My head swung three eighths
        of a turn to the right."
    Bump 4, between spells 4 and 5
        "I was struck by the egg-and-spoon race. My head swung half a turn."
    Bump 5, between spells 5 and 6
        "I was struck by a runaway pram. My head swung less than half a turn to
        the right. I was too cross to measure it."
    """
}
