// Which bumps he tells when he's asked who bumped him in a stretch of time. In the sample each
// spell has three rocks. These tests count from 1, as the player does.
import ./asking { Told, outcome_of, ten_minutes, told_for }
import ./detective { ask }
import ./inquiry { Inquiry }
import ./mystery { deal }
import ./naming { PastOne, from_to, in_order, minutes_at, on_the_clock, ranges_of, up_to }

test "the bumps between two spells are just those" {
  (one, other) = (each(1..=6), each(1..=6))
  if one == other { return }
  bumps = from_to(one, other).filter(n => n < max(one, other))
  asking = each("the bump", "who bumped you")
  expect told_for("{asking} between spells {one} and {other}") == Told { bumps }
  expect told_for("{asking} between the {in_order[one - 1]} and {in_order[other - 1]} spells")
    == Told { bumps }
}

// Expects just the bumps that could have come from the first of these minutes to the last. Bump n
// comes after rock 3n, and before rock 3n + 1.
fn expect_bumps_inside(range: Str, first: Int, last: Int) {
  bumps = up_to(5).filter(n => first < minutes_at(3 * n + 1) and last > minutes_at(3 * n))
  line = "who bumped you {range}?"
  wanted = if bumps.is_empty() {
    ("\"Not in that time.\"", outcome_of("help").1)
  } else {
    outcome_of("bumps {bumps.map(n => "{n}").join(", ")}")
  }

  expect (line, outcome_of(line)) == (line, wanted)
}

test "a range of rocks has just the bumps that could have fallen inside it" {
  (one, other) = (each(1..=18), each(1..=18))
  for range in ranges_of("rock {one}", "rock {other}") + ["in rocks {one} to {other}"] {
    expect_bumps_inside(range, minutes_at(min(one, other)), minutes_at(max(one, other)))
  }
}

test "a range of times has just the bumps that could have fallen inside it" (
  one: PastOne,
  other: PastOne,
) {
  for range in ranges_of(on_the_clock(one), on_the_clock(other)) {
    expect_bumps_inside(range, min(one, other), max(one, other))
  }
}

test "a short range has the bumps that could have fallen inside it, even if it has no rock" {
  (first, length) = (each(55..=95), each(0, 1, 8, 10))
  last = first + length
  expect_bumps_inside("between {on_the_clock(first)} and {on_the_clock(last)}", first, last)
  expect_bumps_inside(
    "after {on_the_clock(first - 1)} and before {on_the_clock(last + 1)}",
    first,
    last,
  )
}

test "a range of bumps to tell may have ends of different kinds, or be one of a list" {
  (range, bumps) = each(
    ("from spell 2 to rock 8", [2][..]),
    ("between bump 1 and 3:10", [1, 2][..]),
    ("between 3 and 4", [3, 4][..]),
    ("in rocks 3 to 4 and 12 to 13", [1, 4][..]),
    ("in rocks 4 to 6 and at rock 18", [5][..]),
    ("between 2:21 and 2:29 or after rock 18", [1][..]),
    ("in spells 2 to 3", [1, 2, 3][..]),  // A range of spells is still its listing.
  )
  expect told_for("who bumped you {range}?") == Told { bumps }
}

test "a single time with no rock at it still gets the ten minutes" {
  expect outcome_of("who bumped you {each("", "in rocks 1 to 6 or ")}at 2:25?").0 == ten_minutes
}

test "asked who bumped him in spells and bumps that share no time, he gives the ten minutes" {
  expect outcome_of("who bumped you after spell 4 until bump 4 in spell 5?").0 == ten_minutes
}

expect told_for("who bumped you after bump 1 until bump 3?") == Told { bumps: [2, 3] }

test "after a spell until a bump, he tells that bump, even with no rock between them" {
  spell = each(1..=5)
  for bump in spell..=5 {
    expect told_for("who bumped you after spell {spell} until bump {bump}?")
      == Told { bumps: from_to(spell, bump) }
  }
}

test "in a range, he tells only the bumps that could have fallen inside it" {
  var inquiry = Inquiry(deal(7).evidence)
  expect ask(edit inquiry, "who bumped you between rocks 7 and 8?") == """
    Bump 2, between spells 2 and 3
        "I was struck by the goat from Pets' Corner. My head swung three eighths
        of a turn, one way or the other. I was too giddy to say which."
    """

  expect ask(edit inquiry, "who bumped you between rocks 8 and 10?") == `"Not in that time."`
  expect ask(edit inquiry, "who bumped you between 3:05 and 3:35?") == """
    Bump 2, between spells 2 and 3
        "I was struck by the goat from Pets' Corner. My head swung three eighths
        of a turn, one way or the other. I was too giddy to say which."
    Bump 3, between spells 3 and 4
        "I was struck by a child with a large balloon. My head swung three eighths
        of a turn to the right."
    """

  expect ask(edit inquiry, "notes") == """
    SPELL 1   scuff: not inspected   facing: ?
       1  (not asked)
       2  (not asked)
       3  (not asked)
       4  (not asked)
          ~ bump 1: (not asked)
    SPELL 2   scuff: not inspected   facing: ?
       5  (not asked)
       6  (not asked)
       7  (not asked)
          ~ bump 2: three eighths of a turn, one way or the other
    SPELL 3   scuff: not inspected   facing: ?
       8  (not asked)
       9  (not asked)
      10  (not asked)
          ~ bump 3: three eighths of a turn to the right
    SPELL 4   scuff: not inspected   facing: ?
      11  (not asked)
      12  (not asked)
      13  (not asked)
          ~ bump 4: (not asked)
    SPELL 5   scuff: not inspected   facing: ?
      14  (not asked)
      15  (not asked)
          ~ bump 5: (not asked)
    SPELL 6   scuff: not inspected   facing: ?
      16  (not asked)
      17  (not asked)
      18  (not asked)
    """
}
