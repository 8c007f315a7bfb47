// However a question names a part of the afternoon, the answer is about that part and no other. In
// the sample each spell has three rocks. These tests count from 1, as the player does.
import ./asking { Told, expect_same_answers, outcome_of, ten_minutes, told_for }
import ./naming {
  PastOne, bumps_beside, from_to, in_order, minutes_at, moments, names_of, on_the_clock, ranges_of,
  times_of, up_to,
}

test "a rock, by its number or its time" {
  rock = each(1..=18)
  spell = (rock + 2) / 3
  for name in names_of("rock", rock, 18) + times_of(rock) {
    for (asking, wanted) in [
      ("what did you see", Told { rocks: [rock] }),
      ("which spell were you in", Told { rocks: [rock] }),
      ("explain what you saw", Told { rocks: [rock] }),
      ("show me the scuff made", Told { scuffs: [spell] }),
      ("who bumped you", Told { bumps: bumps_beside(spell) }),
    ] {
      line = "{asking} at {name}?"
      expect (line, told_for(line)) == (line, wanted)
    }
  }
}

test "a spell" {
  spell = each(1..=6)
  rocks: List<Int> = [spell * 3 - 2, spell * 3 - 1, spell * 3]
  for name in names_of("spell", spell, 6) {
    for (asking, wanted) in [
      ("what happened in", Told { rocks, bumps: up_to(5).filter(n => n == spell) }),
      ("explain", Told { rocks }),
      ("explain the scuff of", Told { scuffs: [spell] }),
      ("who bumped you in", Told { bumps: bumps_beside(spell) }),
    ] {
      line = "{asking} {name}?"
      expect (line, told_for(line)) == (line, wanted)
    }
  }
}

test "a bump or a scuff" {
  number = each(1..=5)
  asking = each("tell me about", "explain", "what do you mean by")
  for name in names_of("bump", number, 5) {
    expect told_for("{asking} {name}") == Told { bumps: [number] }
    expect told_for("the scuffs beside {name}") == Told { scuffs: [number, number + 1] }
  }

  for name in names_of("scuff", number, 6) {
    expect told_for("{asking} {name}") == Told { scuffs: [number] }
  }
}

test "two rocks in one question" {
  (one, other) = (each(1..=18), each(1..=18))
  line = "rock {one} and {times_of(other).last() else ""}"
  expect told_for(line).rocks == up_to(18).filter(n => n == one or n == other)
}

test "the bumps between two spells are just those" {
  (one, other) = (each(1..=6), each(1..=6))
  if one == other { return }
  bumps = from_to(one, other).filter(n => n < max(one, other))
  asking = each("the bump", "who bumped you")
  expect told_for("{asking} between spells {one} and {other}") == Told { bumps }
  expect told_for("{asking} between the {in_order[one - 1]} and {in_order[other - 1]} spells")
    == Told { bumps }
}

// Expects just the bumps that could have come from the first of these minutes to the last. Bump n
// comes after rock 3n, and before rock 3n + 1.
fn expect_bumps_inside(range: Str, first: Int, last: Int) {
  bumps = up_to(5).filter(n => first < minutes_at(3 * n + 1) and last > minutes_at(3 * n))
  line = "who bumped you {range}?"
  wanted = if bumps.is_empty() {
    ("\"Not in that time.\"", outcome_of("help").1)
  } else {
    outcome_of("bumps {bumps.map(n => "{n}").join(", ")}")
  }

  expect (line, outcome_of(line)) == (line, wanted)
}

test "a range of rocks has just the bumps that could have fallen inside it" {
  (one, other) = (each(1..=18), each(1..=18))
  for range in ranges_of("rock {one}", "rock {other}") + ["in rocks {one} to {other}"] {
    expect_bumps_inside(range, minutes_at(min(one, other)), minutes_at(max(one, other)))
  }
}

test "so has a range of times" (one: PastOne, other: PastOne) {
  for range in ranges_of(on_the_clock(one), on_the_clock(other)) {
    expect_bumps_inside(range, min(one, other), max(one, other))
  }
}

test "so has a short range, with or without a rock in it" {
  (first, length) = (each(55..=95), each(0, 1, 8, 10))
  last = first + length
  expect_bumps_inside("between {on_the_clock(first)} and {on_the_clock(last)}", first, last)
  expect_bumps_inside(
    "after {on_the_clock(first - 1)} and before {on_the_clock(last + 1)}",
    first,
    last,
  )
}

test "a range of bumps to tell may have ends of different kinds, or be one of a list" {
  (range, bumps) = each(
    ("from spell 2 to rock 8", [2][..]),
    ("between bump 1 and 3:10", [1, 2][..]),
    ("between 3 and 4", [3, 4][..]),
    ("in rocks 3 to 4 and 12 to 13", [1, 4][..]),
    ("in rocks 4 to 6 and at rock 18", [5][..]),
    ("between 2:21 and 2:29 or after rock 18", [1][..]),
    ("in spells 2 to 3", [1, 2, 3][..]),  // A range of spells is still its listing.
  )
  expect told_for("who bumped you {range}?") == Told { bumps }
}

test "a single time with no rock at it still gets the ten minutes" {
  expect outcome_of("who bumped you {each("", "in rocks 1 to 6 or ")}at 2:25?").0 == ten_minutes
}

test "asking who bumped him isn't asking about people that he saw" {
  expect told_for(each("who bumped you after 3?", "did anyone bump you after 3?"))
    == Told { bumps: [3] }
  expect outcome_of("who bumped you after 4:40?").0 == "\"Not after that.\""
}

test "of two things, he denies just the one that he didn't see" {
  reply = outcome_of("did you see green boots or yellow boots after 2:40?").0
  expect reply.starts_with("\"Someone in green boots? Let me see.\"\nRock 6 at")
  expect reply.ends_with("\n\n\"Someone in yellow boots? Not in rocks 6 to 18.\"")
  expect outcome_of("green or yellow boots after 3?").0 == """
    "Someone in green boots? Not in rocks 8 to 18."

    "Someone in yellow boots? Not in rocks 8 to 18."
    """

  expect outcome_of("green boots after 2:00 and before 2:30?").0
    == `"Someone in green boots? Not in rocks 2 to 3."`
}

test "before or after the bump adds nothing to a question about what he saw at a time it names" {
  spells = up_to(7).flat_map(spell => names_of("spell", spell, 6)).map(name => "in {name}")
  others: List<Text> = ["between 3 and 4", "after 2:30", "in spell 2 after bump 1", "at rock 19"]
  when = each(spells + moments().map(moment => "at {moment.0}") + others)
  for asking in ["what did you see", "what happened", "who did you see", "any green boots", ""] {
    wanted = outcome_of("{asking} {when}?")
    for ending in [" before the bump?", ", after the bump", " - just After The Bump!"] {
      line = "{asking} {when}{ending}"
      expect (line, outcome_of(line)) == (line, wanted)
    }
  }
}

test "those words still count in a question about anything else, or with no time in it" {
  (line, wanted) = each(
    ("who bumped you in spell 2 before the bump?", Told { bumps: [1] }),
    ("did anyone bump you at 2:25 after the bump?", Told { bumps: [1, 2] }),
    ("which way did you face in spell 2 before the bump?", Told { bumps: [1] }),
    ("explain spell 2 before the bump", Told { bumps: [1] }),
    ("the scuff in spell 2 after the bump", Told { scuffs: [3] }),
    ("did you see green boots after the bump?", Told { bumps: up_to(5) }),
    ("what did you see in the spell after the bump?", Told { bumps: up_to(5) }),
    ("what did you see first after the bump?", Told { rocks: [4, 5, 6], bumps: [2] }),
    ("bump 2: what did you see after the bump?", Told { rocks: [7, 8, 9], bumps: [3] }),
  )
  expect told_for(line) == wanted
}

expect told_for("who bumped you after bump 1 until bump 3?") == Told { bumps: [2, 3] }

test "after a spell until a bump, he tells that bump, even with no rock between them" {
  spell = each(1..=5)
  for bump in spell..=5 {
    expect told_for("who bumped you after spell {spell} until bump {bump}?")
      == Told { bumps: from_to(spell, bump) }
  }
}

const sight_askings: List<Text> = [
  "what did you see",
  "who did you see",
  "whom did you see",
  "what happened",
  "did anything happen",
  "tell me what you saw",
  "what did you glimpse",
  "did you see anyone",
  "was anyone there",
  "did you see green boots or a bucket",
  "any sacks",
  "did you see a dog",
]

test "what he saw between two bumps is what he saw after the earlier and before the later" {
  (one, other) = (each(1..=5), each(1..=5))
  if one == other { return }
  (earlier, later) = (min(one, other), max(one, other))
  whens: List<Text> = [
    "between bump {one} and bump {other}",
    "between bumps {one} and {other}",
    "between the {in_order[one - 1]} and the {in_order[other - 1]} bumps",
  ]
  expect told_for("what did you see {whens[0]}?").rocks == from_to(3 * earlier + 1, 3 * later)
  for rest in ["", " after 3:00", " or after bump 5"] {
    expect_same_answers(
      sight_askings,
      whens.map(when => "{when}{rest}"),
      "after bump {earlier} and before bump {later}{rest}",
    )
  }
}

test "any other range of bumps tells the bumps" {
  (one, other) = (each(1..=5), each(1..=5))
  for line in [
    "who bumped you between bumps {one} and {other}?",
    "who hit you between bumps {one} and {other}?",
    "did you see who bumped you between bumps {one} and {other}?",
    "did someone in green boots bump you between bumps {one} and {other}?",
    "did you see the bumps between {one} and {other}?",
    "between bumps {one} and {other}",
    "what did you see from bump {one} to bump {other}?",
  ] {
    expect (line, told_for(line)) == (line, Told { bumps: from_to(one, other) })
  }

  expect told_for("what did you see between bumps {one} and {one}?") == Told { bumps: [one] }
}

expect told_for("what scuffs did you see between bumps 1 and 2?") == Told { scuffs: [1, 2, 3] }

test "asked who bumped him in spells and bumps that share no time, he gives the ten minutes" {
  expect outcome_of("who bumped you after spell 4 until bump 4 in spell 5?").0 == ten_minutes
}
