// Whether a line that speaks of a bump gets bumps or glimpses. In the sample each spell has three
// rocks.
import ./asking { Told, expect_notes, expect_same_answers, outcome_of, request_for, told_for }
import ./detective { ask }
import ./inquiry { Inquiry }
import ./mystery { deal }
import ./naming { from_to, in_order, moments, names_of, up_to }
import ./request { Request }

test "in each doubtful line, the cue that settles it asks who bumped him, and a weaker one doesn't" {
  (line, wanted) = each(
    ("was anyone there after 4:30?", Request.about_then([:people], [16, 17])),
    ("was anyone there after 4:00, at the bump?", Request.bumps([4])),
    ("what did you see between bumps 1 and 2?", Request.spells([1])),
    ("did you see the bumps between 1 and 2?", Request.bumps([0, 1])),
    ("did anyone bump you after bump 5?", Request.about_then([:people], [15, 16, 17])),
    ("did anyone spin you after bump 1?", Request.spells([1])),  // which ends with its bump
    ("who spun you between bump 1 and 2:40?", Request.rocks([3, 4])),
    ("who bumped you between bump 1 and 2:40?", Request.bumps([0])),
  )
  expect request_for(line) == wanted
}

test "asking who bumped him isn't asking about people that he saw" {
  expect told_for(each("who bumped you after 3?", "did anyone bump you after 3?"))
    == Told { bumps: [3] }
  expect outcome_of("who bumped you after 4:40?").0 == "\"Not after that.\""
}

test "a line that asks who bumped him gets bumps or a denial, and what happened gets rocks" {
  var inquiry = Inquiry(deal(7).evidence)
  expect ask(edit inquiry, "who bumped you after 4:40?") == `"Not after that."`
  expect ask(edit inquiry, "who bumped you before 2:20?") == `"Not before that."`
  expect ask(edit inquiry, "who bumped you after spell 2 until bump 2?") == """
    Bump 2, between spells 2 and 3
        "I was struck by the goat from Pets' Corner. My head swung three eighths
        of a turn, one way or the other. I was too giddy to say which."
    """

  expect ask(edit inquiry, "who bumped you in spell 2 before the bump?") == """
    Bump 1, between spells 1 and 2
        "I was struck by a Morris dancer. My head swung three eighths of a turn to
        the right."
    """

  expect ask(edit inquiry, "did you see who bumped you between bumps 4 and 5?") == """
    Bump 4, between spells 4 and 5
        "I was struck by the egg-and-spoon race. My head swung half a turn."
    Bump 5, between spells 5 and 6
        "I was struck by a runaway pram. My head swung less than half a turn to
        the right. I was too cross to measure it."
    """

  expect ask(edit inquiry, "who bumped you between bump 1 and 3:10?") == """
    Bump 1, between spells 1 and 2
        "I was struck by a Morris dancer. My head swung three eighths of a turn to
        the right."
    Bump 2, between spells 2 and 3
        "I was struck by the goat from Pets' Corner. My head swung three eighths
        of a turn, one way or the other. I was too giddy to say which."
    """

  expect ask(edit inquiry, "what happened between bump 1 and 3:10?") == """
    Rock 5 at 2:40, in spell 2
        "I tipped a little to my left, and saw green boots hanging from the lawn,
        with legs dropping out."
    Rock 6 at 2:50, in spell 2
        "I tipped a little to my right, and saw red boots hanging from the lawn,
        with legs dropping out."
    Rock 7 at 3:00, in spell 2
        "I swung well over to my left, and saw a row of hairy heads dangling from
        poles. One was hit, and flew up to the lawn."
    Rock 8 at 3:10, in spell 3
        "I swung well over to my right, and saw someone tethered to the lawn by
        the neck, with a long woolly rope."
    """

  expect_notes(inquiry, rocks: [5, 6, 7, 8], bumps: [1, 2, 4, 5])
}

const sight_askings: List<Text> = [
  "what did you see",
  "who did you see",
  "whom did you see",
  "what happened",
  "did anything happen",
  "tell me what you saw",
  "what did you glimpse",
  "did you see anyone",
  "was anyone there",
  "did you see green boots or a bucket",
  "any sacks",
  "did you see a dog",
]

test "what he saw between two bumps is what he saw after the earlier and before the later" {
  (one, other) = (each(1..=5), each(1..=5))
  if one == other { return }
  (earlier, later) = (min(one, other), max(one, other))
  whens: List<Text> = [
    "between bump {one} and bump {other}",
    "between bumps {one} and {other}",
    "between the {in_order[one - 1]} and the {in_order[other - 1]} bumps",
  ]
  expect told_for("what did you see {whens[0]}?").rocks == from_to(3 * earlier + 1, 3 * later)
  for rest in ["", " after 3:00", " or after bump 5"] {
    expect_same_answers(
      sight_askings,
      whens.map(when => "{when}{rest}"),
      "after bump {earlier} and before bump {later}{rest}",
    )
  }
}

test "any other range of bumps tells the bumps" {
  (one, other) = (each(1..=5), each(1..=5))
  for line in [
    "who bumped you between bumps {one} and {other}?",
    "who hit you between bumps {one} and {other}?",
    "did you see who bumped you between bumps {one} and {other}?",
    "did someone in green boots bump you between bumps {one} and {other}?",
    "did you see the bumps between {one} and {other}?",
    "between bumps {one} and {other}",
    "what did you see from bump {one} to bump {other}?",
  ] {
    expect (line, told_for(line)) == (line, Told { bumps: from_to(one, other) })
  }

  expect told_for("what did you see between bumps {one} and {one}?") == Told { bumps: [one] }
}

expect told_for("what scuffs did you see between bumps 1 and 2?") == Told { scuffs: [1, 2, 3] }

test "between two bumps he tells what he saw, unless he's asked who bumped him" {
  var inquiry = Inquiry(deal(7).evidence)
  expect ask(edit inquiry, "did you see green boots between bump 1 and bump 2?") == """
    "Someone in green boots? Let me see."
    Rock 5 at 2:40, in spell 2
        "I tipped a little to my left, and saw green boots hanging from the lawn,
        with legs dropping out."
    """

  expect ask(edit inquiry, "did you see green boots between bumps 4 and 2?")
    == `"Someone in green boots? Not in rocks 8 to 13."`
  expect ask(edit inquiry, "what did you see between bump 1 and bump 2?") == """
    Rock 5 at 2:40, in spell 2
        "I tipped a little to my left, and saw green boots hanging from the lawn,
        with legs dropping out."
    Rock 6 at 2:50, in spell 2
        "I tipped a little to my right, and saw red boots hanging from the lawn,
        with legs dropping out."
    Rock 7 at 3:00, in spell 2
        "I swung well over to my left, and saw a row of hairy heads dangling from
        poles. One was hit, and flew up to the lawn."
    Bump 2, between spells 2 and 3
        "I was struck by the goat from Pets' Corner. My head swung three eighths
        of a turn, one way or the other. I was too giddy to say which."
    """

  expect ask(edit inquiry, "who bumped you between bumps 4 and 5?") == """
    Bump 4, between spells 4 and 5
        "I was struck by the egg-and-spoon race. My head swung half a turn."
    Bump 5, between spells 5 and 6
        "I was struck by a runaway pram. My head swung less than half a turn to
        the right. I was too cross to measure it."
    """

  expect_notes(inquiry, rocks: [5, 6, 7], bumps: [2, 4, 5])
}

test "before or after the bump adds nothing to a question about what he saw at a time it names" {
  spells = up_to(7).flat_map(spell => names_of("spell", spell, 6)).map(name => "in {name}")
  others: List<Text> = ["between 3 and 4", "after 2:30", "in spell 2 after bump 1", "at rock 19"]
  when = each(spells + moments().map(moment => "at {moment.0}") + others)
  for asking in ["what did you see", "what happened", "who did you see", "any green boots", ""] {
    wanted = outcome_of("{asking} {when}?")
    for ending in [" before the bump?", ", after the bump", " - just After The Bump!"] {
      line = "{asking} {when}{ending}"
      expect (line, outcome_of(line)) == (line, wanted)
    }
  }
}

test "before or after the bump counts if the line isn't about what he saw, or names no time" {
  (line, wanted) = each(
    ("who bumped you in spell 2 before the bump?", Told { bumps: [1] }),
    ("did anyone bump you at 2:25 after the bump?", Told { bumps: [1, 2] }),
    ("which way did you face in spell 2 before the bump?", Told { bumps: [1] }),
    ("explain spell 2 before the bump", Told { bumps: [1] }),
    ("the scuff in spell 2 after the bump", Told { scuffs: [3] }),
    ("did you see green boots after the bump?", Told { bumps: up_to(5) }),
    ("what did you see in the spell after the bump?", Told { bumps: up_to(5) }),
    ("what did you see first after the bump?", Told { rocks: [4, 5, 6], bumps: [2] }),
    ("bump 2: what did you see after the bump?", Told { rocks: [7, 8, 9], bumps: [3] }),
  )
  expect told_for(line) == wanted
}

test "before or after the bump doesn't lose the spell or the time that's named" {
  var inquiry = Inquiry(deal(7).evidence)
  expect ask(edit inquiry, "did you see green boots at 2:40, after the bump?") == """
    Rock 5 at 2:40, in spell 2
        "I tipped a little to my left, and saw green boots hanging from the lawn,
        with legs dropping out."
    """

  expect ask(edit inquiry, "what did you see at 3:10, after the bump?") == """
    Rock 8 at 3:10, in spell 3
        "I swung well over to my right, and saw someone tethered to the lawn by
        the neck, with a long woolly rope."
    """

  expect ask(edit inquiry, "did you see green boots in spell 2 after the bump?") == """
    Rock 5 at 2:40, in spell 2
        "I tipped a little to my left, and saw green boots hanging from the lawn,
        with legs dropping out."
    Rock 6 at 2:50, in spell 2
        "I tipped a little to my right, and saw red boots hanging from the lawn,
        with legs dropping out."
    Rock 7 at 3:00, in spell 2
        "I swung well over to my left, and saw a row of hairy heads dangling from
        poles. One was hit, and flew up to the lawn."
    Bump 2, between spells 2 and 3
        "I was struck by the goat from Pets' Corner. My head swung three eighths
        of a turn, one way or the other. I was too giddy to say which."
    """

  expect ask(edit inquiry, "what did you see in spell 2 before the bump?") == """
    Rock 5 at 2:40, in spell 2
        "I tipped a little to my left, and saw green boots hanging from the lawn,
        with legs dropping out."
    Rock 6 at 2:50, in spell 2
        "I tipped a little to my right, and saw red boots hanging from the lawn,
        with legs dropping out."
    Rock 7 at 3:00, in spell 2
        "I swung well over to my left, and saw a row of hairy heads dangling from
        poles. One was hit, and flew up to the lawn."
    Bump 2, between spells 2 and 3
        "I was struck by the goat from Pets' Corner. My head swung three eighths
        of a turn, one way or the other. I was too giddy to say which."
    """

  expect_notes(inquiry, rocks: [5, 6, 7, 8], bumps: [2])
}
