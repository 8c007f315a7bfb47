// A player builds on his denials, so each has to be true as it's printed, whatever was meant. These
// tests count from 1, as the player does.
import ./asking { Told, expect_notes, glimpses_in, noted_in, outcome_of, ten_minutes, told_in }
import ./detective { Glimpse, ask, between, investigate, on_one_line }
import ./evidence { Bump, Spell }
import ./inquiry { Inquiry }
import ./mystery { CaseNumber, deal }
import ./naming { PastOne, on_the_clock, up_to }
import ./sample

// Things to ask about, and the words of the glimpses that each answer has to tell.
const questions: List<(Text, Text)> = [
  ("a bucket", "BUCKET"),
  ("a deckchair", "CHAIR"),
  ("a hoop", "HOOP"),
  ("a gnome", "GNOME"),
  ("a wheelbarrow", "BARROW"),
  ("a molehill", "MOLE"),
  ("the marrow", "MARROW"),
  ("the urn", "URN"),
  ("coconuts", "COCONUTS"),
  ("the tombola", "TOMBOLA"),
  ("cakes", "CAKES"),
  ("the band", "BAND"),
  ("the maypole", "MAYPOLE"),
  ("Punch", "PUNCH"),
  ("the hedge", "HEDGE Tall Short"),
  ("a sack", "Tall Short"),
  ("anyone tall", "Tall"),
  ("anyone short", "Short"),
  ("boots", "Green Red Yellow Blue White"),
  ("green boots", "Green"),
  ("red boots", "Red"),
  ("yellow boots", "Yellow"),
  ("blue boots", "Blue"),
  ("white boots", "White"),
  ("anyone asleep", "Nodding"),
  ("anyone crying", "Weeping"),
  ("a scarf", "Trailing"),
  ("knitting", "Twining"),
  ("crumbs", "Seeding"),
  ("a boa", "Bushy"),
]

const people =
  "Green Red Yellow Blue White Nodding Weeping Trailing Twining Seeding Bushy Tall Short"

// `heading` is what he calls it when there's no time in the question, and `rocks` all show it.
type Thing { name: Text, heading: Text, rocks: List<Int> }

fn things_in(take witness: Inquiry) -> List<Thing> {
  glimpses = investigate(edit witness).glimpses
  var things = List<Thing>()
  for (name, words) in questions + [("anyone", people)] {
    things.push(Thing {
      name,
      heading: between(ask(edit witness, "did you see {name}?"), "\"", "?"),
      rocks: all_rocks.filter(rock => words.words().has(glimpses[rock - 1].word)),
    })
  }

  things
}

const all_rocks: List<Int> = List.filled_by(18, at => at + 1)

// Reads "rocks 1 to 16 or rock 18", and expects each run to be whole, and the earliest first.
fn read_runs(text: Str) -> List<Int> {
  var rocks = List<Int>()
  for run in text.split_text(" or ") {
    ends = run.words().filter_map(word => word.to_int())
    (first, last) = (ends[0], ends[ends.size - 1])
    expect run == if first == last { "rock {first}" } else { "rocks {first} to {last}" }
    expect 1 <= first <= last <= 18 and rocks.all(earlier => earlier < first - 1)
    rocks.extend(all_rocks[first - 1..last])
  }

  rocks
}

// What follows a denial for a time. It goes by the heading alone, so it can give nothing away.
fn warning_for(heading: Str) -> Str {
  if heading.starts_with("What you call") {
    " But people will stand in front of things."
  } else {
    ""
  }
}

// Expects a denial of this thing and nothing more, and returns the rocks that it names.
fn read_denial(paragraph: Str, thing: Thing) -> List<Int> {
  words = on_one_line(paragraph)
  expect words.starts_with("\"{thing.heading}? Not in rock")

  runs = between(words, "? Not in ", ".")
  expect words == "\"{thing.heading}? Not in {runs}.{warning_for(thing.heading)}\""
  expect paragraph.lines().all(line => line.char_count() <= 78)
  read_runs(runs)
}

// A time that has just this rock in it.
table around(rock: Int) -> Text {
  1    => "before rock 2"
  18   => "after rock 17"
  else => "after rock {rock - 1} and before rock {rock + 1}"
}

test "in any set of rocks, he tells each glimpse of a thing, or names just those rocks" (
  number: CaseNumber,
  is_asked: [Bool; 18],
) {
  fresh = Inquiry(deal(number).evidence)
  asked = all_rocks.filter(rock => is_asked[rock - 1])

  // They're asked for latest first, beginning with a time that has no rock in it.
  var when = "after rock 18"
  for rock in reverse asked { when.add(" or {around(rock)}") }

  for thing in things_in(fresh) {
    var inquiry = copy fresh
    reply = ask(edit inquiry, "did you see {thing.name} {when}?")
    seen = asked.filter(rock => thing.rocks.has(rock))
    expect glimpses_in(reply) == seen
    if asked.is_empty() {
      expect reply == ten_minutes
    } else if seen.is_empty() {
      expect read_denial(reply, thing) == asked
    }
  }
}

test "a landmark gets the same warning at a rock, whether or not someone hid it" (
  number: CaseNumber,
) {
  var inquiry = Inquiry(deal(number).evidence)
  landmarks = things_in(inquiry).filter(thing => thing.heading.starts_with("What you call"))
  expect landmarks.size == 15
  for landmark in landmarks {
    for rock in all_rocks {
      if landmark.rocks.has(rock) { continue }
      expect on_one_line(ask(edit inquiry, "did you see anyone by {landmark.name} {around(rock)}?"))
        == "\"{landmark.heading}? Not in rock {rock}. But people will stand in front of things.\""
    }
  }
}

const links: List<Text> = [
  "before", "after", "and before", "and after", "or before", "or after", "before or after",
  "at or after", "in", "at", "between", "and", "or", "to", "until", "from just after", "since",
]

const moments: List<Text> = [
  "rock 1", "rock 5", "rock 12", "rock 18", "spell 2", "the third spell", "spell 6", "bump 1",
  "bumps 4 and 2", "the bump", "2:30", "3:05", "4:50", "half past three", "3", "4", "8", "the last",
]

// A piece of a question, such as "green boots after 2:30". The numbers pick its words.
type Clause { thing: u8?, link: u8, moment: u8 }
type Clauses = List<Clause> where 1 <= it.size <= 3
type Jumbles = List<Clauses> where it.size <= 30

fn Clause.words(self, things: [Thing]) -> Text {
  name = if @thing is some(pick) { things[Int(pick) % things.size].name[..] } else { "" }
  "{name} {links[Int(@link) % links.size]} {moments[Int(@moment) % moments.size]}"
}

test "however jumbled the question, a denial is true, and just what's told is noted" (
  number: CaseNumber,
  jumbles: Jumbles,
) {
  fresh = Inquiry(deal(number).evidence)
  things = things_in(fresh)
  for clauses in jumbles {
    var inquiry = copy fresh
    line = "did you see {clauses.map(clause => clause.words(things)).join(" ")}?"
    reply = ask(edit inquiry, line)
    for paragraph in reply.split_text("\n\n") {
      if not paragraph.contains("Not ") or paragraph.contains("Not in any glimpse") { continue }
      if paragraph.starts_with("\"Not ") {
        expect line.contains("bump")  // Only a denial of bumps needn't say what it's about.
        continue
      }

      thing = things.first_where(named => paragraph.starts_with("\"{named.heading}?"))
        else panic("{paragraph} should name a thing")
      expect not read_denial(paragraph, thing).any(rock => thing.rocks.has(rock))
    }

    expect noted_in(inquiry) == Told { rocks: glimpses_in(reply), bumps: told_in(reply).bumps }
  }
}

test "he tells every glimpse of what he's asked about, and denies only what he never saw" (
  number: CaseNumber,
) {
  var inquiry = Inquiry(deal(number).evidence)
  glimpses = investigate(edit inquiry).glimpses
  for (thing, words) in questions {
    reply = ask(edit inquiry, "did you see {thing}?")
    expect glimpses_in(reply) == up_to(18).filter(n => words.words().has(glimpses[n - 1].word))
    expect reply.contains("Let me see.") == glimpses.any(seen => words.words().has(seen.word))
  }
}

type When = rock(Rock) | spell(Spell) | bump(Bump) | time(PastOne)

// Returns the words for a moment, and whether the glimpse came before it (-1) or after it (1).
fn placed(moment: When, at: Int, glimpse: Glimpse) -> (Text, Int) {
  match moment {
    :rock(rock) => ("rock {rock + 1}", (at - rock).sign())
    :spell(spell) => ("spell {spell + 1}", (glimpse.spell - spell).sign())
    :bump(bump) => ("bump {bump + 1}", if glimpse.spell <= bump { -1 } else { 1 })
    :time(minutes) => {
      time = on_the_clock(minutes)
      (time, if glimpse.time < time { -1 } else if glimpse.time > time { 1 } else { 0 })
    }
  }
}

// What he says of a thing that isn't in one unbroken run of rocks.
fn denial(thing: Str, rocks: [Int]) -> Text {
  run = match rocks {
    [] => return ten_minutes
    [only] => "rock {only}"
    else => "rocks {rocks[0]} to {rocks[rocks.size - 1]}"
  }

  page.prose("\"{thing}? Not in {run}.{warning_for(thing)}\"")
}

test "before or after any moment, he tells and notes every glimpse of a thing, and no other" (
  number: CaseNumber,
  moment: When,
) {
  fresh = Inquiry(deal(number).evidence)
  var witness = copy fresh
  glimpses = investigate(edit witness).glimpses
  when = placed(moment, 0, glimpses[0]).0
  for (thing, words) in questions + [("anyone", people)] {
    heading = copy ask(edit witness, "did you see {thing}?").lines()[0]
    for (side, sign) in [("before", -1), ("after", 1)] {
      var listing = copy fresh, told: List<Text> = [heading], rocks = List<Int>()
      for at, glimpse in glimpses {
        if placed(moment, at, glimpse).1 != sign { continue }
        rocks.push(at + 1)
        if words.words().has(glimpse.word) { told.push(ask(edit listing, "rock {at + 1}")) }
      }

      var inquiry = copy fresh
      expect ask(edit inquiry, "did you see {thing} {side} {when}?")
        == if told.size > 1 { told.join("\n") } else { denial(heading.cut('?').0[1..], rocks) }
      expect ask(edit inquiry, "notes") == ask(edit listing, "notes")
    }
  }
}

test "he tells every glimpse of a topic, and no other" {
  var inquiry = Inquiry(sample.clues())
  told = ask(edit inquiry, "did you see green boots?")
  expect glimpses_in(told) == [4, 5, 6]
  expect ask(edit inquiry, "any yellow boots?")
    == "\"Someone in yellow boots? Not in any glimpse of mine.\""
}

test "he doesn't deny having looked at a spot that someone was hiding" {
  var inquiry = Inquiry(sample.clues())
  expect ask(edit inquiry, "did you see the tea urn?")
    .replace("\n", " ")
    .contains("stand in front of things")
}

test "of two things, he denies just the one that he didn't see" {
  reply = outcome_of("did you see green boots or yellow boots after 2:40?").0
  expect reply.starts_with("\"Someone in green boots? Let me see.\"\nRock 6 at")
  expect reply.ends_with("\n\n\"Someone in yellow boots? Not in rocks 6 to 18.\"")
  expect outcome_of("green or yellow boots after 3?").0 == """
    "Someone in green boots? Not in rocks 8 to 18."

    "Someone in yellow boots? Not in rocks 8 to 18."
    """

  expect outcome_of("green boots after 2:00 and before 2:30?").0
    == `"Someone in green boots? Not in rocks 2 to 3."`
}

test "a denial for the whole afternoon names the thing, and no rocks" {
  var inquiry = Inquiry(deal(7).evidence)
  expect ask(edit inquiry, "did you see the marrow?") == """
    "What you call the marrow table? Someone may have been in front of it. I did
    see sacks, later on."
    """

  expect ask(edit inquiry, "did you see the tea urn?") == """
    "What you call the tea urn? I never saw it. But people will stand in front of
    things."
    """

  expect ask(edit inquiry, "did you see yellow boots?")
    == `"Someone in yellow boots? Not in any glimpse of mine."`
}

test "he tells each glimpse of a thing before or after, or says that there's none" {
  var inquiry = Inquiry(deal(7).evidence)
  expect ask(edit inquiry, "did you see green boots after 2:30?") == """
    "Someone in green boots? Let me see."
    Rock 5 at 2:40, in spell 2
        "I tipped a little to my left, and saw green boots hanging from the lawn,
        with legs dropping out."
    """

  expect ask(edit inquiry, "did you see green boots after 2:40?")
    == `"Someone in green boots? Not in rocks 6 to 18."`
  expect ask(edit inquiry, "did you see red boots before bump 1?")
    == `"Someone in red boots? Not in rocks 1 to 4."`
  expect ask(edit inquiry, "notes") == """
    SPELL 1   scuff: not inspected   facing: ?
       1  (not asked)
       2  (not asked)
       3  (not asked)
       4  (not asked)
          ~ bump 1: (not asked)
    SPELL 2   scuff: not inspected   facing: ?
       5  left  lawn    green boots
       6  (not asked)
       7  (not asked)
          ~ bump 2: (not asked)
    SPELL 3   scuff: not inspected   facing: ?
       8  (not asked)
       9  (not asked)
      10  (not asked)
          ~ bump 3: (not asked)
    SPELL 4   scuff: not inspected   facing: ?
      11  (not asked)
      12  (not asked)
      13  (not asked)
          ~ bump 4: (not asked)
    SPELL 5   scuff: not inspected   facing: ?
      14  (not asked)
      15  (not asked)
          ~ bump 5: (not asked)
    SPELL 6   scuff: not inspected   facing: ?
      16  (not asked)
      17  (not asked)
      18  (not asked)
    """
}

test "when he mistakes a question, his denial shows what he understood" {
  var inquiry = Inquiry(deal(7).evidence)
  expect ask(edit inquiry, "did you see green boots after 2:30 and a hammock before 3:00?")
    .starts_with(`"What you call the deckchair? Not in rocks 5 to 6.`)
}

test "a denial names the thing and the rocks, if the time has any" {
  var inquiry = Inquiry(deal(7).evidence)
  expect ask(edit inquiry, "did you see green boots after rock 17?")
    == `"Someone in green boots? Not in rock 18."`
  expect ask(edit inquiry, "did you see red boots before 2:20?")
    == `"Someone in red boots? Not in rocks 1 to 2."`
  expect ask(edit inquiry, "did you see anyone tall before or after rock 17?")
    == `"Someone tall? Not in rocks 1 to 16 or rock 18."`
  expect ask(edit inquiry, "did you see green boots or a hammock after 4:50?")
    == `"I rocked once every ten minutes, from 2:00 to 4:50. The rest was sky."`
  expect_notes(inquiry, rocks: [], bumps: [])
}

test "denying a landmark for a time, he warns that someone may have hidden it" {
  var inquiry = Inquiry(deal(7).evidence)
  expect ask(edit inquiry, "did you see anyone at the marrow table after 3:00?") == """
    "What you call the marrow table? Not in rocks 8 to 18. But people will stand
    in front of things."
    """

  expect ask(edit inquiry, "did you see anyone by the bandstand before 4:00?") == """
    "What you call the bandstand? Not in rocks 1 to 12. But people will stand in
    front of things."
    """

  expect ask(edit inquiry, "did you see the maypole before spell 2?") == """
    "What you call the maypole? Not in rocks 1 to 4. But people will stand in
    front of things."
    """

  expect ask(edit inquiry, "did you see the maypole after 3:00?") == """
    "What you call the maypole? Let me see."
    Rock 11 at 3:40, in spell 4
        "I swung well over to my left, and saw a tall jellyfish on a stick, its
        ribbons all reaching up for the grass."
    """

  expect_notes(inquiry, rocks: [11], bumps: [])
}

test "each thing gets its own paragraph, and only a landmark the warning" {
  var inquiry = Inquiry(deal(7).evidence)
  expect ask(edit inquiry, "did you see green boots or a hammock after 3:00?") == """
    "What you call the deckchair? Not in rocks 8 to 18. But people will stand in
    front of things."

    "Someone in green boots? Not in rocks 8 to 18."
    """

  expect ask(edit inquiry, "did you see green boots or a hammock after 2:30 and before 3:00?")
    == """
      "What you call the deckchair? Not in rocks 5 to 6. But people will stand in
      front of things."

      "Someone in green boots? Let me see."
      Rock 5 at 2:40, in spell 2
          "I tipped a little to my left, and saw green boots hanging from the lawn,
          with legs dropping out."
      """

  expect_notes(inquiry, rocks: [5], bumps: [])
}
