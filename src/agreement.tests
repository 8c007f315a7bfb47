// A glimpse is told again in the notebook, on the map, by the constable and under each topic. These
// tests check that each agrees with the tortoise's own words, as the detective reads them.
import ./detective { Findings, Glimpse, Place, ask, investigate, on_one_line, points, word_for }
import ./evidence { Bump, Spell }
import ./inquiry { Inquiry }
import ./mystery { CaseNumber, deal }
import ./page
import ./rocking { Rock }

type Head = Int where 0 <= it < 8

// Returns an inquiry in which everything has been asked, with these bearings, right or wrong.
fn pencilled(number: CaseNumber, heads: [Head; 6]) -> (Inquiry, Findings) {
  var inquiry = Inquiry(deal(number).evidence)
  findings = investigate(edit inquiry)
  for spell, head in heads { _ = ask(edit inquiry, "face {spell + 1} {points[head]}") }
  (inquiry, findings)
}

// Whether plain words, such as "someone tall" or "a croquet hoop", are about this glimpse.
fn is_about(words: Str, glimpse: Glimpse) -> Bool {
  words.lower_ascii().contains(glimpse.word.trim_suffix("S").lower_ascii())
}

test "the notebook has each glimpse, and the place that the bearing gives" (
  number: CaseNumber,
  heads: [Head; 6],
) {
  var (inquiry, findings) = pencilled(number, heads)
  lines =
    ask(edit inquiry, "notes").lines().filter(line => line.contains(" -> ")).map(line => copy line)
  expect lines.size == 18
  for at, glimpse in findings.glimpses {
    (seen, some(placed)) = lines[at].cut_text(" -> ") else panic("it has an arrow")
    side = if glimpse.is_left { "left" } else { "right" }
    ring = ["lawn", "stalls", "hedge"][glimpse.ring]
    expect on_one_line(seen).starts_with("{at + 1} {side} {ring} ")
    expect word_for(seen) == glimpse.word or seen.contains("someone {glimpse.word.lower_ascii()}")

    place = glimpse.place(heads[glimpse.spell])
    initials = points[place.1].split('-').map(part => part[..1].upper_ascii()).join("")
    expect placed.starts_with("{initials} ")
    expect placed.upper_ascii().contains(findings.landmarks[place].trim_suffix("S"))

    alibis = findings.suspects.filter(suspect => placed.contains("[{suspect.surname}]"))
    expect alibis == findings.suspects.filter(suspect => suspect.place == place)
  }
}

// Returns the rest of the word on the map that starts like this, and its place, going by where it's
// drawn. The tortoise is in column 38, below three rows of spokes, and the rings are 11 apart.
fn find_on_map(map: Str, start: Str) -> (Text, Place) {
  var spokes_above = 0
  for row in map.lines() {
    if row.has('|') { spokes_above += 1 }
    (before, some(rest)) = row.cut_text(" {start}") else continue
    (east, south) =
      (before.size + 1 + (start.size + rest.cut(' ').0.size) / 2 - 38, spokes_above - 3)
    ring = if south == 0 { (east.abs() - 5) / 11 } else { south.abs() - 1 }
    point = [[7, 0, 1], [6, -1, 2], [5, 4, 3]][south.sign() + 1][east.sign() + 1]
    return (rest.cut(' ').0, (ring, point))
  }

  panic("{start} is on the map")
}

test "the map draws each glimpse where the bearing puts it, and each alibi where the packet does" (
  number: CaseNumber,
  heads: [Head; 6],
) {
  var (inquiry, findings) = pencilled(number, heads)
  map = ask(edit inquiry, "map").replace("tea urn", "tea-urn")  // Each caption has to be one word.
  for at, glimpse in findings.glimpses {
    (caption, place) = find_on_map(map, "{at + 1}:")
    expect place == glimpse.place(heads[glimpse.spell])
    expect is_about(caption.replace("nobody", "hedge").replace("bare", "marrow"), glimpse)
  }

  for suspect in findings.suspects {
    expect find_on_map(map, "[{suspect.surname}]").1 == suspect.place
  }
}

fn translates_truly(number: CaseNumber) {
  var inquiry = Inquiry(deal(number).evidence)
  for at, glimpse in investigate(edit inquiry).glimpses {
    meaning = on_one_line(ask(edit inquiry, "explain {at + 1}"))
    expect is_about(meaning.cut_text("that'd be").1 else "", glimpse)

    told = on_one_line(ask(edit inquiry, "rock {at + 1}"))
    is_bare = told.contains(if told.contains("the same as at") { "no airship" } else { "EZIRP" })
    expect meaning.contains("marrow gone") == is_bare
  }
}

test "the constable translates each glimpse truly" (number: CaseNumber) { translates_truly(number) }

test "that holds for a second look at the bare table" { translates_truly(147) }

// Things to ask about, and the words of the glimpses that each answer has to tell.
pub const questions: List<(Text, Text)> = [
  ("a bucket", "BUCKET"),
  ("a deckchair", "CHAIR"),
  ("a hoop", "HOOP"),
  ("a gnome", "GNOME"),
  ("a wheelbarrow", "BARROW"),
  ("a molehill", "MOLE"),
  ("the marrow", "MARROW"),
  ("the urn", "URN"),
  ("coconuts", "COCONUTS"),
  ("the tombola", "TOMBOLA"),
  ("cakes", "CAKES"),
  ("the band", "BAND"),
  ("the maypole", "MAYPOLE"),
  ("Punch", "PUNCH"),
  ("the hedge", "HEDGE Tall Short"),
  ("a sack", "Tall Short"),
  ("anyone tall", "Tall"),
  ("anyone short", "Short"),
  ("boots", "Green Red Yellow Blue White"),
  ("green boots", "Green"),
  ("red boots", "Red"),
  ("yellow boots", "Yellow"),
  ("blue boots", "Blue"),
  ("white boots", "White"),
  ("anyone asleep", "Nodding"),
  ("anyone crying", "Weeping"),
  ("a scarf", "Trailing"),
  ("knitting", "Twining"),
  ("crumbs", "Seeding"),
  ("a boa", "Bushy"),
]

test "he tells every glimpse of what he's asked about, and denies only what he never saw" (
  number: CaseNumber,
) {
  var inquiry = Inquiry(deal(number).evidence)
  glimpses = investigate(edit inquiry).glimpses
  for (thing, words) in questions {
    reply = ask(edit inquiry, "did you see {thing}?")
    for at, glimpse in glimpses {
      expect reply.contains("Rock {at + 1} at") == words.words().has(glimpse.word)
    }

    expect reply.contains("Let me see.") == glimpses.any(seen => words.words().has(seen.word))
  }
}

type When = rock(Rock) | spell(Spell) | bump(Bump) | time(PastOne)
type PastOne = Int where 0 <= it <= 300  // in minutes

// Returns the words for a moment, and whether the glimpse came before it (-1) or after it (1).
fn placed(moment: When, at: Int, glimpse: Glimpse) -> (Text, Int) {
  match moment {
    :rock(rock) => ("rock {rock + 1}", (at - rock).sign())
    :spell(spell) => ("spell {spell + 1}", (glimpse.spell - spell).sign())
    :bump(bump) => ("bump {bump + 1}", if glimpse.spell <= bump { -1 } else { 1 })
    :time(minutes) => {
      time = "{1 + minutes / 60}:{(minutes % 60).zero_pad(2)}"
      (time, if glimpse.time < time { -1 } else if glimpse.time > time { 1 } else { 0 })
    }
  }
}

pub const ten_minutes = `"I rocked once every ten minutes, from 2:00 to 4:50. The rest was sky."`

// What follows a denial for a time. It goes by the heading alone, so it can give nothing away.
pub fn warning_for(heading: Str) -> Str {
  if heading.starts_with("What you call") {
    " But people will stand in front of things."
  } else {
    ""
  }
}

// What he says of a thing that isn't in one unbroken run of rocks.
fn denial(thing: Str, rocks: [Int]) -> Text {
  run = match rocks {
    [] => return ten_minutes
    [only] => "rock {only}"
    else => "rocks {rocks[0]} to {rocks[rocks.size - 1]}"
  }

  page.prose("\"{thing}? Not in {run}.{warning_for(thing)}\"")
}

test "before or after any moment, he tells and notes every glimpse of a thing, and no other" (
  number: CaseNumber,
  moment: When,
) {
  fresh = Inquiry(deal(number).evidence)
  var witness = copy fresh
  glimpses = investigate(edit witness).glimpses
  when = placed(moment, 0, glimpses[0]).0
  for (thing, words) in questions + [("anyone", people)] {
    heading = copy ask(edit witness, "did you see {thing}?").lines()[0]
    for (side, sign) in [("before", -1), ("after", 1)] {
      var listing = copy fresh, told: List<Text> = [heading], rocks = List<Int>()
      for at, glimpse in glimpses {
        if placed(moment, at, glimpse).1 != sign { continue }
        rocks.push(at + 1)
        if words.words().has(glimpse.word) { told.push(ask(edit listing, "rock {at + 1}")) }
      }

      var inquiry = copy fresh
      expect ask(edit inquiry, "did you see {thing} {side} {when}?")
        == if told.size > 1 { told.join("\n") } else { denial(heading.cut('?').0[1..], rocks) }
      expect ask(edit inquiry, "notes") == ask(edit listing, "notes")
    }
  }
}

pub const people =
  "Green Red Yellow Blue White Nodding Weeping Trailing Twining Seeding Bushy Tall Short"
