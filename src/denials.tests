// A player builds on his denials, so each has to be true as it's printed, whatever was meant. These
// tests count from 1, as the player does.
import ./agreement { people, questions, ten_minutes, warning_for }
import ./detective { Glimpse, ask, between, investigate, on_one_line }
import ./inquiry { Inquiry }
import ./mystery { CaseNumber, deal }

// `heading` is what he calls it when there's no time in the question, and `rocks` all show it.
type Thing { name: Text, heading: Text, rocks: List<Int> }

fn things_in(take witness: Inquiry) -> List<Thing> {
  glimpses = investigate(edit witness).glimpses
  var things = List<Thing>()
  for (name, words) in questions + [("anyone", people)] {
    things.push(Thing {
      name,
      heading: between(ask(edit witness, "did you see {name}?"), "\"", "?"),
      rocks: all_rocks.filter(rock => words.words().has(glimpses[rock - 1].word)),
    })
  }

  things
}

const all_rocks: List<Int> = List.filled_by(18, at => at + 1)

// Reads "rocks 1 to 16 or rock 18", and expects each run to be whole, and the earliest first.
fn read_runs(text: Str) -> List<Int> {
  var rocks = List<Int>()
  for run in text.split_text(" or ") {
    ends = run.words().filter_map(word => word.to_int())
    (first, last) = (ends[0], ends[ends.size - 1])
    expect run == if first == last { "rock {first}" } else { "rocks {first} to {last}" }
    expect 1 <= first <= last <= 18 and rocks.all(earlier => earlier < first - 1)
    rocks.extend(all_rocks[first - 1..last])
  }

  rocks
}

// Expects a denial of this thing and nothing more, and returns the rocks that it names.
fn read_denial(paragraph: Str, thing: Thing) -> List<Int> {
  words = on_one_line(paragraph)
  expect words.starts_with("\"{thing.heading}? Not in rock")

  runs = between(words, "? Not in ", ".")
  expect words == "\"{thing.heading}? Not in {runs}.{warning_for(thing.heading)}\""
  expect paragraph.lines().all(line => line.char_count() <= 78)
  read_runs(runs)
}

// A time that has just this rock in it.
table around(rock: Int) -> Text {
  1    => "before rock 2"
  18   => "after rock 17"
  else => "after rock {rock - 1} and before rock {rock + 1}"
}

test "in any set of rocks, he tells each glimpse of a thing, or names just those rocks" (
  number: CaseNumber,
  is_asked: [Bool; 18],
) {
  fresh = Inquiry(deal(number).evidence)
  asked = all_rocks.filter(rock => is_asked[rock - 1])

  // They're asked for latest first, beginning with a time that has no rock in it.
  var when = "after rock 18"
  for rock in reverse asked { when.add(" or {around(rock)}") }

  for thing in things_in(fresh) {
    var inquiry = copy fresh
    reply = ask(edit inquiry, "did you see {thing.name} {when}?")
    seen = asked.filter(rock => thing.rocks.has(rock))
    expect all_rocks.filter(rock => reply.contains("Rock {rock} at")) == seen
    if asked.is_empty() {
      expect reply == ten_minutes
    } else if seen.is_empty() {
      expect read_denial(reply, thing) == asked
    }
  }
}

test "a landmark gets the same warning at a rock, whether or not someone hid it" (
  number: CaseNumber,
) {
  var inquiry = Inquiry(deal(number).evidence)
  landmarks = things_in(inquiry).filter(thing => thing.heading.starts_with("What you call"))
  expect landmarks.size == 15
  for landmark in landmarks {
    for rock in all_rocks {
      if landmark.rocks.has(rock) { continue }
      expect on_one_line(ask(edit inquiry, "did you see anyone by {landmark.name} {around(rock)}?"))
        == "\"{landmark.heading}? Not in rock {rock}. But people will stand in front of things.\""
    }
  }
}

const links: List<Text> = [
  "before", "after", "and before", "and after", "or before", "or after", "before or after",
  "at or after", "in", "at", "between", "and", "or", "to", "until", "from just after", "since",
]

const moments: List<Text> = [
  "rock 1", "rock 5", "rock 12", "rock 18", "spell 2", "the third spell", "spell 6", "bump 1",
  "bumps 4 and 2", "the bump", "2:30", "3:05", "4:50", "half past three", "3", "4", "8", "the last",
]

// A piece of a question, such as "green boots after 2:30". The numbers pick its words.
type Clause { thing: u8?, link: u8, moment: u8 }
type Clauses = List<Clause> where 1 <= it.size <= 3
type Jumbles = List<Clauses> where it.size <= 30

fn Clause.words(self, things: [Thing]) -> Text {
  name = if @thing is some(pick) { things[Int(pick) % things.size].name[..] } else { "" }
  "{name} {links[Int(@link) % links.size]} {moments[Int(@moment) % moments.size]}"
}

test "however jumbled the question, a denial is true, and just what's told is noted" (
  number: CaseNumber,
  jumbles: Jumbles,
) {
  fresh = Inquiry(deal(number).evidence)
  things = things_in(fresh)
  for clauses in jumbles {
    var inquiry = copy fresh
    line = "did you see {clauses.map(clause => clause.words(things)).join(" ")}?"
    reply = ask(edit inquiry, line)
    for paragraph in reply.split_text("\n\n") {
      if not paragraph.contains("Not ") or paragraph.contains("Not in any glimpse") { continue }
      if paragraph.starts_with("\"Not ") {
        expect line.contains("bump")  // Only a denial of bumps needn't say what it's about.
        continue
      }

      thing = things.first_where(named => paragraph.starts_with("\"{named.heading}?"))
        else panic("{paragraph} should name a thing")
      expect not read_denial(paragraph, thing).any(rock => thing.rocks.has(rock))
    }

    for at, is_noted in inquiry.notebook.has_rock {
      expect is_noted == reply.contains("Rock {at + 1} at")
    }

    for at, is_noted in inquiry.notebook.has_bump {
      expect is_noted == reply.contains("Bump {at + 1},")
    }
  }
}
