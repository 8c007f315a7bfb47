// A glimpse is told again in the notebook, on the map, by the constable and under each topic. These
// tests check that each agrees with the tortoise's own words, as the detective reads them.
import ./detective { Findings, Glimpse, Place, ask, investigate, on_one_line, points, word_for }
import ./inquiry { Inquiry }
import ./mystery { CaseNumber, deal }

type Head = Int where 0 <= it < 8

// Returns an inquiry in which everything has been asked, with these bearings, right or wrong.
fn pencilled(number: CaseNumber, heads: [Head; 6]) -> (Inquiry, Findings) {
  var inquiry = Inquiry(deal(number).evidence)
  findings = investigate(edit inquiry)
  for spell, head in heads { _ = ask(edit inquiry, "face {spell + 1} {points[head]}") }
  (inquiry, findings)
}

// Whether plain words, such as "someone tall" or "a croquet hoop", are about this glimpse.
fn is_about(words: Str, glimpse: Glimpse) -> Bool {
  words.lower_ascii().contains(glimpse.word.trim_suffix("S").lower_ascii())
}

test "the notebook has each glimpse, and the place that the bearing gives" (
  number: CaseNumber,
  heads: [Head; 6],
) {
  var (inquiry, findings) = pencilled(number, heads)
  lines =
    ask(edit inquiry, "notes").lines().filter(line => line.contains(" -> ")).map(line => copy line)
  expect lines.size == 18
  for at, glimpse in findings.glimpses {
    (seen, some(placed)) = lines[at].cut_text(" -> ") else panic("it has an arrow")
    side = if glimpse.is_left { "left" } else { "right" }
    ring = ["lawn", "stalls", "hedge"][glimpse.ring]
    expect on_one_line(seen).starts_with("{at + 1} {side} {ring} ")
    expect word_for(seen) == glimpse.word or seen.contains("someone {glimpse.word.lower_ascii()}")

    place = glimpse.place(heads[glimpse.spell])
    initials = points[place.1].split('-').map(part => part[..1].upper_ascii()).join("")
    expect placed.starts_with("{initials} ")
    expect placed.upper_ascii().contains(findings.landmarks[place].trim_suffix("S"))

    alibis = findings.suspects.filter(suspect => placed.contains("[{suspect.surname}]"))
    expect alibis == findings.suspects.filter(suspect => suspect.place == place)
  }
}

// Returns the rest of the word on the map that starts like this, and its place, going by where it's
// drawn. The tortoise is in column 38, below three rows of spokes, and the rings are 11 apart.
fn find_on_map(map: Str, start: Str) -> (Text, Place) {
  var spokes_above = 0
  for row in map.lines() {
    if row.has('|') { spokes_above += 1 }
    (before, some(rest)) = row.cut_text(" {start}") else continue
    (east, south) =
      (before.size + 1 + (start.size + rest.cut(' ').0.size) / 2 - 38, spokes_above - 3)
    ring = if south == 0 { (east.abs() - 5) / 11 } else { south.abs() - 1 }
    point = [[7, 0, 1], [6, -1, 2], [5, 4, 3]][south.sign() + 1][east.sign() + 1]
    return (rest.cut(' ').0, (ring, point))
  }

  panic("{start} is on the map")
}

test "the map draws each glimpse where the bearing puts it, and each alibi where the packet does" (
  number: CaseNumber,
  heads: [Head; 6],
) {
  var (inquiry, findings) = pencilled(number, heads)
  map = ask(edit inquiry, "map").replace("tea urn", "tea-urn")  // Each caption has to be one word.
  for at, glimpse in findings.glimpses {
    (caption, place) = find_on_map(map, "{at + 1}:")
    expect place == glimpse.place(heads[glimpse.spell])
    expect is_about(caption.replace("nobody", "hedge").replace("bare", "marrow"), glimpse)
  }

  for suspect in findings.suspects {
    expect find_on_map(map, "[{suspect.surname}]").1 == suspect.place
  }
}

fn translates_truly(number: CaseNumber) {
  var inquiry = Inquiry(deal(number).evidence)
  for at, glimpse in investigate(edit inquiry).glimpses {
    meaning = on_one_line(ask(edit inquiry, "explain {at + 1}"))
    expect is_about(meaning.cut_text("that'd be").1 else "", glimpse)

    told = on_one_line(ask(edit inquiry, "rock {at + 1}"))
    is_bare = told.contains(if told.contains("the same as at") { "no airship" } else { "EZIRP" })
    expect meaning.contains("marrow gone") == is_bare
  }
}

test "the constable translates each glimpse truly" (number: CaseNumber) { translates_truly(number) }

test "the constable translates a second look at the bare table truly" { translates_truly(147) }
