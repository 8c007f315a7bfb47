import ./asking { noted_in, told_in }
import ./deduction { no_bearings }
import ./detective { ask }
import ./mystery { CaseNumber, deal }
import ./sample

test "asking what happened next goes through the whole afternoon once" {
  var inquiry = Inquiry(sample.clues()), told = ""
  for _ in 0..spell_count { told.add(ask(edit inquiry, "what happened next?")) }
  for rock in 1..=18 { expect told.count("Rock {rock} at") == 1 }
  for bump in 1..=5 { expect told.count("Bump {bump},") == 1 }
  expect ask(edit inquiry, "next").contains("That is all")
}

test "the constable translates the latest glimpse" {
  var inquiry = Inquiry(sample.clues())
  expect ask(edit inquiry, "what do you mean?").contains("not told you a glimpse yet")
  expect ask(edit inquiry, "what did you see at 3:30?").contains("a round boat")
  expect ask(edit inquiry, "what do you mean?").contains("Rock 10, that'd be the bandstand.")
}

test "what's been asked and inspected goes into the notebook" {
  var inquiry = Inquiry(sample.clues())
  expect ask(edit inquiry, "scuffs")
    .contains(`Spell 3  (\)  a long groove, running south-east and north-w`)
  for line in ["rock 4", "bump 1", "face 2 east", "face 3 west", "erase 3"] {
    _ = ask(edit inquiry, line)
  }

  expect ask(edit inquiry, "notes").lines()[4..11] == [
    "      ~ bump 1: a quarter turn to the left",
    "SPELL 2   scuff: trampled   facing: east",
    "   4  right lawn    green boots          -> N  gnome [Plumb]",
    "   5  (not asked)",
    "   6  (not asked)",
    "      ~ bump 2: (not asked)",
    "SPELL 3   scuff: SE-NW   facing: ?",
  ]
}

const vocabulary =
  "face erase rock spell bump scuffs explain before after last next map notes hint "
    + "packets rules help 0 1 2 5 6 7 18 19 -1 99999999999999999999 3:10 2:65 oclock n se west who "
    + "green boots marrow sack hedge plumb mrs the of i ? why thief everything happened first "
    + "to - and or between at 3 4:05 ten past one second inspect thrift lawn stalls see small man "
    + "confront with lineup carry on"

test "any mix of words gets a reply that fits the screen, and never ends the game" (
  number: CaseNumber,
  lines: List<List<u8>>,
) {
  words = vocabulary.words().list()
  var inquiry = Inquiry(deal(number).evidence)
  for picks in lines {
    if picks.is_empty() { continue }
    reply = ask(edit inquiry, picks.map(pick => words[Int(pick) % words.size]).join(" "))
    expect not reply.is_empty() and reply.lines().all(line => line.char_count() <= 78)
  }
}

test "no text panics, or accuses anyone without the word accuse" (line: Text) {
  var inquiry = Inquiry(sample.clues())
  expect inquiry.answer(line) is not :accuse(_) or line.lower_ascii().contains("accuse")
}

type Move =
  | rock(Rock)
  | explain(Rock)
  | spell(Spell)
  | bump(Bump)
  | scuff(Spell)
  | face(Spell, Direction)
  | erase(Spell)
  | other(Aside)

table Aside | line: Str {
  next      | "what happened next?"
  all       | "tell me everything"
  meaning   | "what do you mean?"
  boots     | "did you see green boots?"
  marrow    | "did you see the marrow?"
  people    | "who did you see?"
  culprit   | "who did it?"
  hint      | "hint"
  map       | "map"
  notes     | "notes"
  packets   | "packets"
  accuse    | "accuse"
}

table typed(move: Move) -> Text {
  :rock(rock)          => "rock {rock + 1}"
  :explain(rock)       => "explain {rock + 1}"
  :spell(spell)        => "spell {spell + 1}"
  :bump(bump)          => "bump {bump + 1}"
  :scuff(spell)        => "scuff {spell + 1}"
  :face(spell, facing) => "face {spell + 1} {facing.word}"
  :erase(spell)        => "erase {spell + 1}"
  :other(aside)        => aside.line
}

test "the notebook holds just what has been told, and the bearings as they were written" (
  number: CaseNumber,
  moves: List<Move>,
) {
  var inquiry = Inquiry(deal(number).evidence), told = "", bearings = no_bearings
  for move in moves {
    reply = ask(edit inquiry, typed(move))
    if move != :other(:hint) { told.add(reply) }
    if move is :face(spell, facing) { bearings[spell] = facing }
    if move is :erase(spell) { bearings[spell] = none }

    expect inquiry.notebook.bearings == bearings
    expect noted_in(inquiry) == told_in(told)
  }
}

test "a bearing gets the same words whether it's right or wrong" (
  number: CaseNumber,
  spell: Spell,
) {
  var inquiry = Inquiry(deal(number).evidence)
  replies = Direction.all.map(
    facing => ask(edit inquiry, typed(:face(spell, facing))).replace("facing: {facing.word}", "")
  )
  expect replies.all(reply => reply == replies[0])
}

test "he doesn't deny having spoken when he has told of a bump" {
  var inquiry = Inquiry(sample.clues())
  _ = ask(edit inquiry, "who bumped you?")
  expect not ask(edit inquiry, "what do you mean?").contains("not said anything")
}

test "what he says of the conversation so far is true" (number: CaseNumber, moves: List<Move>) {
  var inquiry = Inquiry(deal(number).evidence)
  for move in moves {
    _ = ask(edit inquiry, typed(move))
    has_rock = inquiry.notebook.has_rock

    var aside = copy inquiry
    meaning = ask(edit aside, "what do you mean?")
    expect meaning.starts_with(
      if has_rock.has(true) { "Constable Dock bends" } else { "\"I have not told you a glimpse" }
    )

    if ask(edit aside, "next").contains("That is all") { expect not has_rock.has(false) }
  }
}

test "whichever guests are named, in whatever order, just their packets are shown" {
  var inquiry = Inquiry(sample.clues())
  fete = sample.afternoon().fete
  choice = each(1..64)
  guests = [0, 1, 2, 3, 4, 5].filter(at => (choice >> at) % 2 == 1).map(at => fete.guests[at])
  surnames = guests.map(guest => copy guest.villager.surname)
  names = each(
    surnames,
    surnames.reversed() + surnames,
    guests.map(guest => guest.villager.full_name()),
    guests.map(guest => copy guest.villager.title),
  )
  noun = if guests.size == 1 { "packet" } else { "packets" }
  expect ask(edit inquiry, "{each("compare", "the alibis of")} {names.join(", ")}")
    == "Gladstone knows nobody by name, but the constable finds the {noun}.\n\n"
      + packets.show(fete.garden, guests)
}

type Letter = u8 where 'a' <= it <= 'z'
type Letters = List<Letter> where it.size <= 20
type FewMoves = List<Move> where it.size <= 30

test "asked if he saw a thing that he doesn't know, he blinks and nothing is noted" (
  letters: Letters,
  moves: FewMoves,
) {
  var inquiry = Inquiry(sample.clues())
  for move in moves { _ = ask(edit inquiry, typed(move)) }
  notes = ask(edit inquiry, "notes")

  // None of his words begins with zz.
  thing =
    each("a zz{letters.map(letter => "{Char(letter)}").join("")}", "an owl", "a small dog", "a man")
  for ending in ["", "?", " at all?", " then?", " next?"] {
    line = "{each("did", "Did", "Gladstone, did")} you see {thing}{ending}"
    expect ask(edit inquiry, line).starts_with("Gladstone blinks")
    expect ask(edit inquiry, "notes") == notes
  }
}

test "the lawn and the stalls are their six rocks, whatever has been told already" (
  number: CaseNumber,
  moves: List<Move>,
) {
  var inquiry = Inquiry(deal(number).evidence)
  for move in moves { _ = ask(edit inquiry, typed(move)) }
  for (place, rocks) in [
    ("on the lawn", "1 to 6"),
    ("at the stalls", "7 to 12"),
    ("at the stalls and on the lawn", "1 to 12"),
  ] {
    for asking in ["what did you see", "what happened", "what was", "tell me everything you saw"] {
      var asked = copy inquiry, listed = copy inquiry
      expect ask(edit asked, "{asking} {place}?") == ask(edit listed, "rocks {rocks}")
      expect asked.notebook == listed.notebook
    }
  }
}

test "the constable has nothing to translate until a glimpse has been told" {
  var inquiry = Inquiry(deal(7).evidence)
  expect ask(edit inquiry, "what do you mean?")
    == `"I have not told you a glimpse yet. Ask me what happened."`
  expect ask(edit inquiry, "rock 7") == """
    Rock 7 at 3:00, in spell 2
        "I swung well over to my left, and saw a row of hairy heads dangling from
        poles. One was hit, and flew up to the lawn."
    """

  expect ask(edit inquiry, "what do you mean?") == """
    Constable Dock bends over, and considers it from between his knees.
        "Rock 7, that'd be the coconut shy."
    """
}
