// Reads an accusation. It ends the game, so unlike a question it has to be exact: every word and
// every mark in the line is accounted for, and nothing is skipped.
import ./villagers { Villager }

type Words = List<Text>

const openings: List<Words> = [
  ["accuse"],
  ["accuse", "the"],
  ["i", "accuse"],
  ["i", "accuse", "the"],
]

// The charges are listed because free words can take an accusation back, as in "of course not".
const charges: List<Words> = [
  "",
  "of theft",
  "of the theft",
  "of theft of the marrow",
  "of the theft of the marrow",
  "of the crime",
  "of being the thief",
  "of stealing",
  "of stealing it",
  "of stealing the marrow",
  "of stealing the prize marrow",
  "of stealing the duchess",
  "of taking it",
  "of taking the marrow",
  "of taking the prize marrow",
  "of taking the duchess",
].map(charge => words_of(charge))

// Any other mark stays in its word, which then matches nothing.
fn words_of(line: Str) -> Words {
  line.lower_ascii().replace(".", " ").replace("!", " ").words().map(word => copy word)
}

const titles: List<Text> = Villager.all.map(villager => villager.title.lower_ascii())
const surnames: List<Text> = Villager.all.map(villager => villager.surname.lower_ascii())

// Mr and Mrs are one key apart, so neither will do without its surname.
spec fn is_name_of(words: [Text], villager: Villager) -> Bool {
  (title, surname) = (titles[Int(villager)], surnames[Int(villager)])
  words == [surname]
    or words == [title, surname]
    or (words == [title] and title != "mr" and title != "mrs")
}

// The whole line is an opening, this villager's name and perhaps a charge, and it asks nothing.
pub spec fn accuses(line: Str, villager: Villager) -> Bool {
  words = words_of(line)
  not line.has('?') and any start in 0..=words.size, end in start..=words.size {
    openings.has(words[..start])
      and is_name_of(words[start..end], villager)
      and charges.has(words[end..])
  }
}

spec fn mentions(line: Str, villager: Villager) -> Bool {
  words_of(line).has(surnames[Int(villager)]) or words_of(line).has(titles[Int(villager)])
}

pub fn villager_named(words: [Text]) -> Villager? {
  claim every villager: Villager { (result == villager) == is_name_of(words, villager) }

  Villager.all.first_where(villager => {
    (title, surname) = (titles[Int(villager)], surnames[Int(villager)])
    match words {
      [word] => word == surname or (word == title and word is not "mr" | "mrs")
      [first, second] => first == title and second == surname
      else => false
    }
  })
}

pub fn accused_in(line: Str) -> Villager? {
  claim every villager: Villager { (result == villager) == accuses(line, villager) }

  // Nobody is accused by a line that leaves them out, or that brings in anyone else.
  claim if result is some(accused) {
    every villager: Villager { mentions(line, villager) == (villager == accused) }
  }

  words = words_of(line)
  if line.has('?') { return none }

  var start = 0
  if words.get(start) == "i" { start += 1 }
  if words.get(start) != "accuse" { return none }
  start += 1
  if words.get(start) == "the" { start += 1 }

  end = words.find("of") else words.size
  if end < start or not charges.has(words[end..]) { return none }
  villager_named(words[start..end])
}
