// Reads an order to write in the notebook, to confront a guest or to leave. Each can change or lose
// the player's work, so unlike a question it has to be a set phrase, with every word accounted for.
import ./accusation { villager_named }
import ./compass { Direction }
import ./evidence { Spell, spell_count }
import ./rocking { Rock, rock_count }
import ./villagers { Villager }
import ./wording { Wording, cardinal_in, ordinal_in }

// A spell or a rock is none if its number is out of range.
pub type Order =
  | quit
  | pencil(Spell?, Direction?)  // With no direction, it rubs the bearing out.
  | carry(Spell?, Spell?)
  | confront(Villager, Rock?)

// In a phrase, N stands for a number and D for a direction.
const quitting: List<Text> = ["quit", "exit", "bye", "goodbye"]

const erasing: List<Text> = [
  "erase N", "erase spell N", "clear N", "clear spell N", "unface N", "rub N", "rub N out",
  "rub out N", "rub out spell N",
]

const facing: List<Text> = [
  "face N D",
  "facing N D",
  "faced N D",
  "face N to the D",
  "face D N",
  "face spell N D",
  "face D in spell N",
  "spell N D",
  "spell N is D",
  "spell N was D",
  "spell N face D",
  "spell N faced D",
  "spell N facing D",
  "in spell N he faced D",
  "in spell N he was facing D",
  "in spell N his head pointed D",
  "he faced D in spell N",
  "he was facing D in spell N",
]

// An order that's copied from a hint may bring its quotation mark along.
const harmless_marks = ascii_set(`.,:!-"`)

pub fn order_in(line: Str) -> Order? {
  claim if line.has('?') { result is none }

  if line.has('?') or not line.bytes.all(is_plain) { return none }

  words = Wording.of(line).words
  if words.first() == "confront" { return confrontation_in(words[1..]) }
  if words.first() == "carry" { return carry_in(words[1..]) }

  var parts = List<Text>(), spell: Spell? = none, direction = ""
  for word in words {
    if number_in(word) is not none {
      spell = index_in(word, spell_count)
      parts.push("N")
    } else if direction_named(word) is not none {
      direction.add(word)  // "north east" is one direction
      if parts.last() != "D" { parts.push("D") }
    } else {
      parts.push(word)
    }
  }

  phrase = parts.join(" ")
  if quitting.has(phrase) { return :quit }
  if erasing.has(phrase) { return :pencil(spell, none) }
  if facing.has(phrase) { return :pencil(spell, try direction_named(direction)) }
  none
}

// Reads "the major with rock 5", where only the name and the number are needed.
fn confrontation_in(words: [Text]) -> Order? {
  last = try words.last()
  var name = words[..words.size - 1]
  if name.last() == "rock" { name = name[..name.size - 1] }
  if name.last() == "with" { name = name[..name.size - 1] }
  if name.first() == "the" { name = name[1..] }
  villager = try villager_named(name)
  if not is_number(last) { return none }
  :confront(villager, index_in(last, rock_count))
}

// Reads "spell 1 to spell 2", where neither "spell" is needed.
fn carry_in(words: [Text]) -> Order? {
  at = try words.find("to")
  from = try spell_number_in(words[..at])
  to = try spell_number_in(words[at + 1..])
  :carry(index_in(from, spell_count), index_in(to, spell_count))
}

fn spell_number_in(words: [Text]) -> Text? {
  match words {
    [number] | ["spell", number] if is_number(number) => copy number
    else => none
  }
}

fn number_in(word: Str) -> Int? { cardinal_in(word) else ordinal_in(word) }

// Figures are a number even if there are too many of them for an Int.
fn is_number(word: Str) -> Bool {
  number_in(word) is not none or word.bytes.all(byte => byte.is_digit())
}

// Turns a number from 1 to count into one that starts at 0. Any other is none.
fn index_in(word: Str, count: Int) -> Int? {
  claim if result is some(index) { 0 <= index < count }

  number = try number_in(word)
  if 1 <= number <= count { number - 1 } else { none }
}

fn is_plain(byte: u8) -> Bool {
  byte.is_letter() or byte.is_digit() or byte.is_space() or harmless_marks.has(byte)
}

// Reads "ne" or "northeast".
fn direction_named(word: Str) -> Direction? {
  Direction.all.first_where(
    direction => word == direction.letters.lower_ascii() or word == direction.word.replace("-", "")
  )
}

expect order_in("face 2 {each("NE", "north-east", "north east", "northeast")}")
  == :pencil(1, :north_east)

expect order_in(each("face 2 north or south", "face 2 north south", "face 2 != north")) is none
