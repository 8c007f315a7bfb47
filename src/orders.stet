// Reads an order to write in the notebook, to confront a guest or to leave. Each can change or lose
// the player's work, so unlike a question it has to be a set phrase, with every word accounted for.
import ./accusation { villager_named }
import ./compass { Direction }
import ./rocking { Rock, rock_count }
import ./villagers { Villager }
import ./wording { Wording, cardinal_in, ordinal_in }

pub type Order =
  | quit
  | pencil(Int, Direction?)    // The spell's number may be out of range. None rubs the bearing out.
  | confront(Villager, Rock?)  // None is a rock that's out of range.

// In a phrase, N stands for a number and D for a direction.
const quitting: List<Text> = ["quit", "exit", "bye", "goodbye"]

const erasing: List<Text> = [
  "erase N", "erase spell N", "clear N", "clear spell N", "unface N", "rub N", "rub N out",
  "rub out N", "rub out spell N",
]

const facing: List<Text> = [
  "face N D",
  "facing N D",
  "faced N D",
  "face N to the D",
  "face D N",
  "face spell N D",
  "face D in spell N",
  "spell N D",
  "spell N is D",
  "spell N was D",
  "spell N face D",
  "spell N faced D",
  "spell N facing D",
  "in spell N he faced D",
  "in spell N he was facing D",
  "in spell N his head pointed D",
  "he faced D in spell N",
  "he was facing D in spell N",
]

// An order that's copied from a hint may bring its quotation mark along.
const harmless_marks = ascii_set(`.,:!-"`)

pub fn order_in(line: Str) -> Order? {
  claim if line.has('?') { result is none }

  if line.has('?') or not line.bytes.all(is_plain) { return none }

  words = Wording.of(line).words
  if words.first() == "confront" { return confrontation_in(words[1..]) }

  var parts = List<Text>(), number = 0, direction = ""
  for word in words {
    if (cardinal_in(word) else ordinal_in(word)) is some(found) {
      number = found
      parts.push("N")
    } else if direction_named(word) is not none {
      direction.add(word)  // "north east" is one direction
      if parts.last() != "D" { parts.push("D") }
    } else {
      parts.push(word)
    }
  }

  phrase = parts.join(" ")
  if quitting.has(phrase) { return :quit }
  if erasing.has(phrase) { return :pencil(number, none) }
  if facing.has(phrase) { return :pencil(number, try direction_named(direction)) }
  none
}

// Reads "the major with rock 5", where only the name and the number are needed.
fn confrontation_in(words: [Text]) -> Order? {
  last = try words.last()
  var name = words[..words.size - 1]
  if name.last() == "rock" { name = name[..name.size - 1] }
  if name.last() == "with" { name = name[..name.size - 1] }
  if name.first() == "the" { name = name[1..] }
  villager = try villager_named(name)

  // Figures are a number even if there are too many of them for an Int.
  number = cardinal_in(last) else ordinal_in(last)
  if number is none and not last.bytes.all(byte => byte.is_digit()) { return none }
  :confront(
    villager,
    if number is some(found) and 1 <= found <= rock_count { found - 1 } else { none },
  )
}

fn is_plain(byte: u8) -> Bool {
  byte.is_letter() or byte.is_digit() or byte.is_space() or harmless_marks.has(byte)
}

// Reads "ne" or "northeast".
fn direction_named(word: Str) -> Direction? {
  Direction.all.first_where(
    direction => word == direction.letters.lower_ascii() or word == direction.word.replace("-", "")
  )
}

expect order_in("face 2 {each("NE", "north-east", "north east", "northeast")}")
  == :pencil(2, :north_east)

expect order_in(each("face 2 north or south", "face 2 north south", "face 2 != north")) is none
