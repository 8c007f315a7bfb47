// Picks the words that matter out of whatever the player types.
import unicode
import ./compass { Direction }
import ./villagers { Villager }

pub type Wording { pub readonly words: List<Text>, pub readonly has_question_mark: Bool }

// An 's is dropped, so that "Major's" is a name, and the end of "what's" isn't taken for south.
pub fn Wording.of(line: Str) -> Wording {
  plain = unicode.lower(line).replace("’", "'").replace("'s", "").replace("'", "")
  words = unicode.split_where(plain, c => not (unicode.is_letter(c) or c.is_digit()))
  Wording {
    words: words.filter(word => not word.is_empty()).map(word => copy word),
    has_question_mark: line.has('?'),
  }
}

// Whether the word is one of the choices, which are separated by spaces, or is one with an s added.
pub fn is_among(word: Str, choices: Str) -> Bool {
  choices.words().any(choice => word == choice or word.strip_suffix("s") == choice)
}

pub fn Wording.mentions(self, choices: Str) -> Bool { @words.any(word => is_among(word, choices)) }

pub fn Wording.is_only(self, choices: Str) -> Bool { @words is [word] and is_among(word, choices) }

// A title has to be exact, since Mrs isn't the plural of Mr.
pub fn Wording.names(self, villager: Villager) -> Bool {
  @mentions(villager.surname.lower_ascii()) or @words.has(villager.title.lower_ascii())
}

const cardinals = "one two three four five six seven eight nine ten eleven twelve thirteen "
  + "fourteen fifteen sixteen seventeen eighteen"

const ordinals = "first second third fourth fifth sixth seventh eighth ninth tenth eleventh "
  + "twelfth thirteenth fourteenth fifteenth sixteenth seventeenth eighteenth"

// Reads "3", "3rd", "three" or "third".
fn number_in(word: Str) -> Int? {
  for spellings in [cardinals, ordinals] {
    if spellings.words().list().find(word) is some(at) { return at + 1 }
  }

  word.trim_suffix("st").trim_suffix("nd").trim_suffix("rd").trim_suffix("th").to_int()
}

pub fn Wording.numbers(self) -> List<Int> { @words.filter_map(word => number_in(word)) }

// Reads "2:30", "14.30" or "three o'clock", as an hour and a minute.
pub fn Wording.time(self) -> (Int, Int)? {
  for at in 1..@words.size {
    hour = number_in(@words[at - 1]) else continue
    if is_among(@words[at], "oclock pm") { return (hour, 0) }
    if @words[at].size == 2 and @words[at].to_int() is some(minute) { return (hour, minute) }
  }

  none
}

// Reads "ne", "north east", "north-east" or "northeast". Returns none unless there's just one.
pub fn Wording.direction(self) -> Direction? {
  spelled = @words.filter(word => direction_named(word) is not none).join("")
  direction_named(spelled)
}

fn direction_named(word: Str) -> Direction? {
  Direction.all.first_where(
    direction => word == direction.letters.lower_ascii() or word == direction.word.replace("-", "")
  )
}

expect Wording.of(each("NE", "north-east", "to the northeast")).direction() == :north_east
expect Wording.of(each("north or south", "what's up")).direction() is none
expect Wording.of("the 2nd, 11 or twelfth of three").numbers() == [2, 11, 12, 3]
expect Wording.of("at 2:30?").time() == (2, 30) and Wording.of("four o'clock").time() == (4, 0)
expect Wording.of("  What's at the FÊTE?").words == ["what", "at", "the", "fête"]
expect Wording.of("Plumb's boots").mentions("thrift plumb")
expect not Wording.of("plumber").mentions("plumb")
expect not Wording.of("Mrs Medlar").names(:sorrel)
