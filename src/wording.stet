// Picks the words that matter out of whatever the player types.
import unicode
import ./villagers { Villager }

pub type Wording {
  pub readonly words: List<Text>,
  pub readonly dashes: Set<Int>,  // the positions of the words that follow a dash, as 3 does in 1-3
  pub readonly has_question_mark: Bool,
}

// A final 's is dropped, so that "Major's" is a name.
// A time such as 2:30 stays one word.
pub fn Wording.of(line: Str) -> Wording {
  plain = unicode.lower(line).replace("’", "'").replace("–", "-").replace("p.m", "pm")
  var words = List<Text>(), dashes = Set<Int>()
  for piece in plain.split('-') {
    if not words.is_empty() { dashes.add(words.size) }
    words.append(words_in(piece))
  }

  Wording { words, dashes, has_question_mark: line.has('?') }
}

fn words_in(plain: Str) -> List<Text> {
  var words = List<Text>()
  for run in unicode.split_where(
    plain,
    c => not (unicode.is_letter(c) or c is '0'..='9' | ':' | '.' | '\''),
  ) {
    trimmed = run.trim_chars(outer_marks).trim_suffix("'s").replace("'", "")
    if time_in(trimmed) is not none {
      words.push(trimmed)
      continue
    }

    for word in trimmed.split_in(time_separators) {
      if not word.is_empty() { words.push(word) }
    }
  }

  words
}

// Leaves out padding, as in "rock number 4" and "ten minutes past three".
pub fn Wording.without(self, padding: Str) -> Wording {
  var words = List<Text>(), dashes = Set<Int>()
  for at, word in @words {
    if @dashes.has(at) { dashes.add(words.size) }
    if not is_among(word, padding) { words.push(word) }
  }

  Wording { words, dashes, has_question_mark: @has_question_mark }
}

pub fn Wording.without_last(self, count: Size) -> Wording {
  require count <= @words.size

  Wording { ..self, words: copy @words[..@words.size - count] }
}

const time_separators = ascii_set(":.")
const outer_marks = ascii_set(":.'")

// Reads "2:30", "14.30", "2:30pm" or "3pm", as an hour and a minute.
pub fn time_in(word: Str) -> (Int, Int)? {
  match word.trim_suffix("pm").split_in(time_separators).list() {
    [hour, minute] => (try hour.to_int(), try minute.to_int())
    [hour] if word.ends_with("pm") => (try hour.to_int(), 0)
    else => none
  }
}

// Whether the word is this choice, or is that with an s added.
fn is_form_of(word: Str, choice: Str) -> Bool { word == choice or word.strip_suffix("s") == choice }

// The choices are separated by spaces.
pub fn is_among(word: Str, choices: Str) -> Bool {
  choices.words().any(choice => is_form_of(word, choice))
}

// Whether any word is among the choices, which are split just once however long the line is.
pub fn Wording.mentions(self, choices: Str) -> Bool {
  choices.words().any(choice => @words.any(word => is_form_of(word, choice)))
}

// Whether these words come one after another.
pub fn Wording.has_phrase(self, phrase: Str) -> Bool {
  " {@words.join(" ")} ".contains(" {phrase} ")
}

pub fn Wording.is_only(self, choices: Str) -> Bool { @words is [word] and is_among(word, choices) }

// A title has to be exact, since Mrs isn't the plural of Mr.
pub fn Wording.names(self, villager: Villager) -> Bool {
  @mentions(villager.surname.lower_ascii()) or @words.has(villager.title.lower_ascii())
}

const cardinals: List<Text> = (
  "one two three four five six seven eight nine ten eleven twelve "
    + "thirteen fourteen fifteen sixteen seventeen eighteen nineteen twenty"
).words().map(word => copy word)

const ordinals: List<Text> = (
  "first second third fourth fifth sixth seventh eighth ninth tenth "
    + "eleventh twelfth thirteenth fourteenth fifteenth sixteenth seventeenth eighteenth"
).words().map(word => copy word)

// Reads "3" or "three".
pub fn cardinal_in(word: Str) -> Int? {
  if cardinals.find(word) is some(at) { at + 1 } else { word.to_int() }
}

// Reads "3rd" or "third".
pub fn ordinal_in(word: Str) -> Int? {
  if ordinals.find(word) is some(at) { return at + 1 }
  ending = word.last_bytes(2)
  if ending is "st" | "nd" | "rd" | "th" { word.trim_suffix(ending).to_int() } else { none }
}

expect Wording.of("  What's at the FÊTE?").words == ["what", "at", "the", "fête"]
expect Wording.of("Plumb's boots").mentions("thrift plumb")
expect not Wording.of("plumber").mentions("plumb")
expect not Wording.of("Mrs Medlar").names(:sorrel)
