// Finds the rocks, spells and bumps that a question names, by number or by the clock.
import ./evidence { Bump, Fete, Spell, bump_count, spell_count }
import ./rocking { Rock, rock_at, rock_count }
import ./wording { Wording, cardinal_in, is_among, ordinal_in, time_in }

// A scuff has its spell's number.
pub table Counted | count: Size | nouns: Str {
  rock            | rock_count  | "rock glimpse"
  spell           | spell_count | "spell scuff groove furrow graze mark"
  bump            | bump_count  | "bump"
}

pub type NoSuchTime {}

pub type Part = rock(Rock) | spell(Spell) | bump(Bump)

pub fn Part.rocks(self, fete: Fete) -> List<Rock> {
  match self {
    :rock(rock) => [rock]
    :spell(spell) => fete.rocks_in(spell)
    :bump(_) => []
  }
}

// A bump has a spell on each side.
pub fn Part.spells(self, fete: Fete) -> List<Spell> {
  match self {
    :rock(rock) => [fete.spell_of[rock]]
    :spell(spell) => [spell]
    :bump(bump) => [bump, bump + 1]
  }
}

// A spell, or a rock in it, has the bumps that began and ended that spell.
pub fn Part.bumps(self, fete: Fete) -> List<Bump> {
  if self is :bump(bump) { return [bump] }
  @spells(fete).flat_map(spell => [spell - 1, spell].filter_map(at => Bump.of(at)))
}

// Fails if there's no such item. The player counts from 1.
fn numbered(kind: Counted, number: Int) -> Part {
  if number < 1 { fail kind }
  match kind {
    :rock => :rock(Rock.of(number - 1) else fail kind)
    :spell => :spell(Spell.of(number - 1) else fail kind)
    :bump => :bump(Bump.of(number - 1) else fail kind)
  }
}

fn counted_by(word: Str) -> Counted? { Counted.all.first_where(kind => is_among(word, kind.nouns)) }

// Returns each part once. A number goes with its noun, as in "rocks 4 and 5" or "the third spell",
// and counts the usual kind if the line has no such noun.
pub fn parts_in(wording: Wording, usual: Counted) -> List<Part> {
  words = telling_words(wording)
  var kind = words.filter_map(word => counted_by(word)).first() else usual
  var parts = List<Part>(), at = 0
  while at < words.size {
    if time_at(words, at) is some(time) {
      parts.push_unique(:rock(rock_at(time.hour, time.minute) else fail NoSuchTime {}))
      at += time.word_count
      continue
    }

    word = words[at]
    next_kind = counted_by(words.get(at + 1) else "") else kind
    if counted_by(word) is some(named) {
      kind = named
    } else if word is "last" | "final" {
      parts.push_unique(numbered(next_kind, next_kind.count))
    } else if ordinal_in(word) is some(number) {
      parts.push_unique(numbered(next_kind, number))
    } else if cardinal_in(word) is some(number) and not is_pronoun(words, at) {
      parts.push_unique(numbered(kind, number))
    }

    at += 1
  }

  parts
}

pub fn has_time(wording: Wording) -> Bool {
  words = telling_words(wording)
  List.filled_by(words.size, at => time_at(words, at)).any(time => time is not none)
}

// Leaves out the padding in "rock number 4" and "ten minutes past three".
fn telling_words(wording: Wording) -> List<Text> {
  wording.words.filter(word => not is_among(word, "number minute"))
}

// "One" is a number in "rock one", but not in "the next one" or "one more".
fn is_pronoun(words: [Text], at: Int) -> Bool {
  require 0 <= at < words.size

  before = words.get(at - 1) else ""
  words[at] == "one"
    and words.size > 1
    and before is not "and" | "explain"
    and counted_by(before) is none
}

type WordCount = Int where 1 <= it <= 3
type Time { hour: Int, minute: Int, word_count: WordCount }

// Reads a time of day that starts at this word.
fn time_at(words: [Text], at: Int) -> Time? {
  require 0 <= at < words.size

  first = words[at]
  if time_in(first) is some((hour, minute)) { return Time { hour, minute, word_count: 1 } }

  second = words.get(at + 1) else ""
  if minutes_in(first) is some(minutes) and hour_in(words.get(at + 2) else "") is some(hour) {
    if second == "past" { return Time { hour, minute: minutes, word_count: 3 } }

    // "Ten to three" is a time, and "rocks three to ten" isn't.
    if second == "to" and minutes > hour {
      return Time { hour: hour - 1, minute: 60 - minutes, word_count: 3 }
    }
  }

  hour = try hour_in(first)
  if second is "oclock" | "pm" { return Time { hour, minute: 0, word_count: 2 } }
  if second is "ten" | "twenty" | "thirty" | "forty" | "fifty" {
    return Time { hour, minute: try minutes_in(second), word_count: 2 }
  }

  is_on_the_hour = 2 <= hour <= 5 and words.get(at - 1) == "at" and words.get(at - 2) != "look"
  if is_on_the_hour { Time { hour, minute: 0, word_count: 1 } } else { none }
}

type Hour = Int where 0 <= it < 24
type Minutes = Int where 0 <= it < 60

fn hour_in(word: Str) -> Hour? { Hour.of(try cardinal_in(word)) }

fn minutes_in(word: Str) -> Minutes? {
  match word {
    "quarter" => 15
    "half" | "thirty" => 30
    "forty" => 40
    "fifty" => 50
    else => Minutes.of(try cardinal_in(word))
  }
}

expect parts_in(Wording.of("the 2nd, 11 or twelfth of three"), :rock)
  == [:rock(1), :rock(10), :rock(11), :rock(2)]

expect parts_in(Wording.of("at 2:30, or four o'clock?"), :spell) == [:rock(3), :rock(12)]
expect parts_in(Wording.of(each("look at 3", "the third one")), :rock) == [:rock(2)]
expect parts_in(Wording.of(each("a quarter past two", "at five")), :rock) fails NoSuchTime {}
expect parts_in(Wording.of("rock twenty-one"), :rock) fails Counted.rock
