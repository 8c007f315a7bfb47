// Finds the numbers and times in a question, and says what each number counts.
import ./clock { Time, on_the_hour, time_at }
import ./parts { Counted, counted_by }
import ./wording { Wording, cardinal_in, is_among, ordinal_in }

// A number is as it was typed, and may be out of range.
pub type Point =
  | time(Time)
  | number(Counted, Int)        // It follows its noun, as in "rock 2".
  | loose_number(Counted, Int)  // It doesn't, as in "after 2" or "the first thing".

pub fn Point.counted(self) -> (Counted, Int)? {
  match self {
    :time(_) => none
    :number(kind, number) | :loose_number(kind, number) => (kind, number)
  }
}

pub data Mention {
  lead: List<Text>,  // the words since the last mention, without nouns or padding
  point: Point,
  hour: Int? = none,  // what a loose number would be, if it turns out to be o'clock
}

pub fn Mention.read(self, is_oclock: Bool) -> Point {
  if is_oclock and @hour is some(hour) { :time(on_the_hour(hour)) } else { @point }
}

const padding = "the your up about around oclock pm"

// A number goes with its noun, as in "rocks 4 and 5" or "the third spell", and counts the usual
// kind if the line has no such noun. Also returns the words after the last one.
pub fn mentions_in(wording: Wording, usual: Counted) -> (List<Mention>, List<Text>) {
  words = wording.words
  var kind = words.filter_map(word => counted_by(word)).first() else usual
  var mentions = List<Mention>(), lead = List<Text>(), at = 0
  while at < words.size {
    word = words[at]
    follows_noun = counted_by(words.get(at - 1) else "") is not none
    is_hyphenated = follows_noun and cardinal_in(word) is not none  // as in "rock-3"
    if wording.dashes.has(at) and not is_hyphenated { lead.push("-") }

    if time_at(words, at, follows_noun) is some(time) {
      mentions.push(Mention { lead: replace(edit lead, []), point: :time(time) })
      at += time.word_count
      continue
    }

    if counted_by(word) is some(named) {
      kind = named
    } else if words[at..] is ["second", "to", "last", ..] and not lead.has("from") {
      counted = noun_for_ordinal(words[at + 3..]) else kind
      point = Point.loose_number(counted, counted.count - 1)
      mentions.push(Mention { lead: replace(edit lead, []), point })
      at += 2
    } else if is_ordinal(word) {
      counted = noun_for_ordinal(words[at + 1..]) else kind
      point = Point.loose_number(counted, ordinal_in(word) else counted.count)
      mentions.push(Mention { lead: replace(edit lead, []), point })
    } else if cardinal_in(word) is some(number) and not is_pronoun(wording, at) {
      point: Point = if follows_noun { :number(kind, number) } else { :loose_number(kind, number) }
      hour: Int? = if 1 <= number <= 6 and not follows_noun { number } else { none }
      mentions.push(Mention { lead: replace(edit lead, []), point, hour })
    } else if not is_among(word, padding) {
      lead.push(word)
    }

    at += 1
  }

  (mentions, lead)
}

pub fn is_link(word: Str) -> Bool { word is "-" | "to" | "through" | "until" | "till" }

fn is_ordinal(word: Str) -> Bool { word is "last" | "final" or ordinal_in(word) is not none }

// Two ordinals may share a noun, as in "the second and the third spells".
fn noun_for_ordinal(following: [Text]) -> Counted? {
  if counted_by(try following.first()) is some(kind) { return kind }
  near = following.first_items(4)
  at = try near.find_where(word => not (word is "and" | "the" or is_link(word)))
  if is_ordinal(near[at]) { counted_by(try near.get(at + 1)) } else { none }
}

// "One" is a number in "rock one" and "one to six", but not in "the next one" or "one more".
fn is_pronoun(wording: Wording, at: Int) -> Bool {
  require 0 <= at < wording.words.size

  words = wording.words
  before = words.get(at - 1) else ""
  words[at] == "one"
    and words.size > 1
    and before is not "and" | "explain" | "before" | "after" | "between"
    and counted_by(before) is none
    and not is_linked(wording, at - 1, at - 2, wording.dashes.has(at))
    and not is_linked(wording, at + 1, at + 2, wording.dashes.has(at + 1))
}

// Whether the near word is a number across a dash, or is a link to a number at the far word.
fn is_linked(wording: Wording, near: Int, far: Int, has_dash: Bool) -> Bool {
  word = wording.words.get(near) else ""
  (has_dash and cardinal_in(word) is not none)
    or (is_link(word) and cardinal_in(wording.words.get(far) else "") is not none)
}
