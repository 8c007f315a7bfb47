// Finds the numbers and times in a question, says what each counts, and pairs up the ends of
// ranges.
import ./clock { Time, on_the_hour, time_at }
import ./parts { Counted, counted_by }
import ./wording { Wording, cardinal_in, is_among, ordinal_in }

// The number is as it was typed, and may be out of range.
pub type Point = time(Time) | number(Counted, Int)

// A range, or a single point, which is both of its ends. Its lists of words leave out nouns and
// padding.
pub data Phrase {
  lead: List<Text>,  // the words since the last phrase
  from: Point,
  to: Point,
  is_range: Bool,     // even if its ends are the same, as in "rocks 8 to 8"
  trail: List<Text>,  // the rest of the line, if this is its last phrase
  is_exact: Bool,     // as "rock 2", "2:10" and a range are, and "first" and "two" aren't
  is_limit: Bool,     // as B is in "after A until B", where A is the phrase before
}

// `hour` is what a number with no noun of its own would be, if it turns out to be o'clock.
type Mention { lead: List<Text>, point: Point, hour: Int? = none, follows_noun: Bool = false }

const padding = "the your up about around oclock pm"

pub fn phrases_in(wording: Wording, usual: Counted) -> List<Phrase> {
  (mentions, rest) = mentions_in(wording.without("number minute"), usual)
  has_noun = says_what_it_counts(wording.words)
  var phrases = List<Phrase>(), at = 0
  while at < mentions.size {
    from = mentions[at]
    has_two_ends = at + 1 < mentions.size
      and is_range(from, mentions[at + 1])
      and not is_limit(from.lead, mentions[at + 1].lead)
    if has_two_ends { at += 1 }
    to = mentions[at]
    at += 1

    sets_limit = phrases.last() is some(previous) and is_limit(previous.lead, from.lead)
    expects_hour =
      (sets_limit or from.lead.last() is some("before" | "after" | "between")) and not has_noun
    is_oclock = [from, to].any(end => end.point is :time(_))
      or (expects_hour
        and [from, to].all(end => end.hour is not none)
        and [from, to].any(end => end.hour is some(2..=5)))
    phrases.push(Phrase {
      lead: from.lead,
      from: from.read(is_oclock),
      to: to.read(is_oclock),
      is_range: has_two_ends,
      trail: if at == mentions.size { copy rest } else { [] },
      is_exact: is_oclock or from.follows_noun or from.point != to.point,
      is_limit: sets_limit,
    })
  }

  phrases
}

// Returns "after bump 1" and "and before bump 2" for "between bumps 2 and 1", or none if this
// phrase isn't between two different bumps.
pub fn Phrase.inside_bumps(self) -> List<Phrase>? {
  (:number(:bump, one), :number(:bump, other)) = (@from, @to) else return none
  if @lead is not [.., "between"] or one == other { return none }

  (earlier, later) = (Point.number(:bump, min(one, other)), Point.number(:bump, max(one, other)))
  after: List<Text> = @lead[..@lead.size - 1] + ["after"]
  [
    Phrase { ..self, lead: after, from: earlier, to: earlier, is_range: false, trail: [] },
    Phrase { ..self, lead: ["and", "before"], from: later, to: later, is_range: false },
  ]
}

// Whether the line plainly asks about a stretch of the afternoon. A lone number needn't.
pub fn names_a_stretch(wording: Wording) -> Bool {
  phrases_in(wording, :rock)
    .any(phrase => phrase.is_exact or phrase.lead.last() is some("before" | "after" | "between"))
}

// Beside "you", a noun is a verb, as in "did anyone bump you?"
fn says_what_it_counts(words: [Text]) -> Bool {
  for at, word in words {
    is_verb = words.get(at - 1) == "you" or words.get(at + 1) == "you"
    if counted_by(word) is not none and not is_verb { return true }
  }

  false
}

fn Mention.read(self, is_oclock: Bool) -> Point {
  if is_oclock and @hour is some(hour) { :time(on_the_hour(hour)) } else { @point }
}

fn is_range(from: Mention, to: Mention) -> Bool {
  (from.lead.last() == "between" and to.lead == ["and"])
    or (not to.lead.is_empty() and to.lead.all(word => is_link(word)))
}

// Whether these are the words ahead of A and B in "after A until B" or "from just after A to B".
// In "after rocks 1 to 6", the "after" goes for the whole range instead.
fn is_limit(start_lead: [Text], end_lead: [Text]) -> Bool {
  start = without_at(start_lead)
  match without_at(end_lead) {
    [.., "until" | "till"] => start is [.., "after"]
    [.., "to" | "through"] =>
      start is [.., "from", "after"] | [.., "from", "just" | "right" | "shortly", "after"]
    else => false
  }
}

// "Until the rock at 2:30" is "until 2:30".
fn without_at(lead: [Text]) -> [Text] {
  if lead is [.., "at"] { lead[..lead.size - 1] } else { lead }
}

fn is_link(word: Str) -> Bool { word is "-" | "to" | "through" | "until" | "till" }

// A number goes with its noun, as in "rocks 4 and 5" or "the third spell", and counts the usual
// kind if the line has no such noun. Also returns the words after the last one.
fn mentions_in(wording: Wording, usual: Counted) -> (List<Mention>, List<Text>) {
  words = wording.words
  var kind = words.filter_map(word => counted_by(word)).first() else usual
  var mentions = List<Mention>(), lead = List<Text>(), at = 0
  while at < words.size {
    word = words[at]
    follows_noun = counted_by(words.get(at - 1) else "") is not none
    is_hyphenated = follows_noun and cardinal_in(word) is not none  // as in "rock-3"
    if wording.dashes.has(at) and not is_hyphenated { lead.push("-") }

    if time_at(words, at, follows_noun) is some(time) {
      mentions.push(Mention { lead: replace(edit lead, []), point: :time(time) })
      at += time.word_count
      continue
    }

    if counted_by(word) is some(named) {
      kind = named
    } else if words[at..] is ["second", "to", "last", ..] and not lead.has("from") {
      counted = noun_for_ordinal(words[at + 3..]) else kind
      point = Point.number(counted, counted.count - 1)
      mentions.push(Mention { lead: replace(edit lead, []), point })
      at += 2
    } else if is_ordinal(word) {
      counted = noun_for_ordinal(words[at + 1..]) else kind
      point = Point.number(counted, ordinal_in(word) else counted.count)
      mentions.push(Mention { lead: replace(edit lead, []), point })
    } else if cardinal_in(word) is some(number) and not is_pronoun(wording, at) {
      point = Point.number(kind, number)
      hour: Int? = if 1 <= number <= 6 and not follows_noun { number } else { none }
      mentions.push(Mention { lead: replace(edit lead, []), point, hour, follows_noun })
    } else if not is_among(word, padding) {
      lead.push(word)
    }

    at += 1
  }

  (mentions, lead)
}

fn is_ordinal(word: Str) -> Bool { word is "last" | "final" or ordinal_in(word) is not none }

// Two ordinals may share a noun, as in "the second and the third spells".
fn noun_for_ordinal(following: [Text]) -> Counted? {
  if counted_by(try following.first()) is some(kind) { return kind }
  near = following.first_items(4)
  at = try near.find_where(word => not (word is "and" | "the" or is_link(word)))
  if is_ordinal(near[at]) { counted_by(try near.get(at + 1)) } else { none }
}

// "One" is a number in "rock one" and "one to six", but not in "the next one" or "one more".
fn is_pronoun(wording: Wording, at: Int) -> Bool {
  require 0 <= at < wording.words.size

  words = wording.words
  before = words.get(at - 1) else ""
  words[at] == "one"
    and words.size > 1
    and before is not "and" | "explain" | "before" | "after" | "between"
    and counted_by(before) is none
    and not is_linked(wording, at - 1, at - 2, wording.dashes.has(at))
    and not is_linked(wording, at + 1, at + 2, wording.dashes.has(at + 1))
}

// Whether the near word is a number across a dash, or is a link to a number at the far word.
fn is_linked(wording: Wording, near: Int, far: Int, has_dash: Bool) -> Bool {
  word = wording.words.get(near) else ""
  (has_dash and cardinal_in(word) is not none)
    or (is_link(word) and cardinal_in(wording.words.get(far) else "") is not none)
}
