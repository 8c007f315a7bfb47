// Reads the phrases of a question that say when, such as "or after rocks 3 to 5". It deals with the
// words, and leaves it to stretches.stet to work out what time they come to.
import ./mentions { Mention, Point, is_link, mentions_in }
import ./parts { Counted, counted_by }
import ./wording { Wording }

// It has several prepositions in "before and after 3:10" or "at or after 3:10".
pub data Phrase { conjunction: Conjunction?, prepositions: List<Preposition>, extent: Extent }

pub type Conjunction =
  | alternative  // "or"
  | addition     // "and"

pub type Preposition =
  | during   // "at", "in" or nothing
  | between  // two different ends
  | before
  | after
  | until        // B's, in "after A until B"
  | also_during  // the "at" of "at or after"

// A range's ends may come in either order, or be the same, as in "rocks 8 to 8".
pub type Extent = point(Point) | range(Point, Point)

pub fn Extent.ends(self) -> (Point, Point) {
  match self {
    :point(point) => (point, point)
    :range(from, to) => (from, to)
  }
}

fn Extent.has_different_ends(self) -> Bool {
  match @ends() {
    (:time(from), :time(to)) => from.of_day() != to.of_day()
    (from, to) => from.counted() != to.counted()
  }
}

// Whether it has just one number, which may not be meant to say when, like "first" or "two".
pub fn Extent.is_loose_number(self) -> Bool {
  @ends().0 is :loose_number(_, _) and not @has_different_ends()
}

// Returns the numbers of its ends, if both are bumps.
fn Extent.bump_numbers(self) -> (Int, Int)? {
  (from, to) = @ends()
  some((:bump, one)) = from.counted() else return none
  some((:bump, other)) = to.counted() else return none
  (one, other)
}

// What "between bumps 1 and 2" stands for.
pub type BetweenBumps = the_bumps | the_time_inside

// A number counts the usual kind unless the line says otherwise.
pub fn phrases_in(wording: Wording, usual: Counted, between_bumps: BetweenBumps) -> List<Phrase> {
  clauses = clauses_in(wording, usual)
  var phrases = List<Phrase>()
  for at, clause in clauses {
    if between_bumps == :the_time_inside and clause.time_inside_bumps() is some(pair) {
      phrases.append(pair)
    } else if at > 0 and is_after_until(clauses[at - 1].lead, clause.lead) {
      phrases.push(clause.phrase([:until]))
    } else {
      phrases.push(clause.phrase(clause.shared_sides(phrases) else clause.own_sides()))
    }
  }

  phrases
}

// Whether the line plainly asks about a stretch of the afternoon. A loose number needn't.
pub fn names_a_stretch(wording: Wording) -> Bool {
  clauses_in(wording, :rock)
    .any(clause => not clause.extent.is_loose_number() or leads_to_a_time(clause.lead))
}

fn leads_to_a_time(lead: [Text]) -> Bool { lead is [.., "before" | "after" | "between"] }

// A phrase whose words haven't been read yet. They leave out nouns and padding.
type Clause {
  lead: List<Text>,  // the words since the last clause
  extent: Extent,
  trail: List<Text>,  // the rest of the line, if this is its last clause
}

// Pairs up the ends of ranges.
fn clauses_in(wording: Wording, usual: Counted) -> List<Clause> {
  (mentions, rest) = mentions_in(wording.without("number minute"), usual)
  has_noun = says_what_it_counts(wording.words)
  var clauses = List<Clause>(), at = 0
  while at < mentions.size {
    from = mentions[at]
    has_two_ends = at + 1 < mentions.size and joins_a_range(from.lead, mentions[at + 1].lead)
    if has_two_ends { at += 1 }
    to = mentions[at]
    at += 1

    expects_time = leads_to_a_time(from.lead)
      or (clauses.last() is some(previous) and is_after_until(previous.lead, from.lead))
    is_oclock = are_oclock(from, to, expects_hour: expects_time and not has_noun)
    (start, end) = (from.read(is_oclock), to.read(is_oclock))
    clauses.push(Clause {
      lead: from.lead,
      extent: if has_two_ends { :range(start, end) } else { :point(start) },
      trail: if at == mentions.size { copy rest } else { [] },
    })
  }

  clauses
}

// Both ends of a range count the same thing, so "between 2 and 3" is hours, and "3 and 8" isn't.
fn are_oclock(from: Mention, to: Mention, expects_hour: Bool) -> Bool {
  if from.point is :time(_) or to.point is :time(_) { return true }
  expects_hour and (from.hour, to.hour) is (some(2..=5), some(_)) | (some(_), some(2..=5))
}

// Beside "you", a noun is a verb, as in "did anyone bump you?"
fn says_what_it_counts(words: [Text]) -> Bool {
  for at, word in words {
    is_verb = words.get(at - 1) == "you" or words.get(at + 1) == "you"
    if counted_by(word) is not none and not is_verb { return true }
  }

  false
}

// Whether these are the words ahead of A and B in "A to B" or "between A and B".
fn joins_a_range(start_lead: [Text], end_lead: [Text]) -> Bool {
  if start_lead.last() == "between" and end_lead == ["and"] { return true }
  not end_lead.is_empty()
    and end_lead.all(word => is_link(word))
    and not is_after_until(start_lead, end_lead)
}

// Whether these are the words ahead of A and B in "after A until B" or "from just after A to B".
// In "after rocks 1 to 6", the "after" goes for the whole range instead.
fn is_after_until(start_lead: [Text], end_lead: [Text]) -> Bool {
  start = without_at(start_lead)
  match without_at(end_lead) {
    [.., "until" | "till"] => start is [.., "after"]
    [.., "to" | "through"] =>
      start is [.., "from", "after"] | [.., "from", "just" | "right" | "shortly", "after"]
    else => false
  }
}

// "Until the rock at 2:30" is "until 2:30".
fn without_at(lead: [Text]) -> [Text] {
  if lead is [.., "at"] { lead[..lead.size - 1] } else { lead }
}

// `sides` has its before, its after or its until, if it has any.
fn Clause.phrase(self, take sides: List<Preposition>) -> Phrase {
  var prepositions = sides
  if prepositions.is_empty() {
    is_between = @lead.last() == "between" and @extent.has_different_ends()
    prepositions.push(if is_between { :between } else { :during })
  } else if @includes_itself() and @extent.bump_numbers() is none {
    prepositions.push(:also_during)
  }

  Phrase { conjunction: @conjunction(), prepositions, extent: @extent }
}

fn Clause.conjunction(self) -> Conjunction? {
  if @lead.has("or") { :alternative } else if @lead.has("and") { :addition } else { none }
}

// As in "at or after 3:10", or "rock 3 and the one after".
fn Clause.includes_itself(self) -> Bool {
  @lead is [.., "at" | "in" | "during", "and" | "or", _]
    or @trail is ["and" | "or", .., "before" | "after"]
}

// In "after rocks 3 and 7", the one word goes for both. Returns none if there's no such word.
fn Clause.shared_sides(self, earlier: [Phrase]) -> List<Preposition>? {
  if @lead is not ([] | ["and"] | ["or"]) { return none }
  var sides = List<Preposition>()
  for preposition in (try earlier.last()).prepositions {
    if preposition is :before | :until { sides.push(:before) }
    if preposition is :after { sides.push(:after) }
  }

  if sides.is_empty() { none } else { sides }
}

// The word has to come just before the clause, or end the line, since "before the end of spell 2"
// isn't before spell 2. A bump has no length, so with one it may be anywhere.
fn Clause.own_sides(self) -> List<Preposition> {
  var words = last_sides(@lead)
  if words.is_empty() {
    words = last_sides(@trail.filter(word => word is not "that" | "it"))
  }

  if words.is_empty() and @extent.bump_numbers() is not none { words = @lead + @trail }
  [Preposition.before, Preposition.after].filter(side => words.has(side.name))
}

// Returns the "after" or the "before and after" that these words end with, if they do.
fn last_sides(words: [Text]) -> List<Text> {
  match words.last_items(3) {
    ["before" | "after", "and" | "or", "before" | "after"] => copy words.last_items(3)
    [.., "before" | "after"] => copy words.last_items(1)
    [.., "before" | "after", "at"] => copy words.last_items(2)  // "after the rock at 2:30"
    else => []
  }
}

// Returns after the earlier and before the later, or none unless it's between two different bumps.
fn Clause.time_inside_bumps(self) -> List<Phrase>? {
  (one, other) = try @extent.bump_numbers()
  if one == other { return none }
  sides: List<Preposition> = match @lead {
    [.., "before", "and" | "or", "between"] => [:before, :after]
    [.., "between"] => [:after]
    else => return none
  }

  earlier = Extent.point(:number(:bump, min(one, other)))
  later = Extent.point(:number(:bump, max(one, other)))
  [
    Phrase { conjunction: @conjunction(), prepositions: sides, extent: earlier },
    Phrase { conjunction: :addition, prepositions: [:before], extent: later },
  ]
}
