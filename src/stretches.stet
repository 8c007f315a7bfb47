// The stretches of the afternoon that a question asks about, and what falls in each.
import ./evidence { Bump, Fete, bump_count }
import ./mentions { Point }
import ./parts { Counted, Part, Span, numbered }
import ./phrases { BetweenBumps, Extent, Phrase, Preposition, phrases_in }
import ./rocking { Minute, Rock, minute_of, minutes_per_day, rock_count }
import ./wording { Wording }

pub type NoSuchTime {}

// How a stretch was asked for, and what he says if no bump fell in it.
pub table Relation | denial: Str {
  during           | "Not in that time."  // a point, or "A to B"
  between          | "Not in that time."  // "between A and B"
  before           | "Not before that."
  after            | "Not after that."
  within           | "Not in that time."  // "after A and before B", or "in A after B"
}

// It's told in rocks, spells or bumps, whichever is its unit.
pub data Stretch {
  relation: Relation,
  span: Span,
  unit: Counted,
  has_bump_end: Bool,
  is_range: Bool,  // as "A to B" and "after A and before B" are, and "A" and "after A" aren't
}

// Whether "before" or "after" went into it.
pub fn Stretch.is_relative(self) -> Bool { @relation is :before | :after | :within }

// Fails if the line names a rock, a spell, a bump or a time of day that doesn't exist.
pub fn stretches_in(
  wording: Wording,
  usual: Counted,
  fete: Fete,
  between_bumps: BetweenBumps = :the_bumps,
) -> List<Stretch> {
  phrases = phrases_in(wording, usual, between_bumps)
  var stretches = List<Stretch>()
  for at, phrase in phrases {
    named = Stretch.of(phrase.extent, fete)
    if at > 0
        and phrase.prepositions is [preposition]
        and stretches.last() is some(previous)
        and combined(previous, phrases[at - 1], named.under(preposition), phrase) is some(both) {
      _ = stretches.pop()
      stretches.push(both)
    } else {
      for preposition in phrase.prepositions { stretches.push(named.under(preposition)) }
    }
  }

  stretches
}

fn Stretch.of(extent: Extent, fete: Fete) -> Stretch {
  ends = extent.ends()
  (from, from_unit) = span_of(ends.0, fete)
  (to, to_unit) = span_of(ends.1, fete)
  Stretch {
    relation: :during,
    span: Span { start: min(from.start, to.start), end: max(from.end, to.end) },
    unit: if from_unit == to_unit { from_unit } else { :rock },
    has_bump_end: from_unit == :bump or to_unit == :bump,
    is_range: extent is :range(_, _),
  }
}

fn span_of(point: Point, fete: Fete) -> (Span, Counted) {
  match point {
    :time(time) => (Span.at(time.of_day() else fail NoSuchTime {}), :rock)
    :number(kind, number) | :loose_number(kind, number) => (numbered(kind, number).span(fete), kind)
  }
}

// Returns what a preposition makes of the point or the range that it stands before.
fn Stretch.under(self, preposition: Preposition) -> Stretch {
  match preposition {
    :during => self
    :between => Stretch { ..self, relation: :between }
    :before => @beyond(:before)
    :after => @beyond(:after)
    :until => @up_to_its_end()
    :also_during => Stretch { ..self, relation: :within }
  }
}

// Returns all the time on one side of this stretch.
fn Stretch.beyond(self, side: Relation) -> Stretch {
  claim every minute: Minute {
    result.span.has(minute)
      == if side == :before { minute < @span.start } else { minute >= @span.end }
  }

  span = if side == :before {
    Span { start: 0, end: @span.start }
  } else {
    Span { start: @span.end, end: minutes_per_day }
  }

  unit = if @unit == :bump { :spell } else { @unit }
  Stretch { ..self, relation: side, span, unit, is_range: false }
}

// Returns all the time before this stretch, and the stretch too.
fn Stretch.up_to_its_end(self) -> Stretch {
  claim every minute: Minute {
    result.span.has(minute) == not @beyond(:after).span.has(minute)
  }

  Stretch { ..@beyond(:before), span: Span { start: 0, end: @span.end } }
}

// Returns what two stretches in a row come to, if one narrows the other and they aren't a list.
fn combined(previous: Stretch, previous_phrase: Phrase, next: Stretch, phrase: Phrase) -> Stretch? {
  if phrase.conjunction == :alternative { return none }
  match (previous.is_relative(), next.is_relative()) {
    (false, false) => return none
    (true, true) => if previous.relation == next.relation or not previous.span.overlaps(next.span) {
      return none
    }
    _ if phrase.conjunction == :addition => return none
    // "The first thing after 3:00" isn't rock 1.
    (false, true) => if previous_phrase.extent.is_loose_number() { return next }
    (true, false) => if phrase.extent.is_loose_number() { return previous }
  }

  (one, other) = (previous.span, next.span)
  units = [previous.unit, next.unit]
  Stretch {
    relation: :within,
    span: Span { start: max(one.start, other.start), end: min(one.end, other.end) },
    unit: if units.has(:bump) { :bump } else if units.has(:rock) { :rock } else { :spell },
    has_bump_end: previous.has_bump_end or next.has_bump_end,
    is_range: previous.is_range or next.is_range or (previous.is_relative() and next.is_relative()),
  }
}

// Returns the nearest part before or after, and otherwise all that fall in it, earliest first.
fn Stretch.parts(self, fete: Fete) -> List<Part> {
  inside = @unit.parts().filter(part => part.span(fete).overlaps(@span))
  match @relation {
    :before => copy inside.last_items(1)
    :after => copy inside.first_items(1)
    :during | :between | :within => inside
  }
}

// Returns each part once. Fails for a time or a range with no rock in it, or if there's nothing on
// any side that was asked about.
pub fn parts_of(stretches: [Stretch], fete: Fete) -> List<Part> {
  var parts = Set<Part>()
  for stretch in stretches {
    found = stretch.parts(fete)
    if found.is_empty() and not stretch.is_relative() { fail NoSuchTime {} }
    parts.extend(found)
  }

  if parts.is_empty() and not stretches.is_empty() { fail NoSuchTime {} }
  parts.keys()
}

// Returns every rock in the stretches, and not just the nearest.
pub fn rocks_during(stretches: [Stretch]) -> List<Rock> {
  // He rocks every ten minutes from two o'clock.
  claim every rock: Rock {
    result.has(rock) == any stretch in stretches { stretch.span.has(14 * 60 + 10 * rock) }
  }

  var rocks = List<Rock>()
  for rock in 0..rock_count {
    if stretches.any(stretch => stretch.span.overlaps(Span.at(minute_of(rock)))) {
      rocks.push(rock)
    }
  }

  rocks
}

fn Stretch.could_hold(self, bump: Bump, fete: Fete) -> Bool {
  Part.bump(bump).span(fete).overlaps(@span)
}

// Returns the bumps that could have fallen inside each range of rocks or times, and those beside
// each other part. Before, after or between spells, those on the wrong side don't count. Fails as
// `parts_of` does, except that a range needs no rock in it.
pub fn bumps_of(stretches: [Stretch], fete: Fete) -> List<Bump> {
  var bumps = Set<Bump>(), has_found_a_time = false
  for stretch in stretches {
    // "After spell 2 until bump 2" has a bump in it, but no spell.
    is_mixed =
      stretch.unit == :spell and stretch.has_bump_end and stretch.span.start < stretch.span.end
    if stretch.is_range and (stretch.unit == :rock or is_mixed) {
      for bump in 0..bump_count {
        if stretch.could_hold(bump, fete) { bumps.add(bump) }
      }

      has_found_a_time = true
      continue
    }

    named = stretch.parts(fete)
    if named.is_empty() and not stretch.is_relative() { fail NoSuchTime {} }
    if not named.is_empty() { has_found_a_time = true }
    beside = named.flat_map(part => part.bumps(fete))
    is_inside_only = stretch.is_relative()
      or (stretch.relation == :between and stretch.unit == :spell and named.size > 1)
    bumps.extend(beside.filter(bump => not is_inside_only or stretch.could_hold(bump, fete)))
  }

  if not has_found_a_time { fail NoSuchTime {} }
  bumps.keys()
}

// Returns the relation whose denial is true of all the stretches together.
pub fn relation_of(stretches: [Stretch]) -> Relation {
  [Relation.before, Relation.after].first_where(
    side => stretches.all(stretch => stretch.relation == side)
  ) else :within
}
