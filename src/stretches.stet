// The stretches of the afternoon that a question asks about, and what falls in each.
import ./evidence { Bump, Fete, bump_count }
import ./mentions { Point }
import ./parts { Counted, Part, Span, numbered }
import ./phrases { BetweenBumps, Extent, Phrase, Preposition, phrases_in }
import ./rocking { Minute, Rock, minute_of, minutes_per_day, rock_count }
import ./wording { Wording }

pub type NoSuchTime {}

// How a stretch was asked for. It's relative if "before" or "after" went into it.
pub table Form   | is_relative: Bool | has_two_ends: Bool {
  point          | false             | false  // "at A"
  range          | false             | true   // "A to B"
  between        | false             | true   // "between A and B", where they differ
  before         | true              | false
  after          | true              | false
  relative_point | true              | false  // "in A after B", or the A of "at or after A"
  relative_range | true              | true   // "after A and before B", or "A to B after C"
}

// What a numbered bump has to do with a stretch.
pub type BumpRole =
  | unnamed    // "after rock 3"
  | says_when  // "after bump 2" or "between bump 1 and 3:10"
  | asked_for  // "bump 2" or "bumps 1 to 3"

// Whether glimpses are told one at a time, or in whole spells.
pub type Grain = rocks | spells

pub data Stretch { form: Form, span: Span, grain: Grain, bump_role: BumpRole }

// Fails if the line names a rock, a spell, a bump or a time of day that doesn't exist.
pub fn stretches_in(
  wording: Wording,
  usual: Counted,
  fete: Fete,
  between_bumps: BetweenBumps = :the_bumps,
) -> List<Stretch> {
  phrases = phrases_in(wording, usual, between_bumps)
  var stretches = List<Stretch>()
  for at, phrase in phrases {
    named = Stretch.of(phrase.extent, fete)
    if at > 0
        and phrase.prepositions is [preposition]
        and stretches.last() is some(previous)
        and combined(previous, phrases[at - 1], named.under(preposition), phrase) is some(both) {
      _ = stretches.pop()
      stretches.push(both)
    } else {
      for preposition in phrase.prepositions { stretches.push(named.under(preposition)) }
    }
  }

  stretches
}

fn Stretch.of(extent: Extent, fete: Fete) -> Stretch {
  match extent {
    :point(point) => Stretch.at(point, fete)
    :range(from, to) => Stretch.at(from, fete).through(Stretch.at(to, fete))
  }
}

fn Stretch.at(point: Point, fete: Fete) -> Stretch {
  match point {
    :time(time) => {
      minute = time.of_day() else fail NoSuchTime {}
      Stretch { form: :point, span: Span.at(minute), grain: :rocks, bump_role: :unnamed }
    }
    :number(kind, number) | :loose_number(kind, number) => Stretch {
      form: :point,
      span: numbered(kind, number).span(fete),
      grain: if kind == :rock { :rocks } else { :spells },
      bump_role: if kind == :bump { :asked_for } else { :unnamed },
    }
  }
}

// Returns the range with these two ends. If they're of different kinds, it's told in rocks.
fn Stretch.through(self, other: Stretch) -> Stretch {
  span = Span { start: min(@span.start, other.span.start), end: max(@span.end, other.span.end) }
  if (@grain, @bump_role) == (other.grain, other.bump_role) {
    return Stretch { ..self, form: :range, span }
  }

  names_a_bump = @bump_role != :unnamed or other.bump_role != :unnamed
  bump_role: BumpRole = if names_a_bump { :says_when } else { :unnamed }
  Stretch { form: :range, span, grain: :rocks, bump_role }
}

// Returns what a preposition makes of the point or the range that it stands before.
fn Stretch.under(self, preposition: Preposition) -> Stretch {
  match preposition {
    :during => self
    :between => Stretch { ..self, form: :between }
    :before => @beyond(:before)
    :after => @beyond(:after)
    :until => @up_to_its_end()
    :also_during => Stretch { ..self, form: relative_form(@form.has_two_ends) }
  }
}

fn relative_form(has_two_ends: Bool) -> Form {
  if has_two_ends { :relative_range } else { :relative_point }
}

// Returns all the time on one side of this stretch.
fn Stretch.beyond(self, side: Form) -> Stretch {
  claim every minute: Minute {
    result.span.has(minute)
      == if side == :before { minute < @span.start } else { minute >= @span.end }
  }

  span = if side == :before {
    Span { start: 0, end: @span.start }
  } else {
    Span { start: @span.end, end: minutes_per_day }
  }

  bump_role = if @bump_role == :asked_for { :says_when } else { @bump_role }
  Stretch { ..self, form: side, span, bump_role }
}

// Returns all the time before this stretch, and the stretch too.
fn Stretch.up_to_its_end(self) -> Stretch {
  claim every minute: Minute {
    result.span.has(minute) == not @beyond(:after).span.has(minute)
  }

  Stretch { ..@beyond(:before), span: Span { start: 0, end: @span.end } }
}

// Returns what two stretches in a row come to, if one narrows the other and they aren't a list.
fn combined(previous: Stretch, previous_phrase: Phrase, next: Stretch, phrase: Phrase) -> Stretch? {
  if phrase.conjunction == :alternative { return none }
  match (previous.form.is_relative, next.form.is_relative) {
    (false, false) => none
    // "After 2:10 and before 2:50" is one stretch, and "after 2:50 and before 2:10" is two.
    (true, true) if previous.form == next.form or not previous.span.overlaps(next.span) => none
    (false, true) | (true, false) if phrase.conjunction == :addition => none
    // "The first thing after 3:00" isn't rock 1.
    (false, true) if previous_phrase.extent.is_loose_number() => next
    (true, false) if phrase.extent.is_loose_number() => previous
    else => previous.narrowed_by(next)
  }
}

// Returns the time that they share.
fn Stretch.narrowed_by(self, other: Stretch) -> Stretch {
  are_both_relative = @form.is_relative and other.form.is_relative
  Stretch {
    form: relative_form(are_both_relative or @form.has_two_ends or other.form.has_two_ends),
    span: Span { start: max(@span.start, other.span.start), end: min(@span.end, other.span.end) },
    grain: if @grain == other.grain { @grain } else { :rocks },
    bump_role: match (@bump_role, other.bump_role) {
      (:asked_for, _) | (_, :asked_for) => :asked_for
      (:unnamed, :unnamed) => :unnamed
      else => :says_when
    },
  }
}

// Returns none if they weren't all asked for in the same way.
pub fn shared_form(stretches: [Stretch]) -> Form? {
  form = (try stretches.first()).form
  if stretches.all(stretch => stretch.form == form) { form } else { none }
}

// Returns every rock in the stretches, and not just the nearest.
pub fn rocks_during(stretches: [Stretch]) -> List<Rock> {
  // He rocks every ten minutes from two o'clock.
  claim every rock: Rock {
    result.has(rock) == any stretch in stretches { stretch.span.has(14 * 60 + 10 * rock) }
  }

  var rocks = List<Rock>()
  for rock in 0..rock_count {
    if stretches.any(stretch => stretch.span.overlaps(Span.at(minute_of(rock)))) {
      rocks.push(rock)
    }
  }

  rocks
}

pub fn parts_of(stretches: [Stretch], fete: Fete) -> List<Part> {
  gathered(stretches, stretch => stretch.parts(fete))
}

pub fn bumps_of(stretches: [Stretch], fete: Fete) -> List<Bump> {
  gathered(stretches, stretch => stretch.bumps(fete))
}

// Returns each item once. `find` returns none for a stretch that names no part of the afternoon.
// That's a failure, unless the stretch is relative and another one does name a part, as in "before
// or after rock 18".
fn gathered<T: Key + Plain>(stretches: [Stretch], find: fn(Stretch) -> List<T>?) -> List<T> {
  var items = Set<T>(), has_found_a_part = false
  for stretch in stretches {
    if find(stretch) is some(found) {
      items.extend(found)
      has_found_a_part = true
    } else if not stretch.form.is_relative {
      fail NoSuchTime {}
    }
  }

  if not has_found_a_part and not stretches.is_empty() { fail NoSuchTime {} }
  items.keys()
}

// Returns the nearest part before or after, and otherwise all that fall in it, earliest first.
// Returns none if there isn't one.
fn Stretch.parts(self, fete: Fete) -> List<Part>? {
  inside = told_in(@bump_role, @grain).parts().filter(part => part.span(fete).overlaps(@span))
  if inside.is_empty() { return none }
  match @form {
    :before => copy inside.last_items(1)
    :after => copy inside.first_items(1)
    else => inside
  }
}

table told_in(bump_role: BumpRole, grain: Grain) -> Counted {
  :asked_for | _       => :bump
  _          | :rocks  => :rock
  _          | :spells => :spell
}

// Returns the bumps to tell if he's asked who bumped him, or none if there was no such time.
fn Stretch.bumps(self, fete: Fete) -> List<Bump>? {
  if @is_timed_to_the_minute() { return @bumps_inside(every_bump, fete) }

  beside = (try @parts(fete)).flat_map(part => part.bumps(fete))
  match @form {
    :point | :range => beside
    else => @bumps_inside(beside, fete)  // A bump on the wrong side doesn't count.
  }
}

// Whether it's a range that may hold a bump and no rock, like "2:21 to 2:29" or "after spell 2
// until bump 2". A range of just spells or just bumps stands for its listing instead.
fn Stretch.is_timed_to_the_minute(self) -> Bool {
  @form.has_two_ends and match (@bump_role, @grain) {
    (:asked_for, _) | (:unnamed, :spells) => false
    (:says_when, :spells) => @span.start < @span.end  // It may have been narrowed to nothing.
    (_, :rocks) => true
  }
}

pub const every_bump: List<Bump> = List.filled_by(bump_count, bump => bump)

// Returns those that could have fallen inside it.
fn Stretch.bumps_inside(self, among: [Bump], fete: Fete) -> List<Bump> {
  among.filter(bump => Part.bump(bump).span(fete).overlaps(@span))
}
