// The rocks, spells and bumps that a question can name, and when each of them was.
import ./evidence { Bump, Fete, Spell, bump_count, spell_count }
import ./rocking { Minute, Rock, minute_of, minutes_per_day, minutes_per_rock, rock_count }
import ./wording { is_among }

// A scuff has its spell's number.
pub table Counted | count: Size | nouns: Str {
  rock            | rock_count  | "rock glimpse"
  spell           | spell_count | "spell scuff groove furrow graze mark"
  bump            | bump_count  | "bump"
}

pub type Part = rock(Rock) | spell(Spell) | bump(Bump)

pub fn Part.rocks(self, fete: Fete) -> List<Rock> {
  match self {
    :rock(rock) => [rock]
    :spell(spell) => fete.rocks_in(spell)
    :bump(_) => []
  }
}

// A bump has a spell on each side.
pub fn Part.spells(self, fete: Fete) -> List<Spell> {
  match self {
    :rock(rock) => [fete.spell_of[rock]]
    :spell(spell) => [spell]
    :bump(bump) => [bump, bump + 1]
  }
}

// A spell, or a rock in it, has the bumps that began and ended that spell.
pub fn Part.bumps(self, fete: Fete) -> List<Bump> {
  if self is :bump(bump) { return [bump] }
  @spells(fete).flat_map(spell => [spell - 1, spell].filter_map(at => Bump.of(at)))
}

// Fails if there's no such item. The player counts from 1.
pub fn numbered(kind: Counted, number: Int) -> Part {
  if number < 1 { fail kind }
  match kind {
    :rock => :rock(Rock.of(number - 1) else fail kind)
    :spell => :spell(Spell.of(number - 1) else fail kind)
    :bump => :bump(Bump.of(number - 1) else fail kind)
  }
}

pub fn counted_by(word: Str) -> Counted? {
  Counted.all.first_where(kind => is_among(word, kind.nouns))
}

// Returns all of this kind, earliest first.
pub fn Counted.parts(self) -> List<Part> {
  match self {
    :rock => List.filled_by(rock_count, rock => Part.rock(rock))
    :spell => List.filled_by(spell_count, spell => Part.spell(spell))
    :bump => List.filled_by(bump_count, bump => Part.bump(bump))
  }
}

type Edge = Int where 0 <= it <= minutes_per_day

// The minutes from `start` up to `end`, which isn't one of them.
pub data Span { start: Edge, end: Edge }

pub fn Span.at(minute: Minute) -> Span { Span { start: minute, end: minute + 1 } }

pub spec fn Span.has(self, minute: Int) -> Bool { @start <= minute < @end }

pub fn Span.overlaps(self, other: Span) -> Bool { max(@start, other.start) < min(@end, other.end) }

// A spell runs from its first rock to its last. Nobody timed the bumps, so each has the whole gap
// between two spells.
pub fn Part.span(self, fete: Fete) -> Span {
  match self {
    :rock(rock) => Span.at(minute_of(rock))
    :spell(spell) => Span { start: start_of(spell, fete), end: end_of(spell, fete) }
    :bump(bump) => Span { start: end_of(bump, fete), end: start_of(bump + 1, fete) }
  }
}

// The minute of a spell's first rock. This and `end_of` count the rocks that have gone by, and
// don't look one up, since a Fete's type doesn't promise that every spell has a rock, and reading a
// line is proved not to panic.
fn start_of(spell: Spell, fete: Fete) -> Edge {
  first_rock = fete.spell_of.count(other => other < spell)
  minute_of(0) + minutes_per_rock * first_rock
}

// The minute after a spell's last rock.
fn end_of(spell: Spell, fete: Fete) -> Edge {
  last_rock = fete.spell_of.count(other => other <= spell) - 1
  minute_of(0) + minutes_per_rock * last_rock + 1
}
