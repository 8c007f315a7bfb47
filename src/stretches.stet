// The stretches of the afternoon that a question asks about, and what falls in each.
import ./evidence { Bump, Fete }
import ./parts { Counted, Part, Span, numbered }
import ./phrases { Phrase, Point, phrases_in }
import ./wording { Wording }

pub type NoSuchTime {}

// It's told in rocks, spells or bumps, whichever is its unit.
pub data Stretch { span: Span, unit: Counted, is_between: Bool, has_bump_end: Bool }

pub fn stretches_in(wording: Wording, usual: Counted, fete: Fete) -> List<Stretch> {
  phrases_in(wording, usual).map(phrase => Stretch.of(phrase, fete))
}

fn Stretch.of(phrase: Phrase, fete: Fete) -> Stretch {
  (from, from_unit) = span_of(phrase.from, fete)
  (to, to_unit) = span_of(phrase.to, fete)
  Stretch {
    span: Span { start: min(from.start, to.start), end: max(from.end, to.end) },
    unit: if from_unit == to_unit { from_unit } else { :rock },
    is_between: phrase.lead.last() == "between",
    has_bump_end: from_unit == :bump or to_unit == :bump,
  }
}

fn span_of(point: Point, fete: Fete) -> (Span, Counted) {
  match point {
    :time(time) => (Span.at(time.of_day() else fail NoSuchTime {}), :rock)
    :number(kind, number) => (numbered(kind, number).span(fete), kind)
  }
}

// Returns the parts of one kind that fall in the span, earliest first.
fn parts_during(span: Span, kind: Counted, fete: Fete) -> List<Part> {
  kind.parts().filter(part => part.span(fete).overlaps(span))
}

// Returns each part once. Fails if a stretch has no rock in it.
pub fn parts_of(stretches: [Stretch], fete: Fete) -> List<Part> {
  var parts = Set<Part>()
  for stretch in stretches {
    found = parts_during(stretch.span, stretch.unit, fete)
    if found.is_empty() { fail NoSuchTime {} }
    parts.extend(found)
  }

  parts.keys()
}

// Between two spells, the bumps that began the first and ended the second don't count.
pub fn bumps_of(stretches: [Stretch], fete: Fete) -> List<Bump> {
  var bumps = Set<Bump>()
  for stretch in stretches {
    named = parts_of([stretch], fete)
    beside = named.flat_map(part => part.bumps(fete))
    is_inside_only = stretch.is_between and stretch.unit == :spell and named.size > 1
    bumps.extend(
      beside.filter(bump => not is_inside_only or Part.bump(bump).span(fete).overlaps(stretch.span))
    )
  }

  bumps.keys()
}
