// Tricks that a player might try on the printed words, to save working out any facing.
import ./detective { Findings, Glimpse, Suspect, investigate }
import ./inquiry { Inquiry }
import ./mystery { CaseNumber, deal }

fn findings_in(number: CaseNumber) -> Findings {
  var inquiry = Inquiry(deal(number).evidence)
  investigate(edit inquiry)
}

fn Findings.is_figure(self, glimpse: Glimpse) -> Bool {
  @suspects.any(suspect => suspect.packet.contains(glimpse.word))
}

// Returns all the glimpses of the same spot, whichever way he faced.
fn Findings.looks_like(self, glimpse: Glimpse) -> List<Glimpse> {
  @glimpses.filter(
    other => (other.spell, other.ring, other.is_left)
      == (glimpse.spell, glimpse.ring, glimpse.is_left)
  )
}

// Returns the suspects who have the commonest mark among each ring's figures, or the rarest.
fn Findings.favorites(self, figures: [Glimpse], is_rarest: Bool) -> List<Suspect> {
  @suspects.filter(suspect => [0, 1, 2].all(ring => {
    alike = figures.count(seen => seen.ring == ring and suspect.packet.contains(seen.word))
    unlike = figures.count(seen => seen.ring == ring) - alike
    if is_rarest { alike <= unlike } else { alike >= unlike }
  }))
}

fn resists_the_tricks(number: CaseNumber) {
  findings = findings_in(number)
  thief = findings.answer().thief
  figures = findings.glimpses.filter(glimpse => findings.is_figure(glimpse))

  // Looking for a figure who can't be anyone with an alibi in that ring.
  for figure in figures {
    expect findings.suspects.any(
      suspect => suspect.place.0 == figure.ring and suspect.packet.contains(figure.word)
    )
  }

  // Looking for a ring where all the figures are alike, and so have to be like the thief.
  passing = figures.filter(figure => findings.looks_like(figure).size == 1)
  for ring in 0..3 {
    expect passing.any(figure => figure.ring == ring and not thief.packet.contains(figure.word))
  }

  // Watching for someone to come or go between two looks, which may happen at the marrow table.
  for figure in figures {
    expect findings.looks_like(figure)
      .all(other => other.word == figure.word or other.word == "MARROW")
  }

  // Counting the figures who didn't linger.
  for is_rarest in [false, true] { expect findings.favorites(passing, is_rarest) != [thief] }
}

test "no trick picks out the thief" { resists_the_tricks(each(1..=200)) }

test "for any case number, no trick picks out the thief" (number: CaseNumber) {
  resists_the_tricks(number)
}

test "counting every figure is no better than a guess" {
  is_rarest = each(false, true)
  var wins = 0
  for number in 1..=120 {
    findings = findings_in(number)
    figures = findings.glimpses.filter(glimpse => findings.is_figure(glimpse))
    if findings.favorites(figures, is_rarest) == [findings.answer().thief] { wins += 1 }
  }

  expect wins <= 120 / 6
}

test "he sees at most four spots twice, and rocks to both sides in every spell" (
  number: CaseNumber,
) {
  findings = findings_in(number)
  expect Set.of(findings.glimpses.map(seen => (seen.spell, seen.ring, seen.is_left))).size >= 18 - 4
  expect Set.of(findings.glimpses.map(seen => (seen.spell, seen.is_left))).size == 12
  expect findings.glimpses.map(seen => seen.spell).is_sorted()
}
