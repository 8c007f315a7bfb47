// Deals a case that is fair: truthful, with one answer, and solvable without a guess.
import random
import ./afternoon { Afternoon, Haze, Recall, is_truthful, is_well_staged, no_haze }
import ./compass { Direction }
import ./deduction { Solution, find_facings, is_cleared, never_stalls, solve }
import ./evidence { Evidence, bump_count, fits, spell_count }
import ./guests { GuestIndex }
import ./staging { draw_afternoon, hides_the_thief }

pub type CaseNumber = Int where it >= 1, "has to be 1 or more"

pub type Mystery { pub readonly truth: Afternoon, pub readonly evidence: Evidence }
  // The afternoon is one that the ending can tell.
  claim is_well_staged(@truth)

  // The tortoise never lies, and the real thief fits what he says.
  claim is_truthful(@truth, @evidence)

  // No innocent guest can be made to fit, whichever ways he's supposed to have faced.
  claim every suspect: GuestIndex, facings: [Direction; spell_count] {
    if fits(@evidence, suspect, facings) { suspect == @truth.thief and facings == @truth.facings }
  }

  // The player never has to guess. The facings follow one by one, and then a single glimpse clears
  // each innocent guest.
  claim never_stalls(@evidence, @truth.facings)
  claim every guest: GuestIndex {
    is_cleared(@evidence, @truth.facings, guest) == (guest != @truth.thief)
  }

  // The solver, which the hints follow, finishes the case.
  claim solve(@evidence) == Solution { facings: @truth.facings, thief: @truth.thief }

// Returns none if this much haze would leave the player to guess.
pub fn Mystery.of(truth: Afternoon, haze: Haze) -> Mystery? {
  proved require is_well_staged(truth)
  claim if result is some(mystery) {
    mystery.truth == truth and mystery.evidence == truth.evidence(haze)
  }

  evidence = truth.evidence(haze)
  if solve(evidence) is none { return none }
  Mystery { truth, evidence }
}

// Tramples a scuff or two and blurs the bumps, as far as the case stays solvable.
fn draw_haze(edit rng: random.Rng, truth: Afternoon) -> Haze {
  proved require is_well_staged(truth)
  claim result.is_trampled.count(is_lost => is_lost) <= 2

  var haze = no_haze
  for tries in 0..2 {
    invariant haze.is_trampled.count(is_lost => is_lost) <= tries

    var thicker = haze
    thicker.is_trampled[rng.below(spell_count)] = true
    if Mystery.of(truth, thicker) is not none { haze = thicker }
  }

  for bump in 0..bump_count {
    var thicker = haze
    thicker.recalls[bump] = Recall.all[rng.below(Recall.all.size)]
    if Mystery.of(truth, thicker) is not none { haze = thicker }
  }

  haze
}

// The same number always gives the same case.
pub fn deal(number: CaseNumber) -> Mystery {
  claim hides_the_thief(result.truth)
  claim result.evidence.scuffs.count(scuff => scuff is none) <= 2

  // Without the scuffs, a player comes to a point where no facing is forced.
  claim not never_stalls(
    Evidence { ..result.evidence, scuffs: [none; spell_count] },
    result.truth.facings,
  )

  var rng = random.new(number)
  loop {
    truth = draw_afternoon(edit rng) else continue
    haze = draw_haze(edit rng, truth)
    mystery = Mystery.of(truth, haze) else continue
    needs_scuffs =
      find_facings(Evidence { ..mystery.evidence, scuffs: [none; spell_count] }) is none
    if needs_scuffs { return mystery }
  }
}
