import ./deduction { no_bearings }
import ./mystery { CaseNumber, deal }
import ./sample
import ./villagers { Villager }
import ./wording { Wording }

test "a hint names the clues first, and then spells them out" {
  expect for_bearings(sample.clues(), no_bearings) == Hint {
    gentle: "You can settle spell 1 from its scuff and rock 1.",
    full: "Take spell 1. The scuff runs east and west, so in this spell his head pointed north or "
      + "south. Rock 1, to his left, showed a bucket, so in this spell his head pointed north or "
      + "east. I'd write: face 1 north",
  }
}

test "a wrong bearing is pointed out" {
  expect for_bearings(sample.clues(), [:south, none, none, none, none, none]).gentle
    .starts_with("I don't like your bearing for spell 1. Being on his back swaps his sides, mind.")
}

test "the last hint lists the strays, and leaves the naming to the player" {
  expect for_bearings(sample.clues(), [:north, :east, :north_east, :west, :south_east, :north]).full
    == "No packet accounts for someone in green boots by the south bucket (rock 5), someone of a "
      + "weeping habit by the marrow table (rock 9) or someone short by the west hedge (rock 16). "
      + "Which one guest is all of those?"
}

test "hints lead from any bearings to the true ones" (number: CaseNumber, start: Bearings) {
  mystery = deal(number)
  var bearings = start
  for _ in 0..spell_count {
    (_, some(advice)) = for_bearings(mystery.evidence, bearings).full.cut_text("face ") else break
    (digit, some(word)) = advice.cut(' ') else panic("a hint ends with a spell and a direction")
    spell = (digit.to_int() else panic("a spell is a number")) - 1
    expect word == mystery.truth.facings[spell].word
    bearings[spell] = mystery.truth.facings[spell]
  }

  for spell in 0..spell_count { expect bearings[spell] == mystery.truth.facings[spell] }
  expect for_bearings(mystery.evidence, bearings).gentle.starts_with("All six bearings look right")
}

// Returns the hint at each point on the way from these bearings to the true ones.
fn hints_from(
  evidence: Evidence,
  start: Bearings,
  facings: [Direction; spell_count],
) -> List<Hint> {
  var bearings = start, given: List<Hint> = [for_bearings(evidence, start)]
  for spell in 0..spell_count {
    bearings[spell] = facings[spell]
    given.push(for_bearings(evidence, bearings))
  }

  given
}

test "no hint names a guest, or changes with the guests' names or order" (
  number: CaseNumber,
  start: Bearings,
) {
  mystery = deal(number)
  given = hints_from(mystery.evidence, start, mystery.truth.facings)
  for hint in given {
    words = Wording.of("{hint.gentle} {hint.full}")
    expect not Villager.all.any(villager => words.names(villager))
  }

  var disguised = copy mystery.evidence
  disguised.fete.guests.reverse()
  for edit guest in disguised.fete.guests { guest.villager = :vetch }
  expect hints_from(disguised, start, mystery.truth.facings) == given
}

test "a hint's reasons are true, and leave just the bearing that it gives" (
  number: CaseNumber,
  start: Bearings,
) {
  mystery = deal(number)
  facings = mystery.truth.facings
  for hint in hints_from(mystery.evidence, start, facings) {
    (reasons, some(advice)) = hint.full.cut_text(" I'd write: face ") else continue
    spell = (advice[..1].to_int() else panic("a spell is a number")) - 1
    choices = reasons.split_text("his head pointed ")
      .list()[1..]
      .map(rest => rest.cut('.').0.replace(",", ""))
    left = Direction.all.filter(facing => choices.all(words => words.words().has(facing.word)))
    expect left == [facings[spell]] and advice[2..] == facings[spell].word
  }
}
