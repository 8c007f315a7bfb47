// The constable's hints, which follow the same steps that showed the case to be solvable.
import ./deduction {
  Bearings, Clue, Step, agrees, clues_to, facings_allowed, find_facings, is_solvable, is_stray,
  next_step, solver_goes_on,
}
import ./compass { Direction }
import ./evidence { Evidence, Spell, fits, spell_count }
import ./guests { GuestIndex }
import ./page
import ./rocking { rock_count, side_of, spot_seen }
import ./scuffs
import ./testimony

// A hint is given gently at first, and in full if the player asks again at the same point.
pub data Hint { gentle: Text, full: Text }

// Drops each clue that the others make unnecessary.
fn fewest_clues(evidence: Evidence, take clues: List<Clue>) -> List<Clue> {
  for at in reverse 0..clues.size {
    others = clues[..at] + clues[at + 1..]
    if facings_allowed(evidence, others).size == 1 { clues = others }
  }

  clues
}

fn source_of(clue: Clue) -> Text {
  match clue {
    :scuff(_) => "its scuff"
    :landmark(rock, _) => "rock {rock + 1}"
    :spun_from(bump, _) | :spun_to(bump, _) => "bump {bump + 1}"
  }
}

fn reasoning(evidence: Evidence, clue: Clue) -> Text {
  fact = match clue {
    :scuff(axis) => "The scuff runs {scuffs.ends(axis)}"
    :landmark(rock, _) => "Rock {rock + 1}, to his {side_of(rock).name}, showed "
      + testimony.right_way_up(evidence.sights[rock])
    :spun_from(bump, earlier) => "He'd been facing {earlier.word} when bump {bump + 1} swung him "
      + testimony.turn_words(evidence.spins[bump])
    :spun_to(bump, later) => "He ended up facing {later.word} once bump {bump + 1} had swung him "
      + testimony.turn_words(evidence.spins[bump])
  }

  allowed = facings_allowed(evidence, [clue]).map(facing => copy facing.word)
  "{fact}, so in this spell his head pointed {page.listed(allowed, "or")}."
}

fn toward_bearing(evidence: Evidence, known: Bearings, step: Step) -> Hint {
  clues = fewest_clues(evidence, clues_to(evidence, known, step.spell))
  number = step.spell + 1
  reasons = clues.map(clue => reasoning(evidence, clue)).join(" ")
  Hint {
    gentle: "You can settle spell {number} from {page.listed(clues.map(source_of), "and")}.",
    full: "Take spell {number}. {reasons} I'd write: face {number} {step.facing.word}",
  }
}

fn toward_thief(evidence: Evidence, facings: [Direction; spell_count]) -> Hint {
  var sightings = List<Text>()
  for rock in 0..rock_count {
    if not is_stray(evidence, facings, rock) { continue }
    place = evidence.fete.garden.place_name(spot_seen(facings[evidence.fete.spell_of[rock]], rock))
    sightings.push("{testimony.right_way_up(evidence.sights[rock])} by {place} (rock {rock + 1})")
  }

  Hint {
    gentle: "All six bearings look right to me. Hear every glimpse, and then search the map for "
      + "people standing where there's no alibi.",
    full: "No packet accounts for {page.listed(sightings, "or")}. Which one guest is all of those?",
  }
}

fn warning(spell: Spell, is_reversed: Bool) -> Text {
  mirror = if is_reversed { " Being on his back swaps his sides, mind." } else { "" }
  "I don't like your bearing for spell {spell + 1}.{mirror} "
}

// What the constable makes of the player's bearings, before he puts it into words.
type Advice {
  facings: [Direction; spell_count],
  known: Bearings,  // the player's bearings, without the wrong ones
  doubted: Spell?,
  step: Step?,
}

spec fn is_wrong(bearing: Direction?, facing: Direction) -> Bool {
  bearing is not none and bearing != facing
}

fn advise(evidence: Evidence, pencilled: Bearings) -> Advice {
  proved require is_solvable(evidence)
  claim never panics
  claim terminates

  // He goes by the only facings that fit, which in a mystery are the true ones.
  claim every suspect: GuestIndex, facings: [Direction; spell_count] {
    if fits(evidence, suspect, facings) { result.facings == facings }
  }

  // He builds nothing on a wrong bearing, and points out the earliest.
  claim agrees(result.known, result.facings)
  claim if result.doubted is some(spell) { is_wrong(pencilled[spell], result.facings[spell]) }
  claim every spell in 0..(result.doubted else spell_count) {
    not is_wrong(pencilled[spell], result.facings[spell])
  }

  // Until all six are right, he has a right one to offer that the player lacks.
  claim (result.step is none)
    == every spell in 0..spell_count { pencilled[spell] == result.facings[spell] }
  claim if result.step is some(step) {
    step.facing == result.facings[step.spell] and pencilled[step.spell] != step.facing
  }

  facings = find_facings(evidence) else never
  var known = pencilled, doubted: Spell? = none
  for spell in reverse 0..spell_count {
    if pencilled[spell] is some(facing) and facing != facings[spell] {
      known[spell] = none
      doubted = spell
    }
  }

  proof solver_goes_on(evidence, facings, known)
  Advice { facings, known, doubted, step: next_step(evidence, known) }
}

pub fn for_bearings(evidence: Evidence, pencilled: Bearings) -> Hint {
  proved require is_solvable(evidence)
  claim never panics

  advice = advise(evidence, pencilled)
  step = advice.step else return toward_thief(evidence, advice.facings)
  hint = toward_bearing(evidence, advice.known, step)
  spell = advice.doubted else return hint
  doubt = warning(spell, pencilled[spell] == advice.facings[spell].opposite())
  Hint { gentle: doubt + hint.gentle, full: doubt + hint.full }
}
