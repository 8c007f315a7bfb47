// The constable's hints, which follow the same steps that showed the case to be solvable.
import ./deduction { Bearings, Clue, Step, clues_to, facings_allowed, is_stray, next_step, solve }
import ./compass { Direction }
import ./evidence { Evidence, Spell, spell_count }
import ./page
import ./rocking { rock_count, side_of, spot_seen }
import ./scuffs
import ./testimony

// A hint is given gently at first, and in full if the player asks again at the same point.
pub data Hint { gentle: Text, full: Text }

// Drops each clue that the others make unnecessary.
fn fewest_clues(evidence: Evidence, take clues: List<Clue>) -> List<Clue> {
  for at in reverse 0..clues.size {
    others = clues[..at] + clues[at + 1..]
    if facings_allowed(evidence, others).size == 1 { clues = others }
  }

  clues
}

fn source_of(clue: Clue) -> Text {
  match clue {
    :scuff(_) => "its scuff"
    :landmark(rock, _) => "rock {rock + 1}"
    :spun_from(bump, _) | :spun_to(bump, _) => "bump {bump + 1}"
  }
}

fn reasoning(evidence: Evidence, clue: Clue) -> Text {
  fact = match clue {
    :scuff(axis) => "The scuff runs {scuffs.ends(axis)}"
    :landmark(rock, _) => "Rock {rock + 1}, to his {side_of(rock).name}, showed "
      + testimony.right_way_up(evidence.sights[rock])
    :spun_from(bump, earlier) => "He'd been facing {earlier.word} when bump {bump + 1} swung him "
      + testimony.turn_words(evidence.spins[bump])
    :spun_to(bump, later) => "He ended up facing {later.word} once bump {bump + 1} had swung him "
      + testimony.turn_words(evidence.spins[bump])
  }

  allowed = facings_allowed(evidence, [clue]).map(facing => copy facing.word)
  "{fact}, so in this spell his head pointed {page.listed(allowed, "or")}."
}

fn toward_bearing(evidence: Evidence, known: Bearings, step: Step) -> Hint {
  clues = fewest_clues(evidence, clues_to(evidence, known, step.spell))
  number = step.spell + 1
  reasons = clues.map(clue => reasoning(evidence, clue)).join(" ")
  Hint {
    gentle: "You can settle spell {number} from {page.listed(clues.map(source_of), "and")}.",
    full: "Take spell {number}. {reasons} I'd write: face {number} {step.facing.word}",
  }
}

fn toward_thief(evidence: Evidence, facings: [Direction; spell_count]) -> Hint {
  var sightings = List<Text>()
  for rock in 0..rock_count {
    if not is_stray(evidence, facings, rock) { continue }
    place = evidence.fete.garden.place_name(spot_seen(facings[evidence.fete.spell_of[rock]], rock))
    sightings.push("{testimony.right_way_up(evidence.sights[rock])} by {place} (rock {rock + 1})")
  }

  Hint {
    gentle: "All six bearings look right to me. Hear every glimpse, and then search the map for "
      + "people standing where there's no alibi.",
    full: "No packet accounts for {page.listed(sightings, "or")}. Which one guest is all of those?",
  }
}

fn warning(spell: Spell, pencilled: Direction, actual: Direction) -> Text {
  mirror = if pencilled == actual.opposite() {
    " Being on his back swaps his sides, mind."
  } else {
    ""
  }

  "I don't like your bearing for spell {spell + 1}.{mirror} "
}

pub fn for_bearings(evidence: Evidence, pencilled: Bearings) -> Hint {
  solution = solve(evidence) else panic("a case is only dealt if it can be solved")

  // Nothing is built on a wrong bearing, and the earliest one is pointed out.
  var known = pencilled, doubt = ""
  for spell in reverse 0..spell_count {
    if pencilled[spell] is some(facing) and facing != solution.facings[spell] {
      known[spell] = none
      doubt = warning(spell, facing, solution.facings[spell])
    }
  }

  step = next_step(evidence, known) else return toward_thief(evidence, solution.facings)
  hint = toward_bearing(evidence, known, step)
  Hint { gentle: doubt + hint.gentle, full: doubt + hint.full }
}
