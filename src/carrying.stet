// What comes of carrying the player's bearing, right or wrong, over a bump.
import ./compass { Direction }
import ./evidence { Bump, Evidence, Spell }
import ./mystery { Mystery }
import ./notebook { Notebook }

pub type Outcome =
  | not_neighbours
  | no_bearing
  | unheard(Bump)
  | unsettled(Bump)  // He doesn't recall the swing exactly.
  | carried(Direction)

pub fn outcome(evidence: Evidence, notebook: Notebook, from: Spell, to: Spell) -> Outcome {
  // It's carried just when there's a bearing, and one bump between, which was heard and is exact.
  claim (result is :carried(_))
    == (notebook.bearings[from] is not none and any bump: Bump {
      ((from, to) == (bump, bump + 1) or (to, from) == (bump, bump + 1))
        and notebook.has_bump[bump]
        and evidence.spins[bump] is :exactly(_)
    })

  if (to - from).abs() != 1 { return :not_neighbours }
  facing = notebook.bearings[from] else return :no_bearing
  bump = min(from, to)

  // Either of the answers below would give away something that he hasn't told yet.
  if not notebook.has_bump[bump] { return :unheard(bump) }
  :exactly(turn) = evidence.spins[bump] else return :unsettled(bump)
  :carried(facing.turned(if from < to { turn } else { (8 - turn) % 8 }))
}

// A true bearing carries to a true one, and a wrong bearing to a wrong one.
pub proof fn is_as_true_as_before(mystery: Mystery, notebook: Notebook, from: Spell, to: Spell) {
  claim if outcome(mystery.evidence, notebook, from, to) is :carried(facing) {
    (facing == mystery.truth.facings[to])
      == (notebook.bearings[from] == mystery.truth.facings[from])
  }
}

// What comes of a carry follows from the notebook alone.
pub proof fn gives_nothing_away(
  notebook: Notebook,
  one: Evidence,
  other: Evidence,
  from: Spell,
  to: Spell,
) {
  require notebook.cannot_tell_apart(one, other)
  claim outcome(one, notebook, from, to) == outcome(other, notebook, from, to)
}
