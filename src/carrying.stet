// What comes of carrying the player's bearing, right or wrong, over a bump.
import ./compass { Direction }
import ./evidence { Bump, Evidence, Spell }
import ./notebook { Notebook }

pub type Outcome =
  | not_neighbours
  | no_bearing
  | unheard(Bump)
  | unsettled(Bump)  // He doesn't recall the swing exactly.
  | carried(Direction)

pub fn outcome(evidence: Evidence, notebook: Notebook, from: Spell, to: Spell) -> Outcome {
  if (to - from).abs() != 1 { return :not_neighbours }
  facing = notebook.bearings[from] else return :no_bearing
  bump = min(from, to)

  // Either of the answers below would give away something that he hasn't told yet.
  if not notebook.has_bump[bump] { return :unheard(bump) }
  :exactly(turn) = evidence.spins[bump] else return :unsettled(bump)
  :carried(facing.turned(if from < to { turn } else { (8 - turn) % 8 }))
}
