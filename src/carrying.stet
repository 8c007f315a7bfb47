// What comes of carrying the player's bearing, right or wrong, over a bump.
import ./compass { Direction }
import ./evidence { Bump, Evidence, Spell }
import ./mystery { Mystery }
import ./notebook { Notebook, pencil_in_first }

pub type Outcome = carried(Direction) | refused(Refusal)

pub type Refusal =
  | not_neighbours
  | no_bearing(Spell)
  | unheard(Bump)
  | unsettled(Bump)  // He doesn't recall the swing exactly.

pub fn outcome(evidence: Evidence, notebook: Notebook, from: Spell, to: Spell) -> Outcome {
  // It's carried just when there's a bearing, and one bump between, which was heard and is exact.
  claim (result is :carried(_))
    == (notebook.bearings[from] is not none and any bump: Bump {
      ((from, to) == (bump, bump + 1) or (to, from) == (bump, bump + 1))
        and notebook.has_bump[bump]
        and evidence.spins[bump] is :exactly(_)
    })

  if (to - from).abs() != 1 { return :refused(:not_neighbours) }
  facing = notebook.bearings[from] else return :refused(:no_bearing(from))
  bump = min(from, to)

  // Either of the answers below would give away something that he hasn't told yet.
  if not notebook.has_bump[bump] { return :refused(:unheard(bump)) }
  :exactly(turn) = evidence.spins[bump] else return :refused(:unsettled(bump))
  :carried(facing.turned(if from < to { turn } else { (8 - turn) % 8 }))
}

pub const how_to_carry = "Give two neighbouring spells, as in: carry 1 to 2"

pub fn Refusal.words(self) -> Text {
  match self {
    :not_neighbours => how_to_carry
    :no_bearing(spell) => pencil_in_first(spell)
    :unheard(bump) => "You haven't heard bump {bump + 1}."
    :unsettled(bump) => "Bump {bump + 1} doesn't settle it."
  }
}

// A true bearing carries to a true one, and a wrong bearing to a wrong one.
pub proof fn is_as_true_as_before(mystery: Mystery, notebook: Notebook, from: Spell, to: Spell) {
  claim if outcome(mystery.evidence, notebook, from, to) is :carried(facing) {
    (facing == mystery.truth.facings[to])
      == (notebook.bearings[from] == mystery.truth.facings[from])
  }
}

// What comes of a carry follows from the notebook alone.
pub proof fn gives_nothing_away(
  notebook: Notebook,
  one: Evidence,
  other: Evidence,
  from: Spell,
  to: Spell,
) {
  require notebook.cannot_tell_apart(one, other)
  claim outcome(one, notebook, from, to) == outcome(other, notebook, from, to)
}
