// Solves a case from its evidence alone, by steps that a person can take: fix one spell's facing at
// a time, and then see who is out of place. It never tries a guess to see where it leads.
import ./compass { Axis, Direction }
import ./evidence { Bump, Evidence, Spell, bump_count, fits, spell_count }
import ./garden { Landmark }
import ./guests { GuestIndex, guest_count }
import ./rocking { Rock, reach_of, rock_count, scuff_left_by, spot_seen }

// The facing of each spell, where there's one so far.
pub type Bearings = [Direction?; spell_count]

pub const no_bearings: Bearings = [none; spell_count]

// One reason to rule out some facings of a spell. A bump needs the facing on its other side.
pub type Clue =
  | scuff(Axis)
  | landmark(Rock, Landmark)
  | spun_from(Bump, Direction)
  | spun_to(Bump, Direction)

pub fn Clue.allows(self, evidence: Evidence, facing: Direction) -> Bool {
  match self {
    :scuff(axis) => axis == scuff_left_by(facing)
    :landmark(rock, seen) => evidence.fete.garden.landmark_at(spot_seen(facing, rock)) == seen
    :spun_from(bump, earlier) => evidence.spins[bump].allows(earlier.turn_to(facing))
    :spun_to(bump, later) => evidence.spins[bump].allows(facing.turn_to(later))
  }
}

spec fn agrees(known: Bearings, facings: [Direction; spell_count]) -> Bool {
  every spell in 0..spell_count { known[spell] is none or known[spell] == facings[spell] }
}

pub fn clues_to(evidence: Evidence, known: Bearings, spell: Spell) -> List<Clue> {
  claim every suspect: GuestIndex, facings: [Direction; spell_count] {
    if fits(evidence, suspect, facings) and agrees(known, facings) {
      every clue in result { clue.allows(evidence, facings[spell]) }
    }
  }

  var clues = List<Clue>()
  if evidence.scuffs[spell] is some(axis) { clues.push(:scuff(axis)) }
  for rock in 0..rock_count {
    if evidence.fete.spell_of[rock] == spell and evidence.sights[rock].landmark() is some(seen) {
      clues.push(:landmark(rock, seen))
    }
  }

  if spell > 0 and known[spell - 1] is some(earlier) { clues.push(:spun_from(spell - 1, earlier)) }
  if spell < bump_count and known[spell + 1] is some(later) { clues.push(:spun_to(spell, later)) }
  clues
}

pub fn facings_allowed(evidence: Evidence, clues: [Clue]) -> List<Direction> {
  Direction.all.filter(facing => clues.all(clue => clue.allows(evidence, facing)))
}

pub data Step { spell: Spell, facing: Direction }

// Returns the first open spell that the clues leave only one facing for.
pub fn next_step(evidence: Evidence, known: Bearings) -> Step? {
  claim if result is some(step) {
    every suspect: GuestIndex, facings: [Direction; spell_count] {
      if fits(evidence, suspect, facings) and agrees(known, facings) {
        facings[step.spell] == step.facing
      }
    }
  }

  for spell in 0..spell_count {
    if known[spell] is not none { continue }
    if facings_allowed(evidence, clues_to(evidence, known, spell)) is [facing] {
      return Step { spell, facing }
    }
  }

  none
}

fn find_facings(evidence: Evidence) -> [Direction; spell_count]? {
  claim if result is some(found) {
    every suspect: GuestIndex, facings: [Direction; spell_count] {
      if fits(evidence, suspect, facings) { facings == found }
    }
  }

  var known = no_bearings
  while next_step(evidence, known) is some(step) {
    invariant every suspect: GuestIndex, facings: [Direction; spell_count] {
      if fits(evidence, suspect, facings) { agrees(known, facings) }
    }

    known[step.spell] = step.facing
  }

  [try known[0], try known[1], try known[2], try known[3], try known[4], try known[5]]
}

// Whether this rock showed a figure that no alibi accounts for, which can only be the thief.
pub fn is_stray(evidence: Evidence, facings: [Direction; spell_count], rock: Rock) -> Bool {
  :figure(mark) = evidence.sights[rock] else return false
  spot = spot_seen(facings[evidence.fete.spell_of[rock]], rock)
  not evidence.fete.guests.any(guest => guest.position == spot and guest.mark_in(spot.ring) == mark)
}

// Returns a rock at which the thief was seen to have a mark that this guest lacks.
pub fn rock_that_clears(
  evidence: Evidence,
  facings: [Direction; spell_count],
  suspect: GuestIndex,
) -> Rock? {
  claim if result is not none { not fits(evidence, suspect, facings) }

  for rock in 0..rock_count {
    mark = evidence.fete.guests[suspect].mark_in(reach_of(rock))
    if is_stray(evidence, facings, rock) and evidence.sights[rock] != :figure(mark) { return rock }
  }

  none
}

pub data Solution { facings: [Direction; spell_count], thief: GuestIndex }

// Returns none if these steps don't settle every facing and the thief.
pub fn solve(evidence: Evidence) -> Solution? {
  claim if result is some(solution) {
    every suspect: GuestIndex, facings: [Direction; spell_count] {
      if fits(evidence, suspect, facings) {
        suspect == solution.thief and facings == solution.facings
      }
    }
  }

  facings = try find_facings(evidence)
  var thief: GuestIndex? = none
  for suspect in 0..guest_count {
    invariant every other in 0..suspect { thief == other or not fits(evidence, other, facings) }

    if rock_that_clears(evidence, facings, suspect) is not none { continue }
    if thief is not none { return none }
    thief = suspect
  }

  Solution { facings, thief: try thief }
}
