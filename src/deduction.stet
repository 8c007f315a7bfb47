// Solves a case from its evidence alone, by steps that a person can take: fix one spell's facing at
// a time, and then see who is out of place. It never tries a guess to see where it leads.
import ./compass { Axis, Direction }
import ./evidence { Bump, Evidence, Spell, bump_count, fits, spell_count }
import ./garden { Landmark }
import ./guests { GuestIndex, guest_count }
import ./rocking { Rock, reach_of, rock_count, scuff_left_by, spot_seen }

// The facing of each spell, where there's one so far.
pub type Bearings = [Direction?; spell_count]

pub const no_bearings: Bearings = [none; spell_count]

// One reason to rule out some facings of a spell. A bump needs the facing on its other side.
pub type Clue =
  | scuff(Axis)
  | landmark(Rock, Landmark)
  | spun_from(Bump, Direction)
  | spun_to(Bump, Direction)

pub fn Clue.allows(self, evidence: Evidence, facing: Direction) -> Bool {
  match self {
    :scuff(axis) => axis == scuff_left_by(facing)
    :landmark(rock, seen) => evidence.fete.garden.landmark_at(spot_seen(facing, rock)) == seen
    :spun_from(bump, earlier) => evidence.spins[bump].allows(earlier.turn_to(facing))
    :spun_to(bump, later) => evidence.spins[bump].allows(facing.turn_to(later))
  }
}

pub spec fn agrees(known: Bearings, facings: [Direction; spell_count]) -> Bool {
  every spell in 0..spell_count { known[spell] is none or known[spell] == facings[spell] }
}

// Whether a facing is left open by what a player can read off at once: the spell's own scuff and
// landmarks, and a bump whose other side is known.
spec fn could_face(evidence: Evidence, known: Bearings, spell: Spell, facing: Direction) -> Bool {
  (if evidence.scuffs[spell] is some(axis) { axis == scuff_left_by(facing) })
    and (if spell > 0 and known[spell - 1] is some(earlier) {
      evidence.spins[spell - 1].allows(earlier.turn_to(facing))
    })
    and (if spell < bump_count and known[spell + 1] is some(later) {
      evidence.spins[spell].allows(facing.turn_to(later))
    })
    and every rock in 0..rock_count {
      if evidence.fete.spell_of[rock] == spell and evidence.sights[rock].landmark() is some(seen) {
        evidence.fete.garden.landmark_at(spot_seen(facing, rock)) == seen
      }
    }
}

// Whether the spell is still open, and every facing but this one can be ruled out at once.
pub spec fn is_forced(
  evidence: Evidence,
  known: Bearings,
  spell: Spell,
  facing: Direction,
) -> Bool {
  known[spell] is none and every other: Direction {
    other == facing or not could_face(evidence, known, spell, other)
  }
}

// Whichever of these facings a player has found so far, another is forced, until all are found.
pub spec fn never_stalls(evidence: Evidence, facings: [Direction; spell_count]) -> Bool {
  every known: Bearings {
    if agrees(known, facings) and not is_complete(known) {
      any spell in 0..spell_count { is_forced(evidence, known, spell, facings[spell]) }
    }
  }
}

pub spec fn is_complete(known: Bearings) -> Bool {
  every spell in 0..spell_count { known[spell] is not none }
}

pub fn clues_to(evidence: Evidence, known: Bearings, spell: Spell) -> List<Clue> {
  claim every suspect: GuestIndex, facings: [Direction; spell_count] {
    if fits(evidence, suspect, facings) and agrees(known, facings) {
      every clue in result { clue.allows(evidence, facings[spell]) }
    }
  }

  claim every facing: Direction {
    (every clue in result { clue.allows(evidence, facing) })
      == could_face(evidence, known, spell, facing)
  }

  var clues = List<Clue>()
  if evidence.scuffs[spell] is some(axis) { clues.push(:scuff(axis)) }
  for rock in 0..rock_count {
    invariant if evidence.scuffs[spell] is some(axis) { clues.has(:scuff(axis)) }
    invariant every earlier in 0..rock {
      if evidence.fete.spell_of[earlier] == spell
          and evidence.sights[earlier].landmark() is some(seen) {
        clues.has(:landmark(earlier, seen))
      }
    }

    invariant every facing: Direction {
      if could_face(evidence, known, spell, facing) {
        every clue in clues { clue.allows(evidence, facing) }
      }
    }

    if evidence.fete.spell_of[rock] == spell and evidence.sights[rock].landmark() is some(seen) {
      clues.push(:landmark(rock, seen))
    }
  }

  if spell > 0 and known[spell - 1] is some(earlier) { clues.push(:spun_from(spell - 1, earlier)) }
  if spell < bump_count and known[spell + 1] is some(later) { clues.push(:spun_to(spell, later)) }
  clues
}

pub fn facings_allowed(evidence: Evidence, clues: [Clue]) -> List<Direction> {
  claim every facing: Direction {
    result.has(facing) == every clue in clues { clue.allows(evidence, facing) }
  }

  claim every i in 0..result.size, j in 0..i { result[i] != result[j] }

  Direction.all.filter(facing => clues.all(clue => clue.allows(evidence, facing)))
}

pub data Step { spell: Spell, facing: Direction }

// Returns the first open spell that the clues leave only one facing for.
pub fn next_step(evidence: Evidence, known: Bearings) -> Step? {
  claim if result is some(step) {
    every suspect: GuestIndex, facings: [Direction; spell_count] {
      if fits(evidence, suspect, facings) and agrees(known, facings) {
        facings[step.spell] == step.facing
      }
    }
  }

  claim if result is some(step) { is_forced(evidence, known, step.spell, step.facing) }
  claim every spell: Spell, facing: Direction {
    if is_forced(evidence, known, spell, facing) and could_face(evidence, known, spell, facing) {
      result is not none
    }
  }

  for spell in 0..spell_count {
    invariant every earlier in 0..spell, facing: Direction {
      not (is_forced(evidence, known, earlier, facing)
        and could_face(evidence, known, earlier, facing))
    }

    if known[spell] is not none { continue }
    allowed = facings_allowed(evidence, clues_to(evidence, known, spell))
    prove every facing: Direction {
      allowed.has(facing) == could_face(evidence, known, spell, facing)
    }

    prove if allowed.size > 1 {
      allowed[0] != allowed[1] and allowed.has(allowed[0]) and allowed.has(allowed[1])
    }

    if allowed is [facing] { return Step { spell, facing } }
  }

  none
}

pub fn find_facings(evidence: Evidence) -> [Direction; spell_count]? {
  claim if result is some(found) {
    every suspect: GuestIndex, facings: [Direction; spell_count] {
      if fits(evidence, suspect, facings) { facings == found }
    }
  }

  claim if result is some(found) { never_stalls(evidence, found) }
  claim every suspect: GuestIndex, facings: [Direction; spell_count] {
    if fits(evidence, suspect, facings) and never_stalls(evidence, facings) { result is not none }
  }

  claim never panics
  claim terminates

  var known = no_bearings
  while next_step(evidence, known) is some(step) {
    invariant every suspect: GuestIndex, facings: [Direction; spell_count] {
      if fits(evidence, suspect, facings) { agrees(known, facings) }
    }

    invariant every facings: [Direction; spell_count], found: Bearings {
      if agrees(known, facings) and agrees(found, facings) {
        (every spell in 0..spell_count { known[spell] is none or found[spell] is not none })
          or any spell in 0..spell_count { is_forced(evidence, found, spell, facings[spell]) }
      }
    }

    decreases known.count(facing => facing is none)

    known[step.spell] = step.facing
  }

  prove every suspect: GuestIndex, facings: [Direction; spell_count] {
    if fits(evidence, suspect, facings) {
      every spell: Spell { could_face(evidence, known, spell, facings[spell]) }
    }
  }

  [try known[0], try known[1], try known[2], try known[3], try known[4], try known[5]]
}

// Whether this rock showed a figure that no alibi accounts for, which can only be the thief.
pub fn is_stray(evidence: Evidence, facings: [Direction; spell_count], rock: Rock) -> Bool {
  :figure(mark) = evidence.sights[rock] else return false
  spot = spot_seen(facings[evidence.fete.spell_of[rock]], rock)
  not evidence.fete.guests.any(guest => guest.position == spot and guest.mark_in(spot.ring) == mark)
}

// Whether this rock showed the thief to have a mark that this guest lacks.
pub spec fn clears(
  evidence: Evidence,
  facings: [Direction; spell_count],
  rock: Rock,
  suspect: GuestIndex,
) -> Bool {
  spot = spot_seen(facings[evidence.fete.spell_of[rock]], rock)
  evidence.sights[rock] is :figure(mark)
    and evidence.fete.guests[suspect].mark_in(spot.ring) != mark
    and every guest in evidence.fete.guests {
      guest.position != spot or guest.mark_in(spot.ring) != mark
    }
}

pub spec fn is_cleared(
  evidence: Evidence,
  facings: [Direction; spell_count],
  suspect: GuestIndex,
) -> Bool {
  any rock in 0..rock_count { clears(evidence, facings, rock, suspect) }
}

// Returns a rock at which the thief was seen to have a mark that this guest lacks.
pub fn rock_that_clears(
  evidence: Evidence,
  facings: [Direction; spell_count],
  suspect: GuestIndex,
) -> Rock? {
  claim if result is some(rock) { clears(evidence, facings, rock, suspect) }
  claim (result is not none) == is_cleared(evidence, facings, suspect)
  claim if result is not none { not fits(evidence, suspect, facings) }

  for rock in 0..rock_count {
    mark = evidence.fete.guests[suspect].mark_in(reach_of(rock))
    if is_stray(evidence, facings, rock) and evidence.sights[rock] != :figure(mark) { return rock }
  }

  none
}

pub data Solution { facings: [Direction; spell_count], thief: GuestIndex }

// Returns none if these steps don't settle every facing and the thief.
pub fn solve(evidence: Evidence) -> Solution? {
  claim if result is some(solution) {
    every suspect: GuestIndex, facings: [Direction; spell_count] {
      if fits(evidence, suspect, facings) {
        suspect == solution.thief and facings == solution.facings
      }
    }
  }

  claim if result is some(solution) {
    never_stalls(evidence, solution.facings) and every suspect: GuestIndex {
      is_cleared(evidence, solution.facings, suspect) == (suspect != solution.thief)
    }
  }

  claim if result is some(solution) { find_facings(evidence) == solution.facings }
  claim never panics
  claim terminates

  facings = try find_facings(evidence)
  var thief: GuestIndex? = none
  for suspect in 0..guest_count {
    invariant every other in 0..suspect { thief == other or not fits(evidence, other, facings) }
    invariant every other in 0..suspect {
      (thief == other) == not is_cleared(evidence, facings, other)
    }

    invariant if thief is some(found) { found < suspect }

    if rock_that_clears(evidence, facings, suspect) is not none { continue }
    if thief is not none { return none }
    thief = suspect
  }

  Solution { facings, thief: try thief }
}

// Whether the solver finishes, with a story that fits.
pub spec fn is_solvable(evidence: Evidence) -> Bool {
  solve(evidence) is some(solution) and fits(evidence, solution.thief, solution.facings)
}

// Whichever of its facings have been found so far, the solver can go on from there.
pub proof fn solver_goes_on(
  evidence: Evidence,
  facings: [Direction; spell_count],
  known: Bearings,
) {
  require is_solvable(evidence), find_facings(evidence) == facings, agrees(known, facings)
  claim is_complete(known) or next_step(evidence, known) is not none

  prove every spell: Spell { could_face(evidence, known, spell, facings[spell]) }
}
