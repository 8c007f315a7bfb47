// All that a player can find out, and what it means for a story to fit it. Nothing here says who
// the thief is or which way the tortoise faced.
import ./compass { Axis, Direction, Eighths }
import ./garden { Garden, Landmark }
import ./guests { Guest, GuestIndex, Mark, guest_count }
import ./rocking { Rock, Side, Spot, reach_of, rock_count, scuff_left_by, spot_seen }
import ./villagers { Villager }

// A spell is the time between two bumps, when he faces one way. Bump n ends spell n.
pub const spell_count = 6
pub const bump_count = spell_count - 1

pub type Spell = Int where 0 <= it < spell_count
pub type Bump = Int where 0 <= it < bump_count

pub data Fete { garden: Garden, guests: [Guest; guest_count], spell_of: [Spell; rock_count] }

pub fn Fete.rocks_in(self, spell: Spell) -> List<Rock> {
  var rocks = List<Rock>()
  for rock in 0..rock_count {
    if @spell_of[rock] == spell { rocks.push(rock) }
  }

  rocks
}

// Whether this rock showed the same spot as the last one to that side, whichever way he faced.
pub fn Fete.is_second_look(self, rock: Rock) -> Bool {
  rock >= 2 and @spell_of[rock - 2] == @spell_of[rock] and reach_of(rock - 2) == reach_of(rock)
}

// Returns none for a villager who isn't at this fête.
pub fn Fete.find_guest(self, villager: Villager) -> GuestIndex? {
  @guests.find_where(guest => guest.villager == villager)
}

// Returns the guest whose packet gives this spot.
pub fn Fete.claimant(self, spot: Spot) -> read Guest? {
  @guests.first_where(guest => guest.position == spot)
}

// A person hides whatever stands behind them.
pub type Sight = thing(Landmark) | bare_table | figure(Mark)

// Returns what has to stand at the spot where this was seen, or none if the sight doesn't say.
pub fn Sight.landmark(self) -> Landmark? {
  match self {
    :thing(landmark) => landmark
    :bare_table => :marrow_table
    :figure(_) => none
  }
}

// What he recalls of a bump. His head swinging to his left is clockwise on the plan.
pub type Spin =
  | exactly(Eighths)
  | toward(Side)  // by less than half a turn
  | either_way(Eighths)
  | unnoticed

pub fn Spin.allows(self, turn: Eighths) -> Bool {
  match self {
    :exactly(eighths) => turn == eighths
    :toward(:left) => 1 <= turn <= 3
    :toward(:right) => 5 <= turn <= 7
    :either_way(eighths) => turn == eighths or turn == 8 - eighths
    :unnoticed => true
  }
}

// A scuff that has been trampled is none.
pub data Evidence {
  fete: Fete,
  sights: [Sight; rock_count],
  scuffs: [Axis?; spell_count],
  spins: [Spin; bump_count],
}

// Whether this could be seen at the spot, if the suspect may be anywhere and the other guests are
// where their packets say.
pub spec fn could_see(fete: Fete, suspect: GuestIndex, spot: Spot, sight: Sight) -> Bool {
  if sight is :figure(mark) {
    any at, guest in fete.guests {
      (at == suspect or guest.position == spot) and guest.mark_in(spot.ring) == mark
    }
  } else {
    sight.landmark() == fete.garden.landmark_at(spot)
      and every at, guest in fete.guests { at == suspect or guest.position != spot }
  }
}

// Whether everything is explained if the suspect is the thief, and he faced these ways.
pub spec fn fits(
  evidence: Evidence,
  suspect: GuestIndex,
  facings: [Direction; spell_count],
) -> Bool {
  (every spell in 0..spell_count {
    if evidence.scuffs[spell] is some(axis) { axis == scuff_left_by(facings[spell]) }
  })
    and (every bump in 0..bump_count {
      evidence.spins[bump].allows(facings[bump].turn_to(facings[bump + 1]))
    })
    and every rock in 0..rock_count {
      could_see(
        evidence.fete,
        suspect,
        spot_seen(facings[evidence.fete.spell_of[rock]], rock),
        evidence.sights[rock],
      )
    }
}
