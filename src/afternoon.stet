// What really happened, and the evidence that it leaves.
import ./compass { Axis, Direction, Eighths }
import ./evidence { Bump, Evidence, Fete, Sight, Spin, bump_count, could_see, fits, spell_count }
import ./guests { GuestIndex, are_distinct, guest_count }
import ./rocking { Rock, Spot, rock_count, scuff_left_by, spot_seen }

// Where the thief is at one rock, away from the position on the packet.
pub data Trip { rock: Rock, spot: Spot }

pub data Afternoon {
  fete: Fete,
  facings: [Direction; spell_count],
  thief: GuestIndex,
  prowl: Trip,    // onto the lawn, to spy out the land
  theft: Trip,    // to the marrow table
  getaway: Trip,  // to the hedge, to hide the marrow
}

// He looked straight at the thief on this trip, at a spot that no packet gives.
spec fn is_caught(afternoon: Afternoon, trip: Trip) -> Bool {
  trip.spot == afternoon.spot_seen(trip.rock)
    and every guest in afternoon.fete.guests { guest.position != trip.spot }
}

// What the story takes for granted: every bump turns him, and he glimpses the thief on the lawn,
// then at the marrow table, and then at the hedge.
pub spec fn is_well_staged(afternoon: Afternoon) -> Bool {
  Afternoon { fete, facings, prowl, theft, getaway, .. } = afternoon
  are_distinct(fete.guests)
    and (every bump in 0..bump_count { facings[bump] != facings[bump + 1] })
    and (every trip in [prowl, theft, getaway] { is_caught(afternoon, trip) })
    and prowl.spot.ring == :lawn
    and theft.spot.ring == :stalls
    and fete.garden.landmark_at(theft.spot) == :marrow_table
    and getaway.spot.ring == :hedge
    and prowl.rock < theft.rock < getaway.rock
}

pub fn Afternoon.whereabouts(self, guest: GuestIndex, rock: Rock) -> Spot {
  claim guest == @thief or result == @fete.guests[guest].position

  // The thief is away at each trip's rock, and at no other.
  claim if is_well_staged(self) {
    every trip in [@prowl, @theft, @getaway] {
      (result == trip.spot) == (guest == @thief and rock == trip.rock)
    }
  }

  claim [@prowl.rock, @theft.rock, @getaway.rock].has(rock)
    or result == @fete.guests[guest].position

  if guest == @thief {
    for trip in [@prowl, @theft, @getaway] {
      if trip.rock == rock { return trip.spot }
    }
  }

  @fete.guests[guest].position
}

pub fn Afternoon.spot_seen(self, rock: Rock) -> Spot {
  spot_seen(@facings[@fete.spell_of[rock]], rock)
}

pub fn Afternoon.turn_at(self, bump: Bump) -> Eighths { @facings[bump].turn_to(@facings[bump + 1]) }

pub fn Afternoon.guest_seen(self, rock: Rock) -> GuestIndex? {
  // It's whoever stood there, and two guests never stand at one spot.
  claim if is_well_staged(self) {
    every guest: GuestIndex {
      (result == guest) == (@whereabouts(guest, rock) == @spot_seen(rock))
    }
  }

  spot = @spot_seen(rock)
  for guest in 0..guest_count {
    if @whereabouts(guest, rock) == spot { return guest }
  }

  none
}

// He reports a person only if someone like that was where he looked, and a thing only if it stood
// there with nobody in front of it.
pub spec fn is_true_sight(afternoon: Afternoon, rock: Rock, sight: Sight) -> Bool {
  spot = afternoon.spot_seen(rock)
  landmark = afternoon.fete.garden.landmark_at(spot)
  is_gone = landmark == :marrow_table and rock > afternoon.theft.rock
  is_deserted = every guest in 0..guest_count { afternoon.whereabouts(guest, rock) != spot }
  match sight {
    :figure(mark) => any guest in 0..guest_count {
      afternoon.whereabouts(guest, rock) == spot
        and afternoon.fete.guests[guest].mark_in(spot.ring) == mark
    }
    :thing(seen) => is_deserted and seen == landmark and not is_gone
    :bare_table => is_deserted and is_gone
  }
}

fn Afternoon.sight(self, rock: Rock) -> Sight {
  claim is_true_sight(self, rock, result)
  claim could_see(@fete, @thief, @spot_seen(rock), result)

  spot = @spot_seen(rock)
  if @guest_seen(rock) is some(guest) { return :figure(@fete.guests[guest].mark_in(spot.ring)) }
  landmark = @fete.garden.landmark_at(spot)
  if landmark == :marrow_table and rock > @theft.rock { :bare_table } else { :thing(landmark) }
}

// How much of a bump he remembers.
pub type Recall = everything | side_only | size_only | nothing

// What has been lost from the evidence. It can leave things out, but can't make them false.
pub data Haze { is_trampled: [Bool; spell_count], recalls: [Recall; bump_count] }

pub const no_haze = Haze { is_trampled: [false; spell_count], recalls: [:everything; bump_count] }

fn recalled(turn: Eighths, recall: Recall) -> Spin {
  claim result.allows(turn)

  if recall == :nothing { return :unnoticed }

  // Half a turn is the same to either side.
  if recall == :everything or turn % 4 == 0 { return :exactly(turn) }
  if recall == :size_only { return :either_way(min(turn, 8 - turn)) }
  :toward(if turn < 4 { :left } else { :right })
}

pub spec fn is_truthful(afternoon: Afternoon, evidence: Evidence) -> Bool {
  evidence.fete == afternoon.fete
    and fits(evidence, afternoon.thief, afternoon.facings)
    and every rock in 0..rock_count { is_true_sight(afternoon, rock, evidence.sights[rock]) }
}

pub fn Afternoon.evidence(self, haze: Haze) -> Evidence {
  claim is_truthful(self, result)
  claim every spell in 0..spell_count { (result.scuffs[spell] is none) == haze.is_trampled[spell] }

  var sights: [Sight; rock_count] = [:bare_table; rock_count]
  for rock in 0..rock_count { sights[rock] = @sight(rock) }

  var scuffs: [Axis?; spell_count] = [none; spell_count]
  for spell in 0..spell_count {
    if not haze.is_trampled[spell] { scuffs[spell] = scuff_left_by(@facings[spell]) }
  }

  var spins: [Spin; bump_count] = [:unnoticed; bump_count]
  for bump in 0..bump_count { spins[bump] = recalled(@turn_at(bump), haze.recalls[bump]) }

  Evidence { fete: @fete, sights, scuffs, spins }
}
