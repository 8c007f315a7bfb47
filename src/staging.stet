// Makes up afternoons at random. Whether one can be solved is for mystery.stet to decide.
import random
import ./afternoon { Afternoon, Trip, is_well_staged, no_haze }
import ./compass { Direction }
import ./evidence { Evidence, Fete, Spell, spell_count }
import ./garden { Garden, spots_in }
import ./guests { Guest, guest_count, invite }
import ./rocking { Ring, Rock, Spot, reach_of, rock_count, spot_seen }

// Every spell has at least one rock to each side.
fn draw_spells(edit rng: random.Rng) -> [Spell; rock_count] {
  var lengths = if rng.chance(0.5) { [2, 3, 3, 3, 3, 4] } else { [2, 2, 3, 3, 4, 4] }
  rng.shuffle(edit lengths)
  var spell_of: [Spell; rock_count] = [0; rock_count], start = 0
  for spell, length in lengths {
    for rock in start..start + length { spell_of[rock] = spell }
    start += length
  }

  spell_of
}

// Every bump leaves him facing somewhere new.
fn draw_facings(edit rng: random.Rng) -> [Direction; spell_count] {
  claim every spell in 1..spell_count { result[spell] != result[spell - 1] }

  var facings = [Direction.all[rng.below(8)]; spell_count]
  for spell in 1..spell_count {
    facings[spell] = facings[spell - 1].turned(rng.between(1, 7))
  }

  facings
}

// Returns two other spots in the same ring, for two guests to stand at.
fn draw_pair(edit rng: random.Rng, taken: Spot) -> List<Spot> {
  claim result.size == 2 and result[0] != result[1]
  claim every spot in result { spot.ring == taken.ring and spot != taken }

  rng.sample(spots_in(taken.ring).filter(spot => spot != taken), 2)
}

// The glimpses don't point to the thief until they're placed. In each ring he sees someone who
// doesn't look like the thief. Within a spell, only at the marrow table does anyone come or go
// between two looks at one spot. Between looks in different spells, that can happen elsewhere too.
pub spec fn hides_the_thief(afternoon: Afternoon) -> Bool {
  fete = afternoon.fete
  (every ring: Ring {
    any rock in 0..rock_count { shows_decoy(afternoon, ring, rock) }
  })
    and every rock in 2..rock_count {
      if fete.is_second_look(rock)
          and afternoon.guest_seen(rock) != afternoon.guest_seen(rock - 2) {
        fete.garden.landmark_at(afternoon.spot_seen(rock)) == :marrow_table
      }
    }
}

spec fn shows_decoy(afternoon: Afternoon, ring: Ring, rock: Rock) -> Bool {
  guests = afternoon.fete.guests
  reach_of(rock) == ring
    and afternoon.guest_seen(rock) is some(guest)
    and guests[guest].mark_in(ring) != guests[afternoon.thief].mark_in(ring)
}

// Returns none if the draw makes a poor puzzle, and has to be made again.
pub fn draw_afternoon(edit rng: random.Rng) -> Afternoon? {
  claim if result is some(afternoon) { is_well_staged(afternoon) and hides_the_thief(afternoon) }

  garden = Garden.laid_out(edit rng)
  spell_of = draw_spells(edit rng)
  facings = draw_facings(edit rng)

  // The thief is glimpsed once in each ring, at a spot that is nobody's position.
  views = List.filled_by(rock_count, rock => Trip {
    rock,
    spot: spot_seen(facings[spell_of[rock]], rock),
  })

  prowl = try rng.choice(views.filter(view => view.spot.ring == :lawn))
  theft = try rng.choice(views.filter(view => garden.landmark_at(view.spot) == :marrow_table))
  getaway = try rng.choice(views.filter(view => view.spot.ring == :hedge))
  positions = draw_pair(edit rng, prowl.spot)
    + draw_pair(edit rng, theft.spot)
    + draw_pair(edit rng, getaway.spot)
  prove prowl.spot.ring == :lawn and theft.spot.ring == :stalls and getaway.spot.ring == :hedge
  prove every trip in [prowl, theft, getaway] {
    trip.spot == spot_seen(facings[spell_of[trip.rock]], trip.rock)
  }

  prove every trip in [prowl, theft, getaway] { not positions.has(trip.spot) }
  fete = Fete { garden, guests: invite(edit rng, positions), spell_of }
  afternoon = Afternoon { fete, facings, thief: rng.below(guest_count), prowl, theft, getaway }
  if is_repetitive(fete) or has_shortcut(afternoon) { none } else { afternoon }
}

// Whether a player could pick out the thief's marks without working out any facing.
fn has_shortcut(afternoon: Afternoon) -> Bool {
  proved require is_well_staged(afternoon)
  claim result or hides_the_thief(afternoon)

  evidence = afternoon.evidence(no_haze)
  thief = afternoon.fete.guests[afternoon.thief]
  tallies = Ring.all.map(ring => tally(evidence, thief, ring))
  prove every ring: Ring { tallies[Int(ring)] == tally(evidence, thief, ring) }
  prove every ring: Ring, rock: Rock {
    if reach_of(rock) == ring
        and evidence.sights[rock] is :figure(mark)
        and mark != thief.mark_in(ring) {
      shows_decoy(afternoon, ring, rock)
    }
  }

  prove every rock in 2..rock_count {
    if afternoon.fete.is_second_look(rock)
        and afternoon.guest_seen(rock) != afternoon.guest_seen(rock - 2) {
      any trip in [afternoon.prowl, afternoon.theft, afternoon.getaway] {
        (trip.rock == rock or trip.rock == rock - 2) and trip.spot == afternoon.spot_seen(rock)
      }
    }
  } by {
    only_a_trip_changes_a_view(afternoon, rock - 2, rock)
  }

  tallies.any(seen => seen.unlike == 0)
    or tallies.count(seen => seen.alike > seen.unlike) > 1
    or tallies.count(seen => seen.alike < seen.unlike) > 1
    or is_seen_twice(afternoon.fete, afternoon.prowl.rock)
    or is_seen_twice(afternoon.fete, afternoon.getaway.rock)
}

proof fn only_a_trip_changes_a_view(afternoon: Afternoon, first: Rock, second: Rock) {
  require is_well_staged(afternoon)
  claim if afternoon.spot_seen(first) == afternoon.spot_seen(second)
      and afternoon.guest_seen(first) != afternoon.guest_seen(second) {
    any trip in [afternoon.prowl, afternoon.theft, afternoon.getaway] {
      trip.rock == first or trip.rock == second
    }
  }
}

// How many of the figures seen in a ring look like the thief, and how many don't. A figure who
// stays for a second look is left out, since a regular player learns that the thief never lingers.
type Tally { alike: Int, unlike: Int }

fn tally(evidence: Evidence, thief: Guest, ring: Ring) -> Tally {
  claim if result.unlike != 0 {
    any rock, sight in evidence.sights {
      reach_of(rock) == ring and sight is :figure(mark) and mark != thief.mark_in(ring)
    }
  }

  var seen = Tally { alike: 0, unlike: 0 }
  for rock, sight in evidence.sights {
    :figure(mark) = sight else continue
    if reach_of(rock) != ring or is_seen_twice(evidence.fete, rock) { continue }
    if mark == thief.mark_in(ring) { seen.alike += 1 } else { seen.unlike += 1 }
  }

  seen
}

// Whether he looks at this rock's spot twice within its spell. A figure who comes or goes between
// those looks is plainly the thief. That's allowed only at the marrow table, where it makes a good
// scene and gives away just one mark. A look in another spell doesn't count, since it takes the
// turns between them to know that it's the same spot.
fn is_seen_twice(fete: Fete, rock: Rock) -> Bool {
  fete.is_second_look(rock) or (rock + 2 < rock_count and fete.is_second_look(rock + 2))
}

fn is_repetitive(fete: Fete) -> Bool {
  List.filled_by(rock_count, rock => fete.is_second_look(rock)).count(is_second => is_second) > 4
}
