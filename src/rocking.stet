// Where a tortoise looks when he rocks on his back in the middle of the lawn.
import ./compass { Axis, Direction }

pub const rock_count = 18
const rocks_per_ring = 6

// Rocks are counted from 0 here, and from 1 for the player.
pub type Rock = Int where 0 <= it < rock_count

pub type Side = left | right

// The garden is three rings around the tortoise, nearest first.
pub type Ring = lawn | stalls | hedge

pub data Spot { ring: Ring, direction: Direction }

pub fn side_of(rock: Rock) -> Side {
  if rock % 2 == 0 { :left } else { :right }
}

// How far he tipped decides how far he saw.
pub fn reach_of(rock: Rock) -> Ring { Ring.all[rock / rocks_per_ring] }

// `facing` is where his head points. Lying on his back swaps his sides, so with his head to the
// north, his left is to the east.
pub fn toward(facing: Direction, side: Side) -> Direction {
  match side {
    :left => facing.turned(2)
    :right => facing.turned(6)
  }
}

pub fn spot_seen(facing: Direction, rock: Rock) -> Spot {
  // These are the printed rules. The other claims about glimpses all take this function's word.
  claim result.ring == if rock < 6 { :lawn } else if rock < 12 { :stalls } else { :hedge }
  claim Int(result.direction) == (Int(facing) + if rock % 2 == 0 { 2 } else { 6 }) % 8

  Spot { ring: reach_of(rock), direction: toward(facing, side_of(rock)) }
}

// His shell scuffs the grass along the line that he rocks on.
pub fn scuff_left_by(facing: Direction) -> Axis {
  claim every side: Side { result == Axis.along(toward(facing, side)) }

  Axis.along(toward(facing, :left))
}

// He rocks first one way and then the other, and never sees less far than before.
pub proof fn rocks_alternate_and_grow(facing: Direction, rock: Rock, next: Rock) {
  require next == rock + 1
  claim spot_seen(facing, next).direction == spot_seen(facing, rock).direction.opposite()
  claim Int(reach_of(next)) >= Int(reach_of(rock))
}

// He rocks every ten minutes from two o'clock.
pub fn time_of(rock: Rock) -> Text { "{2 + rock / 6}:{(rock % 6 * 10).zero_pad(2)}" }

pub fn rock_at(hour: Int, minute: Int) -> Rock? {
  if hour is not (2..=4 | 14..=16) or minute is not 0..=59 or minute % 10 != 0 { return none }
  (hour % 12 - 2) * 6 + minute / 10
}

test "the time that he gives for a rock asks for that rock" {
  rock = each(0..rock_count)
  (hour, minute) = (2 + rock * 10 / 60, rock * 10 % 60)
  expect time_of(rock) == "{hour}:{minute.zero_pad(2)}"
  expect rock_at(hour + each(0, 12), minute) == rock
}

expect rock_at(2, 30) == 3 and rock_at(16, 50) == 17
expect rock_at(2, 35) is none and rock_at(5, 0) is none and rock_at(2, 60) is none
expect spot_seen(:north, 0) == Spot { ring: :lawn, direction: :east }
expect spot_seen(:north, 5) == Spot { ring: :lawn, direction: :west }
expect spot_seen(:south_west, 6) == Spot { ring: :stalls, direction: :north_west }
expect spot_seen(:east, 17) == Spot { ring: :hedge, direction: :north }
expect scuff_left_by(:north) == :east_west
expect time_of(0) == "2:00" and time_of(7) == "3:10" and time_of(17) == "4:50"
