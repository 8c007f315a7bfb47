// Where a tortoise looks when he rocks on his back in the middle of the lawn.
import ./compass { Axis, Direction }

pub const rock_count = 18
const rocks_per_ring = 6

// Rocks are counted from 0 here, and from 1 for the player.
pub type Rock = Int where 0 <= it < rock_count

pub type Side = left | right

// The garden is three rings around the tortoise, nearest first.
pub type Ring = lawn | stalls | hedge

pub data Spot { ring: Ring, direction: Direction }

pub fn side_of(rock: Rock) -> Side {
  if rock % 2 == 0 { :left } else { :right }
}

// How far he tipped decides how far he saw.
pub fn reach_of(rock: Rock) -> Ring { Ring.all[rock / rocks_per_ring] }

// `facing` is where his head points. Lying on his back swaps his sides, so with his head to the
// north, his left is to the east.
pub fn toward(facing: Direction, side: Side) -> Direction {
  match side {
    :left => facing.turned(2)
    :right => facing.turned(6)
  }
}

pub fn spot_seen(facing: Direction, rock: Rock) -> Spot {
  // These are the printed rules. The other claims about glimpses all take this function's word.
  claim result.ring == if rock < 6 { :lawn } else if rock < 12 { :stalls } else { :hedge }
  claim Int(result.direction) == (Int(facing) + if rock % 2 == 0 { 2 } else { 6 }) % 8

  Spot { ring: reach_of(rock), direction: toward(facing, side_of(rock)) }
}

// His shell scuffs the grass along the line that he rocks on.
pub fn scuff_left_by(facing: Direction) -> Axis {
  claim every side: Side { result == Axis.along(toward(facing, side)) }

  Axis.along(toward(facing, :left))
}

// He rocks first one way and then the other, and never sees less far than before.
pub proof fn rocks_alternate_and_grow(facing: Direction, rock: Rock, next: Rock) {
  require next == rock + 1
  claim spot_seen(facing, next).direction == spot_seen(facing, rock).direction.opposite()
  claim Int(reach_of(next)) >= Int(reach_of(rock))
}

// He rocks every ten minutes from two o'clock.
pub fn time_of(rock: Rock) -> Text { "{2 + rock / 6}:{(rock % 6 * 10).zero_pad(2)}" }

pub const minutes_per_rock = 10
pub const minutes_per_day = 24 * 60

// Counted from midnight.
pub type Minute = Int where 0 <= it < minutes_per_day

pub fn minute_of(rock: Rock) -> Minute { 14 * 60 + minutes_per_rock * rock }

expect spot_seen(:north, 0) == Spot { ring: :lawn, direction: :east }
expect spot_seen(:north, 5) == Spot { ring: :lawn, direction: :west }
expect spot_seen(:south_west, 6) == Spot { ring: :stalls, direction: :north_west }
expect spot_seen(:east, 17) == Spot { ring: :hedge, direction: :north }
expect scuff_left_by(:north) == :east_west
expect time_of(0) == "2:00" and time_of(7) == "3:10" and time_of(17) == "4:50"
