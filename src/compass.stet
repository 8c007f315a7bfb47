// Directions on the garden's plan, which is drawn from above with north at the top.

// The cases run clockwise.
pub table Direction | word: Str    | letters: Str {
  north             | "north"      | "N"
  north_east        | "north-east" | "NE"
  east              | "east"       | "E"
  south_east        | "south-east" | "SE"
  south             | "south"      | "S"
  south_west        | "south-west" | "SW"
  west              | "west"       | "W"
  north_west        | "north-west" | "NW"
}

// Eighths of a full turn, clockwise on the plan.
pub type Eighths = Int where 0 <= it < 8

pub fn Direction.turned(self, eighths: Eighths) -> Direction {
  claim Int(result) == (Int(self) + eighths) % 8

  Direction.all[(Int(self) + eighths) % 8]
}

pub fn Direction.opposite(self) -> Direction { @turned(4) }

pub fn Direction.turn_to(self, other: Direction) -> Eighths {
  claim @turned(result) == other

  (Int(other) - Int(self) + 8) % 8
}

// A line through the middle of the lawn. It doesn't say which end is which.
pub table Axis | end: Direction {
  north_south  | :north
  rising       | :north_east
  east_west    | :east
  falling      | :south_east
}

pub fn Axis.along(direction: Direction) -> Axis {
  claim result.end == direction or result.end.opposite() == direction

  Axis.all[Int(direction) % 4]
}

expect Direction.north_west.turned(2) == :north_east
expect Direction.east.turn_to(:north) == 6
expect Axis.along(:south_west) == Axis.along(:north_east)
expect Axis.along(:south_west) != Axis.along(:south_east)
