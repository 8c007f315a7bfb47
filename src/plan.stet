// Draws the garden from above, with the glimpses where the player's bearings put them.
import ./compass { Direction }
import ./evidence { Evidence, Fete, Sight }
import ./garden { spots_in }
import ./notebook { Notebook }
import ./rocking { Ring, Side, Spot, rock_count, spot_seen, toward }

const plan_width = 77
const middle = plan_width / 2

// How many cells east and south one step in each direction goes.
table step(direction: Direction) -> (Int, Int) {
  :north      => (0, -1)
  :north_east => (1, -1)
  :east       => (1, 0)
  :south_east => (1, 1)
  :south      => (0, 1)
  :south_west => (-1, 1)
  :west       => (-1, 0)
  :north_west => (-1, -1)
}

// How many characters to the side of the tortoise a ring's cells are centered.
table spread(ring: Ring) -> Int {
  :lawn   => 10
  :stalls => 21
  :hedge  => 32
}

// A few short lines, centered on a column.
type Cell { column: Int, lines: List<Text> }

// A glimpse that has been placed on the map.
type Pin { spot: Spot, sight: Sight }
type Pins = [Pin?; rock_count]

fn pins_of(evidence: Evidence, notebook: Notebook) -> Pins {
  // Just the glimpses that the player has heard are placed, by the player's bearings, right or
  // wrong.
  claim every rock in 0..rock_count {
    if notebook.has_rock[rock] and notebook.bearings[evidence.fete.spell_of[rock]] is some(facing) {
      result[rock] == Pin { spot: spot_seen(facing, rock), sight: evidence.sights[rock] }
    } else {
      result[rock] is none
    }
  }

  var pins: Pins = [none; rock_count]
  for rock in 0..rock_count {
    spot = notebook.placing(evidence.fete, rock) else continue
    pins[rock] = Pin { spot, sight: evidence.sights[rock] }
  }

  pins
}

fn caption(sight: Sight) -> Str {
  match sight {
    :thing(:hedge) => "nobody"
    :thing(landmark) => landmark.label
    :bare_table => "bare"
    :figure(mark) => mark.word()
  }
}

fn cell_at(fete: Fete, pins: Pins, spot: Spot) -> Cell {
  label = fete.garden.landmark_at(spot).label.upper_ascii()
  var lines: List<Text> = [
    if spot.ring == :hedge { "{spot.direction.letters} {label}" } else { label },
  ]
  if fete.claimant(spot) is some(guest) { lines.push("[{guest.villager.surname}]") }
  for rock in 0..rock_count {
    if pins[rock] is some(pin) and pin.spot == spot {
      lines.push("{rock + 1}:{caption(pin.sight)}")
    }
  }

  Cell { column: middle + step(spot.direction).0 * spread(spot.ring), lines }
}

// Draws cells side by side, between the east and west hedges.
fn band(cells: [Cell]) -> List<Text> {
  height = cells.map(cell => cell.lines.size).max() else 0
  List.filled_by(height, row => {
    var drawn = "%"
    for cell in cells.sorted_by(cell => cell.column) {
      text = cell.lines.get(row) else continue
      drawn = drawn.pad_end(cell.column - text.size / 2) + text
    }

    drawn.pad_end(plan_width - 1) + "%"
  })
}

// The three spokes that run between a band and the next one in. `south` is -1 in the north.
fn spokes(ring: Ring, south: Int) -> List<Text> {
  (west, east) = if south < 0 { (`\`, "/") } else { ("/", `\`) }
  offset = spread(ring) - 5
  band([
    Cell { column: middle - offset, lines: [west] },
    Cell { column: middle, lines: ["|"] },
    Cell { column: middle + offset, lines: [east] },
  ])
}

fn sides_table() -> List<Text> {
  var lines: List<Text> = [
    "   If his head points   " + Direction.all.map(d => d.letters.pad_end(4)).join(""),
  ]
  for side in Side.all {
    cells = Direction.all.map(facing => toward(facing, side).letters.pad_end(4))
    lines.push("   his {side.name} is".pad_end(24) + cells.join(""))
  }

  lines.map(line => copy line.trim_end())
}

pub fn show(evidence: Evidence, notebook: Notebook) -> Text {
  draw(evidence.fete, pins_of(evidence, notebook))
}

pub proof fn shows_nothing_unasked(notebook: Notebook, one: Evidence, other: Evidence) {
  require notebook.cannot_tell_apart(one, other)
  claim show(one, notebook) == show(other, notebook)
}

fn draw(fete: Fete, pins: Pins) -> Text {
  var lines: List<Text> = ["%".repeat(plan_width)]
  for ring in Ring.all.reversed() {
    lines.append(band(cells_in(fete, pins, ring, -1)))
    lines.append(spokes(ring, -1))
  }

  level = Ring.all.flat_map(ring => cells_in(fete, pins, ring, 0))
  lines.append(band(level + [Cell { column: middle, lines: ["(G)"] }]))
  for ring in Ring.all {
    lines.append(spokes(ring, 1))
    lines.append(band(cells_in(fete, pins, ring, 1)))
  }

  lines.push("%".repeat(plan_width))
  lines.push("   (G) Gladstone   [Name] an alibi   4:green rock 4, placed by your bearing")
  lines.push("")
  lines.append(sides_table())
  lines.join("\n")
}

// Returns a ring's cells to the north of the tortoise (-1), level with him (0) or to the south (1).
fn cells_in(fete: Fete, pins: Pins, ring: Ring, south: Int) -> List<Cell> {
  spots_in(ring)
    .filter(spot => step(spot.direction).1 == south)
    .map(spot => cell_at(fete, pins, spot))
}
