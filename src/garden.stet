// What stands where at the fête.
import random
import ./compass { Direction }
import ./rocking { Ring, Spot }

// `label` is for the map, which has room for six letters on the lawn and eight at the stalls.
pub table Landmark | ring: Ring | title: Str             | label: Str {
  bucket           | :lawn      | "bucket"               | "bucket"
  deckchair        | :lawn      | "deckchair"            | "chair"
  hoop             | :lawn      | "croquet hoop"         | "hoop"
  gnome            | :lawn      | "gnome"                | "gnome"
  wheelbarrow      | :lawn      | "wheelbarrow"          | "barrow"
  molehill         | :lawn      | "molehill"             | "mole"
  marrow_table     | :stalls    | "marrow table"         | "marrow"
  tea_urn          | :stalls    | "tea urn"              | "tea urn"
  coconut_shy      | :stalls    | "coconut shy"          | "coconuts"
  tombola          | :stalls    | "tombola"              | "tombola"
  cake_stall       | :stalls    | "cake stall"           | "cakes"
  bandstand        | :stalls    | "bandstand"            | "band"
  maypole          | :stalls    | "maypole"              | "maypole"
  puppets          | :stalls    | "Punch and Judy booth" | "Punch"
  hedge            | :hedge     | "hedge"                | "hedge"
}

// Each list has one landmark for each direction, clockwise from north.
pub data Garden { lawn: [Landmark; 8], stalls: [Landmark; 8] }

// Everything on the lawn comes in pairs, so that one glimpse of it can't give a bearing. Each stall
// is the only one of its kind, and the hedge is the same all the way round.
pub fn Garden.laid_out(edit rng: random.Rng) -> Garden {
  claim every landmark in result.lawn { landmark.ring == :lawn }

  others = rng.sample(Landmark.all.filter(kind => kind.ring == :lawn and kind != :bucket), 3)
  kinds: [Landmark; 4] = [:bucket, others[0], others[1], others[2]]
  stalls = Landmark.all.filter(kind => kind.ring == :stalls)
  var garden = Garden { lawn: [:bucket; 8], stalls: [:marrow_table; 8] }
  for at in 0..8 {
    garden.lawn[at] = kinds[at / 2]
    garden.stalls[at] = stalls[at]
  }

  rng.shuffle(edit garden.lawn)
  rng.shuffle(edit garden.stalls)
  garden
}

pub fn Garden.landmark_at(self, spot: Spot) -> Landmark {
  match spot.ring {
    :lawn => @lawn[Int(spot.direction)]
    :stalls => @stalls[Int(spot.direction)]
    :hedge => :hedge
  }
}

// Names a spot so that it can't be taken for another, as in "the north bucket" or "the tombola".
pub fn Garden.place_name(self, spot: Spot) -> Text {
  title = @landmark_at(spot).title
  if spot.ring == :stalls { "the {title}" } else { "the {spot.direction.word} {title}" }
}

pub fn spots_in(ring: Ring) -> List<Spot> {
  Direction.all.map(direction => Spot { ring, direction })
}

test "lawn things come in pairs, stalls are single and every place has its own name" (seed: u32) {
  var rng = random.new(seed)
  garden = Garden.laid_out(edit rng)
  expect garden.lawn.has(:bucket) and garden.stalls.has(:marrow_table)
  for kind in garden.lawn { expect garden.lawn.count(other => other == kind) == 2 }
  for kind in garden.stalls { expect garden.stalls.count(other => other == kind) == 1 }

  spots = Ring.all.flat_map(ring => spots_in(ring))
  expect spots.all(spot => garden.landmark_at(spot).ring == spot.ring)
  expect Set.of(spots.map(spot => garden.place_name(spot))).size == 24
}
