// One afternoon, written out by hand, for other tests to share.
import ./afternoon { Afternoon, Haze, Trip }
import ./compass { Direction }
import ./evidence { Evidence, Fete }
import ./garden { Garden }
import ./guests { Boots, Guest, Habit, Height }
import ./rocking { Ring, Spot }
import ./villagers { Villager }

pub fn spot(ring: Ring, direction: Direction) -> Spot { Spot { ring, direction } }

fn guest(villager: Villager, boots: Boots, habit: Habit, height: Height, position: Spot) -> Guest {
  Guest { villager, boots, habit, height, position }
}

// The thief is Major Burdock, who is short and weeping, and wears green boots.
pub fn afternoon() -> Afternoon {
  garden = Garden {
    lawn: [:gnome, :hoop, :bucket, :deckchair, :bucket, :gnome, :hoop, :deckchair],
    stalls: [
      :tea_urn,
      :tombola,
      :maypole,
      :marrow_table,
      :bandstand,
      :puppets,
      :cake_stall,
      :coconut_shy,
    ],
  }

  guests = [
    guest(:plumb, :green, :nodding, :tall, spot(:lawn, :north)),
    guest(:thrift, :red, :nodding, :tall, spot(:lawn, :west)),
    guest(:burdock, :green, :weeping, :short, spot(:stalls, :north)),
    guest(:comfrey, :green, :nodding, :short, spot(:stalls, :north_west)),
    guest(:tansy, :red, :weeping, :tall, spot(:hedge, :east)),
    guest(:sorrel, :red, :weeping, :short, spot(:hedge, :north_east)),
  ]
  Afternoon {
    fete: Fete { garden, guests, spell_of: [0, 0, 0, 1, 1, 1, 2, 2, 2, 3, 3, 3, 4, 4, 4, 5, 5, 5] },
    facings: [:north, :east, :north_east, :west, :south_east, :north],
    thief: 2,
    prowl: Trip { rock: 4, spot: spot(:lawn, :south) },
    theft: Trip { rock: 8, spot: spot(:stalls, :south_east) },
    getaway: Trip { rock: 15, spot: spot(:hedge, :west) },
  }
}

pub const haze = Haze {
  is_trampled: [false, true, false, false, false, false],
  recalls: [:everything, :nothing, :nothing, :side_only, :size_only],
}

pub fn clues() -> Evidence { afternoon().evidence(haze) }
