// The six suspects, and what can be seen of them from the grass.
import random
import ./rocking { Ring, Spot }
import ./villagers { Villager }

pub const guest_count = 6

pub type GuestIndex = Int where 0 <= it < guest_count

pub type Boots = green | red | yellow | blue | white
pub type Habit = nodding | weeping | trailing | twining | seeding | bushy
pub type Height = tall | short

// The one thing about a person that a glimpse shows.
pub type Mark = boots(Boots) | habit(Habit) | height(Height)

pub data Guest { villager: Villager, boots: Boots, habit: Habit, height: Height, position: Spot }

// Close by he sees only boots, at the stalls a habit, and against the hedge a height.
pub fn Guest.mark_in(self, ring: Ring) -> Mark {
  match ring {
    :lawn => :boots(@boots)
    :stalls => :habit(@habit)
    :hedge => :height(@height)
  }
}

pub fn Mark.word(self) -> Str {
  match self {
    :boots(color) => color.name
    :habit(habit) => habit.name
    :height(height) => height.name
  }
}

// Which of a case's two boot colors, habits and heights each guest has. Everyone has two near
// doubles, so the packets alone favor nobody and no single mark settles the case. The two guests in
// a ring differ in the mark that shows there, so any figure could be one of them until it's placed.
const looks = [(0, 0, 0), (1, 0, 0), (0, 1, 1), (0, 0, 1), (1, 1, 0), (1, 1, 1)]

// No two guests share a name or a position.
pub spec fn are_distinct(guests: [Guest]) -> Bool {
  guests.all_distinct(guest => guest.villager) and guests.all_distinct(guest => guest.position)
}

// `positions` has two spots in each ring, nearest first. The guests are returned in no order.
pub fn invite(edit rng: random.Rng, positions: [Spot]) -> [Guest; guest_count] {
  require positions.size == guest_count
  proved require every i in 0..guest_count, j in 0..i { positions[i] != positions[j] }
  claim are_distinct(result)
  claim every guest in result { positions.has(guest.position) }

  villagers = rng.sample(Villager.all, guest_count)
  var boots: [Boots; 2] = [:green, Boots.all[rng.between(1, Boots.all.size - 1)]]
  rng.shuffle(edit boots)
  habits = rng.sample(Habit.all, 2)
  heights = rng.sample(Height.all, 2)
  invited = List.filled_by(guest_count, at => Guest {
    villager: villagers[at],
    boots: boots[looks[at].0],
    habit: habits[looks[at].1],
    height: heights[looks[at].2],
    position: positions[at],
  })

  var guests = [invited[0], invited[1], invited[2], invited[3], invited[4], invited[5]]
  spec unshuffled = guests
  prove every i in 0..guest_count, j in 0..i { villagers[i] != villagers[j] }

  // The guests are distinct before they're shuffled.
  prove are_distinct(unshuffled)
  rng.shuffle(edit guests)

  // A shuffle keeps the names distinct,
  proof permutation_distinct(guests, unshuffled, guest => guest.villager)

  // and the positions too.
  proof permutation_distinct(guests, unshuffled, guest => guest.position)
  guests
}

test "each guest has two near doubles, and differs from the neighbor in the ring" (seed: u32) {
  var rng = random.new(seed)
  positions =
    Ring.all.flat_map(ring => [Spot { ring, direction: :north }, Spot { ring, direction: :east }])
  guests = invite(edit rng, positions)
  expect Set.of(guests.map(guest => guest.villager)).size == guest_count
  for guest in guests {
    shared = guests.map(other => Ring.all.count(ring => other.mark_in(ring) == guest.mark_in(ring)))
    expect shared.sorted() == [0, 1, 1, 2, 2, 3]

    ring = guest.position.ring
    neighbors = guests.filter(other => other.position.ring == ring and other != guest)
    expect neighbors.size == 1 and neighbors[0].mark_in(ring) != guest.mark_in(ring)
  }
}
