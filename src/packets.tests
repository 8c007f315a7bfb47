import ./sample
import ./villagers { Villager }

test "a packet gives height, habit and preferred position" {
  fete = sample.afternoon().fete
  expect show(fete.garden, fete.guests[2..3]).lines() == [
    `.-----------------------.`,
    `|     MAJOR BURDOCK     |`,
    `|   Bombasticus major   |`,
    `|                       |`,
    `|        '(;_;)'        |`,
    `|        __\|/__        |`,
    `| HEIGHT   Short        |`,
    `| ROOTS    Green boots  |`,
    `| HABIT    Weeping:     |`,
    `| a martyr to hay fever |`,
    `| POSITION Part shade,  |`,
    `| by the tea urn        |`,
    `|                       |`,
    `| "Held my position, as |`,
    `| at all times."        |`,
    `|                       |`,
    `'-----------------------'`,
  ]
}

test "every packet is the same size" (garden: Garden, guest: Guest) {
  rows = packet(garden, Guest { ..guest, villager: each(Villager.all) })
  expect rows.size == 17 and rows.all(row => row.char_count() == 25)
}
