// Prints each guest's alibi as a seed packet.
import unicode
import ./garden { Garden }
import ./guests { Guest, Habit }
import ./page
import ./rocking { Ring }

const inner_width = 21
const packets_per_shelf = 3

table growth(habit: Habit) -> Str {
  :nodding  => "dozes on the stem"
  :weeping  => "a martyr to hay fever"
  :trailing => "wears a long scarf"
  :twining  => "is forever knitting"
  :seeding  => "sheds cake crumbs"
  :bushy    => "in a huge feather boa"
}

table bloom(habit: Habit) -> Str {
  :nodding  => "  (-.-)zZ"
  :weeping  => "'(;_;)'"
  :trailing => "   (o.o)~~~"
  :twining  => "&(o.o)&"
  :seeding  => ".:(o.o):."
  :bushy    => "**(o.o)**"
}

table light(ring: Ring) -> Str {
  :lawn   => "Full sun"
  :stalls => "Part shade"
  :hedge  => "Deep shade"
}

// Every packet has the same number of rows, so that they line up side by side.
fn padded(text: Str, row_count: Size) -> List<Text> {
  var rows = page.rows(text, inner_width)
  rows.grow_to(row_count, "")
  rows
}

fn packet(garden: Garden, guest: Guest) -> List<Text> {
  head = bloom(guest.habit)
  plant = match guest.height {
    :tall => [head, `\|/`, `__\|/__`]
    :short => ["", head, `__\|/__`]
  }

  name = guest.villager.full_name().upper_ascii()
  var rows = [name[..], guest.villager.latin, plant[0], plant[1], plant[2]].map(
    row => unicode.center(row, inner_width)
  )
  rows.push("HEIGHT   {page.capitalized(guest.height.name)}")
  rows.push("ROOTS    {page.capitalized(guest.boots.name)} boots")
  rows.push("HABIT    {page.capitalized(guest.habit.name)}:")
  rows.push(growth(guest.habit))
  rows.push("POSITION {light(guest.position.ring)},")
  rows.append(padded("by {garden.place_name(guest.position)}", 2))
  rows.append(padded("\"{guest.villager.alibi}\"", 3))

  edge = "-".repeat(inner_width + 2)
  var framed = rows.map(row => "| {unicode.pad_end(row, inner_width)} |")
  framed.insert(0, ".{edge}.")
  framed.push("'{edge}'")
  framed
}

pub fn show(garden: Garden, guests: [Guest]) -> Text {
  var lines = List<Text>()
  for shelf in guests.chunks(packets_per_shelf) {
    packets = shelf.map(guest => packet(garden, guest))
    for row in 0..packets[0].size { lines.push(packets.map(rows => copy rows[row]).join(" ")) }
  }

  lines.join("\n")
}
