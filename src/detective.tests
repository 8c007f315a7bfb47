// A player who has only the printed words and the printed rules. It shares no geometry, vocabulary
// or solver with the game, and finds every story that fits by trying them all.
import ./inquiry { Inquiry }
import ./mystery { CaseNumber, deal }
import ./story

pub const points: List<Text> = [
  "north", "north-east", "east", "south-east", "south", "south-west", "west", "north-west",
]

// A telltale phrase of his, and the word that the map or a packet has for it.
const phrasebook: List<(Text, Text)> = [
  ("water fall", "BUCKET"),
  ("water fell", "BUCKET"),
  ("hammock", "CHAIR"),
  ("trapeze", "HOOP"),
  ("stiff man", "GNOME"),
  ("iron roof", "BARROW"),
  ("stalactite", "MOLE"),
  ("airship", "MARROW"),
  ("EZIRP", "MARROW"),
  ("fountain", "URN"),
  ("hairy heads", "COCONUTS"),
  ("barrel", "TOMBOLA"),
  ("sponge", "CAKES"),
  ("boat", "BAND"),
  ("jellyfish", "MAYPOLE"),
  ("hook-nosed", "PUNCH"),
  ("curtain", "HEDGE"),
  ("green boots", "Green"),
  ("red boots", "Red"),
  ("yellow boots", "Yellow"),
  ("blue boots", "Blue"),
  ("white boots", "White"),
  ("snore", "Nodding"),
  ("tears", "Weeping"),
  ("woolly rope", "Trailing"),
  ("sock", "Twining"),
  ("crumbs", "Seeding"),
  ("feathers", "Bushy"),
  ("so long", "Tall"),
  ("halfway", "Short"),
]

pub fn word_for(phrase: Str) -> Text? {
  copy (try phrasebook.first_where(((telltale, _)) => phrase.contains(telltale))).1
}

// A place is a ring, from 0 for the lawn, and a compass point, clockwise from 0 for north.
pub type Place = (Int, Int)
pub data Suspect { surname: Text, packet: Text, place: Place }
pub data Glimpse { spell: Int, ring: Int, is_left: Bool, word: Text, time: Text }

pub data Findings {
  landmarks: Map<Place, Text>,
  suspects: List<Suspect>,
  glimpses: List<Glimpse>,
  scuffs: List<Text>,
  bumps: List<Text>,
}

pub fn ask(edit inquiry: Inquiry, line: Str) -> Text {
  :say(text) = inquiry.answer(line) else panic("the line should have had an answer")
  text
}

pub fn on_one_line(text: Str) -> Text { text.words().list().join(" ") }

pub fn between(text: Str, before: Str, after: Str) -> Text {
  (_, some(rest)) = text.cut_text(before) else panic("{before} should be in {text}")
  rest.cut_text(after).0
}

// The map has seven rows of landmarks, in capitals, with the tortoise in the middle of the fourth.
fn read_map(map: Str) -> Map<Place, Text> {
  names = phrasebook.map(((_, word)) => copy word)
  rows = map.lines()
    .map(line => line.words().filter(word => names.has(word)))
    .filter(row => not row.is_empty())
  var landmarks = Map<Place, Text>()
  for ring in 0..3 {
    (above, level, below) = (rows[2 - ring], rows[3], rows[4 + ring])
    around = [
      above[1],
      above[2],
      level[3 + ring],
      below[2],
      below[1],
      below[0],
      level[2 - ring],
      above[0],
    ]
    for point, name in around { landmarks[(ring, point)] = name }
  }

  landmarks
}

fn read_packet(surname: Str, printed: Str, landmarks: Map<Place, Text>) -> Suspect {
  packet = on_one_line(printed.replace(" |\n|", ""))
  ring = ["Full sun", "Part shade", "Deep shade"].find_where(light => packet.contains(light))
    else panic("a packet has a position")
  spot = between(packet, ", by the ", " \"").upper_ascii()
  point = if ring == 1 {
    List.filled_by(8, at => at).find_where(at => spot.contains(landmarks[(1, at)].trim_suffix("S")))
  } else {
    points.find_where(word => spot.starts_with("{word.upper_ascii()} "))
  }

  traits = between(packet, "HEIGHT", ":")
  Suspect { surname, packet: traits, place: (ring, point else panic("{spot} is on the map")) }
}

fn read_glimpse(text: Str, earlier: [Glimpse]) -> Glimpse {
  word = if text.contains("the same as at") {
    copy earlier[earlier.size - 2].word
  } else {
    word_for(text) else panic("{text}")
  }

  Glimpse {
    spell: (between(text, "in spell ", " ").to_int() else panic("{text}")) - 1,
    ring: ["I tipped", "I swung", "I lurched"].find_where(how => text.contains(how))
      else panic("{text}"),
    is_left: text.contains("to my left"),
    word,
    time: between(text, " at ", ","),
  }
}

// "With his head to the north, his left was EAST."
pub fn Glimpse.place(self, head: Int) -> Place {
  (@ring, (head + if @is_left { 2 } else { 6 }) % 8)
}

pub fn investigate(edit inquiry: Inquiry) -> Findings {
  landmarks = read_map(ask(edit inquiry, "map"))
  names = between(on_one_line(ask(edit inquiry, "accuse")), "one name: ", ".")
  var suspects = List<Suspect>(), glimpses = List<Glimpse>(), bumps = List<Text>()
  for name in names.replace(",", "").replace(" or ", " ").words() {
    suspects.push(read_packet(name, ask(edit inquiry, name), landmarks))
  }

  for rock in 1..=18 {
    glimpse = read_glimpse(on_one_line(ask(edit inquiry, "rock {rock}")), glimpses)
    glimpses.push(glimpse)
  }

  for bump in 1..=5 { bumps.push(on_one_line(ask(edit inquiry, "bump {bump}"))) }
  scuffs = ask(edit inquiry, "scuffs").lines().last_items(6).map(line => "{line} ")
  Findings { landmarks, suspects, glimpses, scuffs, bumps }
}

// Returns the places that these words name. Only a stall's name will do without a compass point.
pub fn Findings.places_in(self, text: Str) -> List<Place> {
  capitals = text.upper_ascii()
  @landmarks.keys().filter(place => {
    capitals.contains(@landmarks[place].trim_suffix("S"))
      and (place.0 == 1 or text.contains("the {points[place.1]} "))
  })
}

fn Findings.spell_fits(self, thief: Suspect, spell: Int, head: Int) -> Bool {
  left = (head + 2) % 8
  scuff = @scuffs[spell]
  if not (scuff.contains("trampled") or scuff.contains(" {points[left]} ")) { return false }

  @glimpses.filter(glimpse => glimpse.spell == spell).all(glimpse => {
    place = glimpse.place(head)
    resident = @suspects.first_where(suspect => suspect.place == place and suspect != thief)
    thief.packet.contains(glimpse.word)
      or if resident is some(guest) {
        guest.packet.contains(glimpse.word)
      } else {
        @landmarks[place] == glimpse.word
      }
  })
}

// "A swing of his head to the left is clockwise on the map, and each eighth of a turn is one
// point."
pub fn bump_fits(text: Str, from: Int, to: Int) -> Bool {
  if text.contains("indoors") { return true }
  sizes = if text.contains("less than half") {
    copy [1, 2, 3][..]
  } else {
    at = ["an eighth", "a quarter", "three eighths", "half a"].find_where(
      size => text.contains(size)
    )
    copy [(at else panic("{text}")) + 1][..]
  }

  sizes.any(
    size => (to == (from + size) % 8 and not text.contains("to the right"))
      or (from == (to + size) % 8 and not text.contains("to the left"))
  )
}

// Returns every list of six facings that fits, if this suspect is the thief.
fn Findings.stories(self, thief: Suspect) -> List<List<Int>> {
  var stories: List<List<Int>> = [[]]
  for spell in 0..6 {
    var longer = List<List<Int>>()
    for head in 0..8 {
      if not @spell_fits(thief, spell, head) { continue }
      for story in stories {
        if spell == 0 or bump_fits(@bumps[spell - 1], story[spell - 1], head) {
          longer.push(story + [head])
        }
      }
    }

    stories = longer
  }

  stories
}

pub data Answer { thief: Suspect, heads: List<Int> }

// Returns the one story that fits.
pub fn Findings.answer(self) -> Answer {
  fitting = @suspects.filter(suspect => not @stories(suspect).is_empty())
  expect fitting.size == 1

  stories = @stories(fitting[0])
  expect stories.size == 1

  Answer { thief: fitting[0], heads: stories[0] }
}

fn solves_from_the_page(number: CaseNumber) {
  mystery = deal(number)
  var inquiry = Inquiry(mystery.evidence)
  answer = investigate(edit inquiry).answer()
  :accuse(guest) =
    inquiry.answer("accuse {answer.thief.surname}") else panic("that's an accusation")
  ending = on_one_line(story.ending(mystery, guest, inquiry.notebook, inquiry.hints_taken))
  expect ending.contains("YOU ARE RIGHT")

  retold = ending.replace("his head to the ", "to face ").split_text("to face ").list()[1..]
  expect retold.map(rest => copy rest.cut('.').0) == answer.heads.map(head => copy points[head])
}

test "the printed words fit just one guest, who is the thief" {
  solves_from_the_page(each(1..=200))
}

test "for any case number, the printed words fit just the thief" (number: CaseNumber) {
  solves_from_the_page(number)
}
