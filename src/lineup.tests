// A player who has only the printed words keeps a lineup by hand, and the game has to agree with
// it. This shares no geometry or bookkeeping with the game.
import ./detective {
  Answer, Findings, Suspect, ask, between, bump_fits, investigate, on_one_line, points,
}
import ./inquiry { Inquiry }
import ./mystery { CaseNumber, Mystery, deal }
import ./story
import ./villagers { Villager }

type UpToFive = Int where 0 <= it < 5
type UpToSix = Int where 0 <= it < 6
type UpToEighteen = Int where 0 <= it < 18
type Point = Int where 0 <= it < 8

type Move =
  | hear(UpToEighteen)
  | hear_bump(UpToFive)
  | face(UpToSix, Point)
  | face_truly(UpToSix)
  | erase(UpToSix)
  | carry(UpToFive, is_backwards: Bool)  // over this bump
  | confront(UpToSix, UpToEighteen)
  | confront_everyone(UpToSix)  // with each rock of this spell
  | hint

type Moves = List<Move> where it.size <= 30

type Player {
  mystery: Mystery,
  inquiry: Inquiry,
  findings: Findings,
  answer: Answer,
  heard: Set<Int> = Set(),
  heard_bumps: Set<Int> = Set(),
  heads: [Int?; 6] = [none; 6],
  crossings: List<(Suspect, Int)> = [],
  hints: Int = 0,
}

fn Player.new(number: CaseNumber) -> Player {
  mystery = deal(number)
  var aside = Inquiry(mystery.evidence)
  findings = investigate(edit aside)
  Player { mystery, inquiry: Inquiry(mystery.evidence), findings, answer: findings.answer() }
}

fn villager_of(suspect: Suspect) -> Villager {
  Villager.from_name(suspect.surname.lower_ascii()) else panic("a suspect is a villager")
}

fn names_of(suspects: [Suspect], conjunction: Str) -> Text {
  names = suspects.map(suspect => villager_of(suspect).full_name()).join(", ")
  (others, some(last)) = names.cut_last(',') else return names
  "{others} {conjunction}{last}"
}

fn Player.rocks_against(self, suspect: Suspect) -> List<Int> {
  @crossings.filter(crossing => crossing.0 == suspect).map(crossing => crossing.1)
}

fn Player.confront(edit self, suspect: Suspect, rock: Int) {
  glimpse = @findings.glimpses[rock]
  name = names_of([suspect], "")
  reply = on_one_line(ask(edit @inquiry, "confront {suspect.surname} with rock {rock + 1}"))
  if not @heard.has(rock) {
    expect reply == "You haven't heard rock {rock + 1}."
  } else if @findings.landmarks.values().has(glimpse.word) {
    expect reply == "Rock {rock + 1} shows nobody."
  } else if @heads[glimpse.spell] is some(head) {
    residents = @findings.suspects.filter(
      other => other.place == glimpse.place(head) and other.packet.contains(glimpse.word)
    )
    if not residents.is_empty() {
      expect reply
        == "The constable shakes his head. \"{names_of(residents, "")}'s packet accounts for that.\""
    } else if suspect.packet.contains(glimpse.word) {
      expect reply == "{name} droops. \"{villager_of(suspect).alibi}\""
    } else {
      word = glimpse.word.lower_ascii()
      figure = ["in {word} boots", "of a {word} habit", word][glimpse.ring]
      expect reply == "\"Someone {figure}? Read my packet,\" says {name}, and is crossed off."
      @crossings.push((suspect, rock))
    }
  } else {
    expect reply == "Pencil in spell {glimpse.spell + 1} first."
  }
}

fn Player.pencil(edit self, spell: Int, head: Int?) {
  order = if head is some(point) { "face {spell + 1} {points[point]}" } else { "erase {spell + 1}" }
  @pencil_by(order, spell, head)
}

// Gives an order that should leave this bearing for the spell.
fn Player.pencil_by(edit self, order: Str, spell: Int, head: Int?) {
  crossed = @findings.suspects.filter(suspect => not @rocks_against(suspect).is_empty())
  if @heads[spell] != head {
    @crossings = @crossings.filter(crossing => @findings.glimpses[crossing.1].spell != spell)
  }

  @heads[spell] = head
  freed = crossed.filter(suspect => @rocks_against(suspect).is_empty())
  more = ask(edit @inquiry, order).split_text("\n\n").list()[2..].map(text => on_one_line(text))
  expect more.join("\n")
    == if freed.is_empty() { "" } else { "Back under suspicion: {names_of(freed, "and")}." }
}

// Tries every point against his words about the bump, and expects a carry if just one fits.
fn Player.carry(edit self, from: Int, to: Int) {
  order = "carry {from + 1} to {to + 1}"
  bump = min(from, to)
  if (from - to).abs() != 1 {
    expect ask(edit @inquiry, order) == "Give two neighbouring spells, as in: carry 1 to 2"
  } else if @heads[from] is some(head) {
    told = @findings.bumps[bump]
    fitting = List.filled_by(8, point => point).filter(point => if from < to {
      bump_fits(told, head, point)
    } else {
      bump_fits(told, point, head)
    })

    if not @heard_bumps.has(bump) {
      expect ask(edit @inquiry, order) == "You haven't heard bump {bump + 1}."
    } else if fitting is [point] {
      @pencil_by(order, to, point)
    } else {
      expect ask(edit @inquiry, order) == "Bump {bump + 1} doesn't settle it."
    }
  } else {
    expect ask(edit @inquiry, order) == "Pencil in spell {from + 1} first."
  }
}

fn Player.play(edit self, move: Move) {
  match move {
    :hear(rock) => {
      _ = ask(edit @inquiry, "rock {rock + 1}")
      @heard.add(rock)
    }
    :hear_bump(bump) => {
      _ = ask(edit @inquiry, "bump {bump + 1}")
      @heard_bumps.add(bump)
    }
    :face(spell, head) => @pencil(spell, head)
    :face_truly(spell) => @pencil(spell, @answer.heads[spell])
    :erase(spell) => @pencil(spell, none)
    :carry(bump, false) => @carry(bump, bump + 1)
    :carry(bump, true) => @carry(bump + 1, bump)
    :confront(guest, rock) => @confront(@findings.suspects[guest], rock)
    :confront_everyone(spell) => for rock in 0..18 {
      if @findings.glimpses[rock].spell != spell { continue }
      for guest in 0..6 { @play(:confront(guest, rock)) }
    }
    :hint => {
      _ = ask(edit @inquiry, "hint")
      @hints += 1
    }
  }
}

fn Player.check_bearings(edit self) {
  pages = ask(edit @inquiry, "notes").split_text("facing: ").list()[1..].map(page => copy page)
  expect pages.map(page => points.find(page.cut('\n').0)) == @heads.map(head => head)
}

fn Player.check_lineup(edit self) {
  lineup = ask(edit @inquiry, "lineup")
  expect lineup.lines().size == 6
  for at, line in lineup.lines() {
    suspect = @findings.suspects[at]
    expect line[..18].trim_end() == names_of([suspect], "")
    expect "height {line[18..25]} roots {line[25..39]} habit {line[39..49]}".words().list()
      == "height {suspect.packet.lower_ascii()}".words().list()

    lowest = @rocks_against(suspect).min()
    expect line[49..]
      == if lowest is some(rock) { "crossed off by rock {rock + 1}" } else { "suspect" }
  }

  expect ask(edit @inquiry, "notes").cut_text("\n\n").1
    == if @crossings.is_empty() { none } else { some(lineup[..]) }
}

// Returns the paragraph that would follow the verdict.
fn Player.reckoning(self, accused: Suspect) -> Text {
  var aside = copy @inquiry
  :accuse(guest) = aside.answer("accuse {accused.surname}") else panic("that's an accusation")
  ending = story.ending(@mystery, guest, aside.notebook, aside.hints_taken)
  on_one_line(between(between(ending, "\n\nYOU ARE", "\n\nTHE AFTERNOON") + "#", "\n\n", "#"))
}

fn Player.check_endings(self) {
  thief = @answer.thief
  left = @findings.suspects.filter(
    suspect => suspect != thief and @rocks_against(suspect).all(rock => {
      spell = @findings.glimpses[rock].spell
      @heads[spell] != @answer.heads[spell]
    })
  )
  hints = "Hints taken: {@hints}."
  expect @reckoning(thief)
    == if left.is_empty() {
      "PROVED. You ruled out everyone else. {hints}"
    } else {
      "NOT PROVED. You never ruled out {names_of(left, "or")}. {hints}"
    }

  blunder = if @rocks_against(thief).min() is some(rock) {
    "You crossed off {names_of([thief], "")} by rock {rock + 1}, but had spell "
      + "{@findings.glimpses[rock].spell + 1} wrong. "
  } else {
    ""
  }

  for innocent in @findings.suspects.filter(suspect => suspect != thief) {
    expect @reckoning(innocent) == blunder + hints
  }
}

// Hears every rock, and tries each on every guest, with these bearings.
fn Player.try_everything(edit self, heads: [Int]) {
  for rock in 0..18 { @play(:hear(rock)) }
  for spell in 0..6 {
    @pencil(spell, heads[spell])
    @play(:confront_everyone(spell))
  }
}

test "with true bearings, just the innocent are crossed off, and that proves the case" {
  var player = Player(each(1..=100))
  player.try_everything(player.answer.heads)
  player.check_lineup()
  thief = player.answer.thief
  for suspect in player.findings.suspects {
    expect player.rocks_against(suspect).is_empty() == (suspect == thief)
  }

  expect player.reckoning(thief) == "PROVED. You ruled out everyone else. Hints taken: 0."
}

test "with every bearing wrong, nobody is ruled out" {
  var player = Player(each(1..=10))
  turn = each(1..8)
  player.try_everything(player.answer.heads.map(head => (head + turn) % 8))
  player.check_lineup()
  player.check_endings()
  expect player.reckoning(player.answer.thief).starts_with("NOT PROVED")
}

test "each bearing is carried between any two spells as the player works it out" {
  var player = Player(each(1..=50))
  for bump in 0..5 { player.play(:hear_bump(bump)) }
  for from in 0..6 {
    for head in 0..8 {
      player.pencil(from, head)
      for to in 0..6 { player.carry(from, to) }
      player.check_bearings()
    }
  }
}

test "after any moves, the answers, the lineup and the endings are as the player works them out" (
  number: CaseNumber,
  starts_solved: Bool,
  knows_bumps: Bool,
  moves: Moves,
) {
  var player = Player(number)
  if starts_solved { player.try_everything(player.answer.heads) }
  if knows_bumps {
    for bump in 0..5 { player.play(:hear_bump(bump)) }
  }

  for move in moves {
    player.play(move)
    player.check_bearings()
    player.check_lineup()
  }

  player.check_endings()
}
