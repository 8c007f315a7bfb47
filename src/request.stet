// Works out what a line of input asks for.
import ./accusation { accused_in, accuses }
import ./compass { Direction }
import ./evidence { Bump, Spell, bump_count, spell_count }
import ./guests { Guest, GuestIndex, guest_count }
import ./orders { order_in }
import ./rocking { Rock, rock_at, rock_count }
import ./topics { Remark, Topic, remark_on, topics_in }
import ./wording { Wording, is_among }

pub type Request =
  | nothing
  | unclear
  | quit
  | accuse(GuestIndex)
  | accuse_whom
  | help
  | rules
  | hint
  | packets
  | packet(GuestIndex)
  | next
  | everything
  | rocks(List<Rock>)
  | spells(List<Spell>)
  | bumps(List<Bump>)
  | explain(List<Rock>)  // or the latest glimpses, if the list is empty
  | about(List<Topic>)
  | remark(Remark)
  | scuffs(List<Spell>)
  | map
  | notes
  | pencil(Spell, Direction?)  // none rubs the bearing out
  | pencil_what
  | no_such(Counted)
  | no_such_time

pub table Counted | count: Int {
  rock            | rock_count
  spell           | spell_count
  bump            | bump_count
}

// Returns the items that the line gives numbers for, counted from 0. Fails if there's no such item.
fn picked(wording: Wording, kind: Counted) -> List<Int> {
  var numbers = wording.numbers()
  if wording.mentions("last final") { numbers.push(kind.count) }
  if not numbers.all(number => 1 <= number <= kind.count) { fail kind }
  numbers.map(number => number - 1)
}

fn picked_or_all(wording: Wording, kind: Counted) -> List<Int> {
  items = picked(wording, kind)
  if items.is_empty() { List.filled_by(kind.count, at => at) } else { items }
}

type NoSuchTime {}

// A rock can be given by its number or by its time.
fn picked_rocks(wording: Wording) -> List<Rock> {
  (hour, minute) = wording.time() else return picked(wording, :rock).map(item => Rock(item))
  rock = rock_at(hour, minute) else fail NoSuchTime {}
  [rock]
}

// Whether the line starts out as an order to write in the notebook.
fn is_meant_for_pencil(wording: Wording) -> Bool {
  not wording.has_question_mark
    and wording.words.first() is some(opening)
    and is_among(opening, "face facing faced erase rub unface clear")
}

// Reads a question about a numbered part of the afternoon.
fn numbered_question(wording: Wording) -> Request? {
  if wording.mentions("explain mean meant translate") { return :explain(picked_rocks(wording)) }
  if wording.mentions("scuff groove furrow graze mark inspect") {
    return :scuffs(picked_or_all(wording, :spell).map(item => Spell(item)))
  }

  if wording.mentions("bump bumped spin spun struck passer") {
    bumps = picked_or_all(wording, :bump)
    if bumps is [bump] and wording.mentions("before") { return :spells([bump]) }
    if bumps is [bump] and wording.mentions("after") { return :spells([bump + 1]) }
    return :bumps(bumps.map(item => Bump(item)))
  }

  if wording.mentions("facing face faced") { return :remark(:bearing) }

  if wording.mentions("spell") and picked(wording, :spell) is [_, ..] {
    return :spells(picked(wording, :spell).map(item => Spell(item)))
  }

  is_about_rocks = wording.mentions("rock glimpse") or wording.time() is not none
  if is_about_rocks and picked_rocks(wording) is [_, ..] { return :rocks(picked_rocks(wording)) }
  none
}

// Reads a question that only asks him to get on with it.
fn open_question(wording: Wording) -> Request? {
  if wording.mentions("happened") and wording.mentions("first") { return :spells([0]) }
  if picked_rocks(wording) is [_, ..] { return :rocks(picked_rocks(wording)) }
  if wording.mentions("everything all whole") { return :everything }
  if wording.mentions("next then more continue happened see saw rock glimpse spell")
      or wording.words == ["go", "on"] {
    return :next
  }

  none
}

// The first reading that fits is taken, so the more exact ones come first.
pub fn Request.of(line: Str, guests: [Guest; guest_count]) -> Request {
  claim if result is :accuse(guest) { accuses(line, guests[guest].villager) }
  claim every guest in guests {
    if accuses(line, guest.villager) { result is :accuse(_) }
  }

  if accused_in(line) is some(villager)
      and guests.find_where(guest => guest.villager == villager) is some(guest) {
    return :accuse(guest)
  }

  if order_in(line) is some(order) {
    :pencil(number, facing) = order else return :quit
    return if 1 <= number <= spell_count { :pencil(number - 1, facing) } else { :no_such(:spell) }
  }

  wording = Wording.of(line)
  if line.is_blank() { return :nothing }
  if wording.mentions("accuse arrest") { return :accuse_whom }
  if wording.mentions("help command") or line.trim() == "?" { return :help }
  question(wording, guests) catch e {
    match e {
      Counted(kind) => :no_such(kind)
      NoSuchTime(_) => :no_such_time
    }
  }
}

fn question(wording: Wording, guests: [Guest; guest_count]) -> Request {
  if wording.mentions("hint stuck clue") { return :hint }
  if wording.mentions("rule instruction") { return :rules }
  if wording.mentions("map plan garden compass") or wording.is_only("look") { return :map }
  if wording.mentions("note notebook") { return :notes }
  if is_meant_for_pencil(wording) { return :pencil_what }
  if numbered_question(wording) is some(request) { return request }
  if guests.find_where(guest => wording.names(guest.villager)) is some(guest) {
    return :packet(guest)
  }

  if wording.mentions("packet alibi guest suspect villager") { return :packets }
  remark = remark_on(wording)
  if remark == :culprit { return :remark(:culprit) }  // even though it mentions the marrow
  if topics_in(wording) is [_, ..] { return :about(topics_in(wording)) }
  if remark is some(found) { return :remark(found) }
  open_question(wording) else :unclear
}
