// Works out what a line of input asks for.
import ./accusation { accused_in, accuses }
import ./compass { Direction }
import ./evidence { Bump, Fete, Spell, bump_count, spell_count }
import ./guests { GuestIndex, guest_count }
import ./orders { Order, order_in }
import ./parts { Counted, Part }
import ./phrases { has_number_after_at, names_a_stretch, phrases_in }
import ./rocking { Rock, reach_of, rock_count }
import ./stretches {
  NoSuchTime, Relation, Stretch, bumps_of, parts_of, relation_of, rocks_during, stretches_in,
  stretches_of,
}
import ./topics { Remark, Topic, remark_on, topics_in }
import ./wording { Wording, is_among }

type SomeRocks = List<Rock> where not it.is_empty()

pub type Request =
  | nothing
  | unclear
  | quit
  | accuse(GuestIndex)
  | accuse_whom
  | help
  | rules
  | hint
  | packets
  | packets_of(List<GuestIndex>)
  | next
  | everything
  | rocks(List<Rock>)
  | spells(List<Spell>)
  | bumps(List<Bump>)
  | explain(List<Rock>)  // or the latest glimpses, if the list is empty
  | about(List<Topic>)
  | about_then(List<Topic>, SomeRocks)  // looking only in these rocks
  | none_then(Relation)
  | remark(Remark)
  | scuffs(List<Spell>)
  | map
  | notes
  | lineup
  | pencil(Spell, Direction?)  // none rubs the bearing out
  | pencil_what
  | carry(Spell, Spell)  // from the first to the second
  | carry_what
  | confront(GuestIndex, Rock)
  | confront_whom
  | no_such(Counted)
  | no_such_time

// Whether the line starts out as an order to write in the notebook.
fn is_meant_for_pencil(wording: Wording) -> Bool {
  not wording.has_question_mark
    and wording.words.first() is some(opening)
    and is_among(opening, "face facing faced erase rub unface clear")
}

fn parts_in(wording: Wording, usual: Counted, fete: Fete) -> List<Part> {
  parts_of(stretches_in(wording, usual, fete), fete)
}

fn rocks_of(named: [Part], fete: Fete) -> List<Rock> {
  Set.of(named.flat_map(part => part.rocks(fete))).keys()
}

fn glimpses_of(named: [Part], fete: Fete) -> Request {
  if named.all(part => part is :spell(_)) {
    return :spells(named.flat_map(part => part.spells(fete)))
  }

  :rocks(rocks_of(named, fete))
}

// Reads a question about what he saw in the rocks or spells that it names.
fn glimpse_question(wording: Wording, fete: Fete) -> Request? {
  named = parts_in(wording, :rock, fete)
  if named.is_empty() { none } else { glimpses_of(named, fete) }
}

const packet_words = "packet alibi guest suspect villager"

// Returns them in the order of the packets.
fn guests_named(wording: Wording, fete: Fete) -> List<GuestIndex> {
  var named = List<GuestIndex>()
  for guest in 0..guest_count {
    if wording.names(fete.guests[guest].villager) { named.push(guest) }
  }

  named
}

// "Inspect" means the scuffs, unless the line has something else that can be examined.
fn asks_for_scuffs(wording: Wording, fete: Fete) -> Bool {
  if wording.mentions("scuff groove furrow graze mark") { return true }
  wording.mentions("inspect")
    and not wording.mentions(packet_words)
    and guests_named(wording, fete).is_empty()
    and not topics_in(wording).any(topic => topic is :landmark(_))
}

fn scuff_question(wording: Wording, fete: Fete) -> Request {
  named = parts_in(wording, :spell, fete)
  if named.is_empty() { return :scuffs(List.filled_by(spell_count, spell => spell)) }
  :scuffs(Set.of(named.flat_map(part => part.spells(fete))).keys())
}

// Whether the line asks what he saw or what happened between bumps, and not about the bumps.
fn asks_for_sights_between_bumps(wording: Wording) -> Bool {
  if not (wording.mentions("between") and wording.mentions("bump")) { return false }
  if wording.mentions(bump_verbs)
      or ["bump you", "bump between", "bumps between"].any(phrase => wording.has_phrase(phrase)) {
    return false
  }

  // "Was anyone there?" asks whom he saw, and "who hit you?" doesn't.
  wording.mentions("see saw seen glimpse notice spot happen happened")
    or topics_in(wording).any(topic => topic != :people or not wording.mentions("you"))
}

// "Between bumps 1 and 2" is the time inside them if he's asked what he saw, and otherwise it lists
// the bumps.
fn stretches_asked(wording: Wording, fete: Fete) -> List<Stretch> {
  if not mentions_a_bump(wording) { return stretches_in(wording, :rock, fete) }
  var phrases = phrases_in(wording, :bump)
  if asks_for_sights_between_bumps(wording) {
    phrases = phrases.flat_map(phrase => phrase.inside_bumps() else [phrase])
  }

  stretches_of(phrases, fete)
}

// In "after bump 2" or "between bump 1 and 3:10", the bump only says when, and he tells what he saw
// unless he's asked who bumped him in that range.
fn bumps_only_say_when(wording: Wording, stretches: [Stretch]) -> Bool {
  stretches.all(stretch => stretch.has_bump_end and stretch.unit != :bump)
    and not (wording.has_phrase("who bumped") and stretches.any(stretch => stretch.is_range))
}

fn bump_question(wording: Wording, fete: Fete) -> Request {
  stretches = stretches_asked(wording, fete)
  if stretches.is_empty() { return :bumps(List.filled_by(bump_count, bump => bump)) }
  if bumps_only_say_when(wording, stretches) { return glimpses_of(parts_of(stretches, fete), fete) }

  bumps = bumps_of(stretches, fete)
  if bumps.is_empty() { :none_then(relation_of(stretches)) } else { :bumps(bumps) }
}

const bump_verbs = "bumped spin spun struck passer"

fn mentions_a_bump(wording: Wording) -> Bool {
  wording.mentions("bump") or wording.mentions(bump_verbs)
}

// Reads a question about something that he saw before or after some moment, or between two bumps.
fn sighting_question(wording: Wording, fete: Fete) -> Request? {
  if not (wording.mentions("before after") or asks_for_sights_between_bumps(wording)) {
    return none
  }

  topics = topics_in(wording)
  if topics.is_empty() { return none }
  has_bump = mentions_a_bump(wording)
  if not (has_bump or wording.mentions("spell rock glimpse") or names_a_stretch(wording)) {
    return none
  }

  stretches = stretches_asked(wording, fete)
  if not stretches.any(stretch => stretch.is_relative()) { return none }

  // "Who bumped you after 3?" isn't about the people that he saw.
  asks_who_bumped = wording.mentions(bump_verbs)
    or (has_bump and not stretches.any(stretch => stretch.has_bump_end))
  if topics == [:people] and asks_who_bumped and not wording.mentions("see saw seen") {
    return none
  }

  rocks = rocks_during(stretches)
  if rocks.is_empty() { :no_such_time } else { :about_then(topics, rocks) }
}

const explain_words = "explain mean meant translate"

// A face that tears run up isn't a bearing.
fn asks_for_bearing(wording: Wording) -> Bool {
  wording.mentions("facing face faced") and topics_in(wording).is_empty()
}

// Drops "before the bump" or "after the bump" from the end of a question about what he saw, if the
// rest of it says when.
fn without_closing_bump(take wording: Wording, fete: Fete) -> Wording {
  if wording.words is not [.., "before" | "after", "the", "bump"] { return wording }
  rest = wording.without_last(3)
  if asks_for_scuffs(rest, fete) or rest.mentions(explain_words) or asks_for_bearing(rest) {
    return wording
  }

  stretches = stretches_asked(rest, fete)
  says_when = if mentions_a_bump(rest) {
    bumps_only_say_when(rest, stretches)
  } else {
    rest.mentions("spell rock glimpse") or names_a_stretch(rest) or has_number_after_at(rest)
  }

  if says_when and not stretches.is_empty() { rest } else { wording }
}

// Reads a question about a numbered part of the afternoon.
fn numbered_question(wording: Wording, fete: Fete) -> Request? {
  if asks_for_scuffs(wording, fete) { return scuff_question(wording, fete) }

  if sighting_question(wording, fete) is some(request) { return request }
  if mentions_a_bump(wording) { return bump_question(wording, fete) }
  if wording.mentions(explain_words) {
    return :explain(rocks_of(parts_in(wording, :rock, fete), fete))
  }

  if asks_for_bearing(wording) { return :remark(:bearing) }
  if wording.mentions("spell rock glimpse") or names_a_stretch(wording) {
    return glimpse_question(wording, fete)
  }

  none
}

// Reads a question about all that he saw on the lawn or at the stalls.
fn ring_question(wording: Wording) -> Request? {
  if not wording.mentions("what happened see saw seen rock glimpse everything all more next") {
    return none
  }

  var rocks = List<Rock>()
  for rock in 0..rock_count {
    is_named = match reach_of(rock) {
      :lawn => wording.mentions("lawn")
      :stalls => wording.mentions("stall")
      :hedge => false  // It's a landmark, and so a topic.
    }

    if is_named { rocks.push(rock) }
  }

  if rocks.is_empty() { none } else { :rocks(rocks) }
}

fn asks_if_he_saw(wording: Wording) -> Bool {
  (wording.has_phrase("did you see a") or wording.has_phrase("did you see an"))
    and not wording.has_phrase("what did you see")
}

// Reads a question that only asks him to get on with it.
fn open_question(wording: Wording, fete: Fete) -> Request? {
  if wording.mentions("happened") and wording.mentions("first") { return :spells([0]) }
  if glimpse_question(wording, fete) is some(request) { return request }
  if ring_question(wording) is some(request) { return request }
  if asks_if_he_saw(wording) { return :unclear }  // He would have recognized it by now.
  if wording.mentions("everything all whole") { return :everything }
  if wording.mentions("next then more continue happened see saw rock glimpse spell")
      or wording.words == ["go", "on"] {
    return :next
  }

  none
}

fn ordered(order: Order, fete: Fete) -> Request {
  match order {
    :quit => :quit
    :pencil(number, facing) if 1 <= number <= spell_count => :pencil(number - 1, facing)
    :pencil(_, _) => :no_such(:spell)
    :carry(some(from), some(to)) => :carry(from, to)
    :carry(_, _) => :no_such(:spell)
    :confront(villager, rock) => {
      guest = fete.find_guest(villager) else return :confront_whom
      :confront(guest, rock else return :no_such(:rock))
    }
  }
}

// The first reading that fits is taken, so the more exact ones come first.
pub fn Request.of(line: Str, fete: Fete) -> Request {
  claim if result is :accuse(guest) { accuses(line, fete.guests[guest].villager) }
  claim every guest in fete.guests {
    if accuses(line, guest.villager) { result is :accuse(_) }
  }

  claim never panics

  if accused_in(line) is some(villager) and fete.find_guest(villager) is some(guest) {
    return :accuse(guest)
  }

  if order_in(line) is some(order) { return ordered(order, fete) }

  wording = Wording.of(line)
  if line.is_blank() { return :nothing }
  if wording.words.first() is some(opening) and opening.starts_with("confront") {
    return :confront_whom
  }

  if wording.words is ["carry", ..] and wording.words is not [_, "on", ..] { return :carry_what }
  if wording.mentions("accuse arrest") { return :accuse_whom }
  if wording.mentions("help command") or line.trim() == "?" { return :help }
  question(wording, fete) catch e {
    match e {
      Counted(kind) => :no_such(kind)
      NoSuchTime(_) => :no_such_time
    }
  }
}

const plea_words = "stuck clue i im am so very really completely a an another any some no give me "
  + "us can could may have get need want please"

// A hint can't be taken back, so "stuck" or "clue" won't do in a line about something else.
fn asks_for_hint(wording: Wording) -> Bool {
  wording.mentions("hint")
    or (wording.mentions("stuck clue") and wording.words.all(word => is_among(word, plea_words)))
}

fn question(take wording: Wording, fete: Fete) -> Request {
  claim if succeeds {
    result is not (:accuse(_) | :quit | :pencil(_, _) | :carry(_, _) | :confront(_, _))
  }

  if asks_for_hint(wording) { return :hint }
  if wording.mentions("rule instruction") { return :rules }
  if wording.mentions("map plan compass") or wording.is_only("look") { return :map }
  if wording.mentions("note notebook") { return :notes }
  if wording.mentions("lineup") or wording.words == ["line", "up"] { return :lineup }
  if is_meant_for_pencil(wording) { return :pencil_what }

  wording = without_closing_bump(wording, fete)
  if numbered_question(wording, fete) is some(request) { return request }
  if guests_named(wording, fete) is [_, ..] { return :packets_of(guests_named(wording, fete)) }
  if wording.mentions(packet_words) { return :packets }
  remark = remark_on(wording)
  if remark == :culprit { return :remark(:culprit) }  // even though it mentions the marrow
  if topics_in(wording) is [_, ..] { return :about(topics_in(wording)) }
  if wording.mentions("garden") { return :map }  // but not for the garden gnome
  if remark is some(found) { return :remark(found) }
  open_question(wording, fete) else :unclear
}
