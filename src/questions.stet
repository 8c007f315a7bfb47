// Reads a line that's neither an accusation nor an order. It goes by key words, and skips the rest.
import ./cues {
  asks_for_bearing, asks_for_hint, asks_for_meaning, asks_for_packets, asks_for_scuffs,
  asks_if_he_saw, guests_named, is_meant_for_pencil,
}
import ./evidence { Fete, bump_count, spell_count }
import ./parts { Counted, Part }
import ./phrases { has_number_after_at, names_a_stretch, phrases_in }
import ./request { Request }
import ./rocking { Rock, reach_of, rock_count }
import ./stretches {
  Stretch, bumps_of, parts_of, relation_of, rocks_during, stretches_in, stretches_of,
}
import ./topics { remark_on, topics_in }
import ./wording { Wording }

// The first reading that fits wins, so the more exact ones come first. Fails if that reading names
// a rock, a spell, a bump or a time that there wasn't.
pub fn question(take wording: Wording, fete: Fete) -> Request {
  claim if succeeds {
    result is not (:accuse(_) | :quit | :pencil(_, _) | :carry(_, _) | :confront(_, _))
  }

  // The player's aids.
  if asks_for_hint(wording) { return :hint }
  if wording.mentions("rule instruction") { return :rules }
  if wording.mentions("map plan compass") or wording.is_only("look") { return :map }
  if wording.mentions("note notebook") { return :notes }
  if wording.mentions("lineup") or wording.words == ["line", "up"] { return :lineup }
  if is_meant_for_pencil(wording) { return :pencil_what }

  // The parts of the afternoon.
  wording = without_closing_bump(wording, fete)
  if asks_for_scuffs(wording, fete) { return scuff_question(wording, fete) }
  if sighting_question(wording, fete) is some(request) { return request }
  if mentions_a_bump(wording) { return bump_question(wording, fete) }
  if asks_for_meaning(wording) {
    return :explain(rocks_of(parts_in(wording, :rock, fete), fete))
  }

  if asks_for_bearing(wording) { return :remark(:bearing) }
  if (wording.mentions("spell rock glimpse") or names_a_stretch(wording))
      and glimpse_question(wording, fete) is some(request) {
    return request
  }

  // Guests, things and small talk, with no regard to any number in the line.
  if guests_named(wording, fete) is [_, ..] { return :packets_of(guests_named(wording, fete)) }
  if asks_for_packets(wording) { return :packets }
  remark = remark_on(wording)
  if remark == :culprit { return :remark(:culprit) }  // even though it mentions the marrow
  if topics_in(wording) is [_, ..] { return :about(topics_in(wording)) }
  if wording.mentions("garden") { return :map }  // but not for the garden gnome
  if remark is some(found) { return :remark(found) }

  open_question(wording, fete) else :unclear
}

// Drops "before the bump" or "after the bump" from the end of a question about what he saw, if the
// rest of it says when.
fn without_closing_bump(take wording: Wording, fete: Fete) -> Wording {
  if wording.words is not [.., "before" | "after", "the", "bump"] { return wording }
  rest = wording.without_last(3)
  if asks_for_scuffs(rest, fete) or asks_for_meaning(rest) or asks_for_bearing(rest) {
    return wording
  }

  stretches = stretches_asked(rest, fete)
  says_when = if mentions_a_bump(rest) {
    bumps_only_say_when(rest, stretches)
  } else {
    rest.mentions("spell rock glimpse") or names_a_stretch(rest) or has_number_after_at(rest)
  }

  if says_when and not stretches.is_empty() { rest } else { wording }
}

fn scuff_question(wording: Wording, fete: Fete) -> Request {
  named = parts_in(wording, :spell, fete)
  if named.is_empty() { return :scuffs(List.filled_by(spell_count, spell => spell)) }
  :scuffs(Set.of(named.flat_map(part => part.spells(fete))).keys())
}

// Reads a question about something that he saw before or after some moment, or between two bumps.
fn sighting_question(wording: Wording, fete: Fete) -> Request? {
  if not (wording.mentions("before after") or asks_for_sights_between_bumps(wording)) {
    return none
  }

  topics = topics_in(wording)
  if topics.is_empty() { return none }
  has_bump = mentions_a_bump(wording)
  if not (has_bump or wording.mentions("spell rock glimpse") or names_a_stretch(wording)) {
    return none
  }

  stretches = stretches_asked(wording, fete)
  if not stretches.any(stretch => stretch.is_relative()) { return none }

  // "Who bumped you after 3?" isn't about the people that he saw.
  asks_who_bumped = wording.mentions(bump_verbs)
    or (has_bump and not stretches.any(stretch => stretch.has_bump_end))
  if topics == [:people] and asks_who_bumped and not wording.mentions("see saw seen") {
    return none
  }

  rocks = rocks_during(stretches)
  if rocks.is_empty() { :no_such_time } else { :about_then(topics, rocks) }
}

fn bump_question(wording: Wording, fete: Fete) -> Request {
  stretches = stretches_asked(wording, fete)
  if stretches.is_empty() { return :bumps(List.filled_by(bump_count, bump => bump)) }
  if bumps_only_say_when(wording, stretches) { return glimpses_of(parts_of(stretches, fete), fete) }

  bumps = bumps_of(stretches, fete)
  if bumps.is_empty() { :none_then(relation_of(stretches)) } else { :bumps(bumps) }
}

const bump_verbs = "bumped spin spun struck passer"

fn mentions_a_bump(wording: Wording) -> Bool {
  wording.mentions("bump") or wording.mentions(bump_verbs)
}

// Whether the line asks what he saw or what happened between bumps, and not about the bumps.
fn asks_for_sights_between_bumps(wording: Wording) -> Bool {
  if not (wording.mentions("between") and wording.mentions("bump")) { return false }
  if wording.mentions(bump_verbs)
      or ["bump you", "bump between", "bumps between"].any(phrase => wording.has_phrase(phrase)) {
    return false
  }

  // "Was anyone there?" asks whom he saw, and "who hit you?" doesn't.
  wording.mentions("see saw seen glimpse notice spot happen happened")
    or topics_in(wording).any(topic => topic != :people or not wording.mentions("you"))
}

// In "after bump 2" or "between bump 1 and 3:10", the bump only says when, and he tells what he saw
// unless he's asked who bumped him in that range.
fn bumps_only_say_when(wording: Wording, stretches: [Stretch]) -> Bool {
  stretches.all(stretch => stretch.has_bump_end and stretch.unit != :bump)
    and not (wording.has_phrase("who bumped") and stretches.any(stretch => stretch.is_range))
}

// Reads a question about what he saw in the rocks or spells that it names.
fn glimpse_question(wording: Wording, fete: Fete) -> Request? {
  named = parts_in(wording, :rock, fete)
  if named.is_empty() { none } else { glimpses_of(named, fete) }
}

// Reads what's left: a lone number, the lawn or the stalls, or a plea to get on with it.
fn open_question(wording: Wording, fete: Fete) -> Request? {
  if wording.mentions("happened") and wording.mentions("first") { return :spells([0]) }
  if glimpse_question(wording, fete) is some(request) { return request }
  if ring_question(wording) is some(request) { return request }
  if asks_if_he_saw(wording) { return :unclear }  // He would have recognized it by now.
  if wording.mentions("everything all whole") { return :everything }
  if wording.mentions("next then more continue happened see saw rock glimpse spell")
      or wording.words == ["go", "on"] {
    return :next
  }

  none
}

// Reads a question about all that he saw on the lawn or at the stalls.
fn ring_question(wording: Wording) -> Request? {
  if not wording.mentions("what happened see saw seen rock glimpse everything all more next") {
    return none
  }

  var rocks = List<Rock>()
  for rock in 0..rock_count {
    is_named = match reach_of(rock) {
      :lawn => wording.mentions("lawn")
      :stalls => wording.mentions("stall")
      :hedge => false  // It's a landmark, and so a topic.
    }

    if is_named { rocks.push(rock) }
  }

  if rocks.is_empty() { none } else { :rocks(rocks) }
}

// "Between bumps 1 and 2" is the time inside them if he's asked what he saw, and otherwise it lists
// the bumps.
fn stretches_asked(wording: Wording, fete: Fete) -> List<Stretch> {
  if not mentions_a_bump(wording) { return stretches_in(wording, :rock, fete) }
  var phrases = phrases_in(wording, :bump)
  if asks_for_sights_between_bumps(wording) {
    phrases = phrases.flat_map(phrase => phrase.inside_bumps() else [phrase])
  }

  stretches_of(phrases, fete)
}

fn parts_in(wording: Wording, usual: Counted, fete: Fete) -> List<Part> {
  parts_of(stretches_in(wording, usual, fete), fete)
}

fn rocks_of(named: [Part], fete: Fete) -> List<Rock> {
  Set.of(named.flat_map(part => part.rocks(fete))).keys()
}

fn glimpses_of(named: [Part], fete: Fete) -> Request {
  if named.all(part => part is :spell(_)) {
    return :spells(named.flat_map(part => part.spells(fete)))
  }

  :rocks(rocks_of(named, fete))
}
