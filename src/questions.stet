// Reads a line that's neither an accusation nor an order. It goes by key words, and skips the rest.
import ./bump_cues { BumpCue }
import ./cues {
  TimeCue, asks_for_bearing, asks_for_hint, asks_for_meaning, asks_for_packets, asks_for_scuffs,
  asks_if_he_saw, guests_named, is_meant_for_pencil,
}
import ./evidence { Fete, spell_count }
import ./parts { Counted, Part }
import ./request { Request }
import ./rocking { Rock, reach_of, rock_count }
import ./stretches {
  Stretch, bumps_of, every_bump, parts_of, rocks_during, shared_form, stretches_in,
}
import ./topics { remark_on, topics_in }
import ./wording { Wording }

// The first reading that fits wins, so the more exact ones come first. Fails if that reading names
// a rock, a spell, a bump or a time that there wasn't.
pub fn question(take wording: Wording, fete: Fete) -> Request {
  claim if succeeds {
    result is not (:accuse(_) | :quit | :pencil(_, _) | :carry(_, _) | :confront(_, _))
  }

  // The player's aids.
  if asks_for_hint(wording) { return :hint }
  if wording.mentions("rule instruction") { return :rules }
  if wording.mentions("map plan compass") or wording.is_only("look") { return :map }
  if wording.mentions("note notebook") { return :notes }
  if wording.mentions("lineup") or wording.words == ["line", "up"] { return :lineup }
  if is_meant_for_pencil(wording) { return :pencil_what }

  // The parts of the afternoon.
  wording = without_closing_bump(wording, fete)
  if asks_for_scuffs(wording, fete) { return scuff_question(wording, fete) }
  bump_cue = BumpCue.of(wording)
  if sighting_question(wording, bump_cue, fete) is some(request) { return request }
  if bump_cue != :absent { return bump_question(wording, bump_cue, fete) }
  if asks_for_meaning(wording) {
    return :explain(rocks_of(parts_in(wording, :rock, fete), fete))
  }

  if asks_for_bearing(wording) { return :remark(:bearing) }
  if TimeCue.of(wording) == :plain and glimpse_question(wording, fete) is some(request) {
    return request
  }

  // Guests, things and small talk, with no regard to any number in the line.
  if guests_named(wording, fete) is [_, ..] { return :packets_of(guests_named(wording, fete)) }
  if asks_for_packets(wording) { return :packets }
  remark = remark_on(wording)
  if remark == :culprit { return :remark(:culprit) }  // even though it mentions the marrow
  if topics_in(wording) is [_, ..] { return :about(topics_in(wording)) }
  if wording.mentions("garden") { return :map }  // but not for the garden gnome
  if remark is some(found) { return :remark(found) }

  open_question(wording, fete) else :unclear
}

// Drops "before the bump" or "after the bump" from the end of a question about what he saw, if the
// rest of it says when.
fn without_closing_bump(take wording: Wording, fete: Fete) -> Wording {
  if wording.words is not [.., "before" | "after", "the", "bump"] { return wording }
  rest = wording.without_last(3)
  if asks_for_scuffs(rest, fete) or asks_for_meaning(rest) or asks_for_bearing(rest) {
    return wording
  }

  bump_cue = BumpCue.of(rest)
  stretches = stretches_asked(rest, bump_cue, fete)
  says_when = if bump_cue == :absent {
    TimeCue.of(rest) != :absent
  } else {
    bump_cue.only_says_when(stretches)
  }

  if says_when and not stretches.is_empty() { rest } else { wording }
}

fn scuff_question(wording: Wording, fete: Fete) -> Request {
  named = parts_in(wording, :spell, fete)
  if named.is_empty() { return :scuffs(List.filled_by(spell_count, spell => spell)) }
  :scuffs(Set.of(named.flat_map(part => part.spells(fete))).keys())
}

// Reads a question about something that he saw before or after some moment, or between two bumps.
fn sighting_question(wording: Wording, bump_cue: BumpCue, fete: Fete) -> Request? {
  if not (wording.mentions("before after") or bump_cue.asks_for_sights_between(wording)) {
    return none
  }

  topics = topics_in(wording)
  if topics.is_empty() { return none }
  if bump_cue == :absent and TimeCue.of(wording) != :plain { return none }

  stretches = stretches_asked(wording, bump_cue, fete)
  if not stretches.any(stretch => stretch.form.is_relative) { return none }
  if bump_cue.means_a_passer_by(wording, topics, stretches) { return none }

  rocks = rocks_during(stretches)
  if rocks.is_empty() { :no_such_time } else { :about_then(topics, rocks) }
}

// Reads any other line that speaks of a bump.
fn bump_question(wording: Wording, bump_cue: BumpCue, fete: Fete) -> Request {
  stretches = stretches_asked(wording, bump_cue, fete)
  if stretches.is_empty() { return :bumps(every_bump) }
  if bump_cue.only_says_when(stretches) { return glimpses_of(parts_of(stretches, fete), fete) }

  bumps = bumps_of(stretches, fete)
  if bumps.is_empty() { :no_bumps(shared_form(stretches)) } else { :bumps(bumps) }
}

// Reads a question about what he saw in the rocks or spells that it names.
fn glimpse_question(wording: Wording, fete: Fete) -> Request? {
  named = parts_in(wording, :rock, fete)
  if named.is_empty() { none } else { glimpses_of(named, fete) }
}

// Reads what's left: a lone number, the lawn or the stalls, or a plea to get on with it.
fn open_question(wording: Wording, fete: Fete) -> Request? {
  if wording.mentions("happened") and wording.mentions("first") { return :spells([0]) }
  if glimpse_question(wording, fete) is some(request) { return request }
  if ring_question(wording) is some(request) { return request }
  if asks_if_he_saw(wording) { return :unclear }  // He would have recognized it by now.
  if wording.mentions("everything all whole") { return :everything }
  if wording.mentions("next then more continue happened see saw rock glimpse spell")
      or wording.words == ["go", "on"] {
    return :next
  }

  none
}

// Reads a question about all that he saw on the lawn or at the stalls.
fn ring_question(wording: Wording) -> Request? {
  if not wording.mentions("what happened see saw seen rock glimpse everything all more next") {
    return none
  }

  var rocks = List<Rock>()
  for rock in 0..rock_count {
    is_named = match reach_of(rock) {
      :lawn => wording.mentions("lawn")
      :stalls => wording.mentions("stall")
      :hedge => false  // It's a landmark, and so a topic.
    }

    if is_named { rocks.push(rock) }
  }

  if rocks.is_empty() { none } else { :rocks(rocks) }
}

// In a line that speaks of a bump, a number counts bumps unless the line says otherwise.
fn stretches_asked(wording: Wording, bump_cue: BumpCue, fete: Fete) -> List<Stretch> {
  if bump_cue == :absent { return stretches_in(wording, :rock, fete) }
  asks_for_sights = bump_cue.asks_for_sights_between(wording)
  stretches_in(wording, :bump, fete, if asks_for_sights { :the_time_inside } else { :the_bumps })
}

fn parts_in(wording: Wording, usual: Counted, fete: Fete) -> List<Part> {
  parts_of(stretches_in(wording, usual, fete), fete)
}

fn rocks_of(named: [Part], fete: Fete) -> List<Rock> {
  Set.of(named.flat_map(part => part.rocks(fete))).keys()
}

fn glimpses_of(named: [Part], fete: Fete) -> Request {
  if named.all(part => part is :spell(_)) {
    return :spells(named.flat_map(part => part.spells(fete)))
  }

  :rocks(rocks_of(named, fete))
}
