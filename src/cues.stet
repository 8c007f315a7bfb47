// The key words that say what a question is about. A line may have several cues, and questions.stet
// decides which wins.
import ./evidence { Fete }
import ./guests { GuestIndex, guest_count }
import ./phrases { names_a_stretch }
import ./topics { topics_in }
import ./wording { Wording, cardinal_in, is_among }

const plea_words = "stuck clue i im am so very really completely a an another any some no give me "
  + "us can could may have get need want please"

// A hint can't be taken back, so "stuck" or "clue" won't do in a line about something else.
pub fn asks_for_hint(wording: Wording) -> Bool {
  wording.mentions("hint")
    or (wording.mentions("stuck clue") and wording.words.all(word => is_among(word, plea_words)))
}

// Whether the line starts out as an order to write in the notebook.
pub fn is_meant_for_pencil(wording: Wording) -> Bool {
  not wording.has_question_mark
    and wording.words.first() is some(opening)
    and is_among(opening, "face facing faced erase rub unface clear")
}

pub fn asks_for_packets(wording: Wording) -> Bool {
  wording.mentions("packet alibi guest suspect villager")
}

// Returns them in the order of the packets.
pub fn guests_named(wording: Wording, fete: Fete) -> List<GuestIndex> {
  var named = List<GuestIndex>()
  for guest in 0..guest_count {
    if wording.names(fete.guests[guest].villager) { named.push(guest) }
  }

  named
}

// "Inspect" means the scuffs, unless the line has something else that can be examined.
pub fn asks_for_scuffs(wording: Wording, fete: Fete) -> Bool {
  if wording.mentions("scuff groove furrow graze mark") { return true }
  wording.mentions("inspect")
    and not asks_for_packets(wording)
    and guests_named(wording, fete).is_empty()
    and not topics_in(wording).any(topic => topic is :landmark(_))
}

pub fn asks_for_meaning(wording: Wording) -> Bool {
  wording.mentions("explain mean meant translate")
}

// A face that tears run up isn't a bearing.
pub fn asks_for_bearing(wording: Wording) -> Bool {
  wording.mentions("facing face faced") and topics_in(wording).is_empty()
}

pub fn asks_if_he_saw(wording: Wording) -> Bool {
  (wording.has_phrase("did you see a") or wording.has_phrase("did you see an"))
    and not wording.has_phrase("what did you see")
}

// How plainly a line says when.
pub type TimeCue =
  | absent
  | weak   // "at 8", which is rock 8 only if he understands nothing else in the line
  | plain  // "rock 8", "in which spell", "2:10", "1 to 6" or "after 8"

pub fn TimeCue.of(wording: Wording) -> TimeCue {
  if wording.mentions("spell rock glimpse") or names_a_stretch(wording) { return :plain }
  for at, word in wording.words {
    if wording.words.get(at - 1) == "at" and cardinal_in(word) is not none { return :weak }
  }

  :absent
}
