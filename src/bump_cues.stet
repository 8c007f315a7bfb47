// A line that speaks of a bump may ask who bumped him, or may only say when he saw something. This
// decides which.
import ./stretches { Stretch }
import ./topics { Topic, topics_in }
import ./wording { Wording }

// How plainly a line asks who bumped him, weakest first.
pub type BumpCue =
  | absent
  | noun        // "after bump 2"
  | phrase      // "did anyone bump you?" or "the bumps between"
  | verb        // "who spun you?"
  | who_bumped  // those very words

pub fn BumpCue.of(wording: Wording) -> BumpCue {
  if wording.mentions("bumped spin spun struck passer") {
    return if wording.has_phrase("who bumped") { :who_bumped } else { :verb }
  }

  if not wording.mentions("bump") { return :absent }
  phrases = ["bump you", "bump between", "bumps between"]
  if phrases.any(phrase => wording.has_phrase(phrase)) { :phrase } else { :noun }
}

// The kinds of line that could be taken either way, each with the weakest cue that makes it a
// question about who bumped him. A player would notice a change to any row.
table Doubt             | settled_by: BumpCue {
  people                | :noun        // "was anyone there after 3, at the bump?"
  between_bumps         | :phrase      // "did you see the bumps between 1 and 2?"
  people_and_named_bump | :verb        // "did anyone spin you after bump 1?"
  range_with_named_bump | :who_bumped  // "who bumped you between bump 1 and 3:10?"
}

fn BumpCue.asks_who_bumped(self, doubt: Doubt) -> Bool { Int(self) >= Int(doubt.settled_by) }

// Whether "between bumps 1 and 2" would mean the time inside them, and not the bumps themselves.
pub fn BumpCue.asks_for_sights_between(self, wording: Wording) -> Bool {
  if self == :absent or @asks_who_bumped(:between_bumps) { return false }
  if not wording.mentions("between") { return false }

  // "Was anyone there?" asks whom he saw, and "who hit you?" doesn't.
  wording.mentions("see saw seen glimpse notice spot happen happened")
    or topics_in(wording).any(topic => topic != :people or not wording.mentions("you"))
}

// Whether the line's only topic is a "who" or an "anyone" that bumped him, and not one that he saw.
pub fn BumpCue.means_a_passer_by(
  self,
  wording: Wording,
  topics: [Topic],
  stretches: [Stretch],
) -> Bool {
  names_a_bump = stretches.any(stretch => stretch.bump_role != :unnamed)
  topics == [:people]
    and @asks_who_bumped(if names_a_bump { :people_and_named_bump } else { :people })
    and not wording.mentions("see saw seen")
}

// Whether he should tell what he saw, as for "after bump 2" or "between bump 1 and 3:10".
pub fn BumpCue.only_says_when(self, stretches: [Stretch]) -> Bool {
  has_range = stretches.any(stretch => stretch.form.has_two_ends)
  stretches.all(stretch => stretch.bump_role == :says_when)
    and not (has_range and @asks_who_bumped(:range_with_named_bump))
}
