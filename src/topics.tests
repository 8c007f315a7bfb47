// A player will ask about a glimpse in any of the words that the game has used for it.
import ./asking { request_for }
import ./detective { ask }
import ./evidence { Evidence }
import ./inquiry { Inquiry }
import ./request { Request }
import ./sample

fn every_sight() -> List<Sight> {
  marks = Boots.all.map(color => Mark.boots(color))
    + Habit.all.map(habit => Mark.habit(habit))
    + Height.all.map(height => Mark.height(height))
  Landmark.all.map(landmark => Sight.thing(landmark))
    + marks.map(mark => Sight.figure(mark))
    + [Sight.bare_table]
}

// Returns what he says that he saw, what the notebook has, and what the constable calls it.
fn words_for(sight: Sight) -> List<Text> {
  told = testimony.glimpse(Evidence { ..sample.clues(), sights: [sight; 18] }, 0)
  (_, some(riddle)) = told.words().list().join(" ").cut_text("saw ") else panic("he saw something")
  [riddle.trim_suffix(".\""), testimony.gist(sight), testimony.right_way_up(sight)]
}

test "any of the game's words for a sight ask about that sight" {
  sight = each(every_sight())
  for phrase in words_for(sight) {
    quoted = phrase.words().map(word => "'{word}'").join(" ")
    for asked in [phrase, quoted, "{phrase} in the garden"] {
      line = "did you see {asked}?"
      :about(topics) = request_for(line) else panic("{line} should be about something")
      expect topics.any(topic => topic.covers(sight))
    }
  }
}

test "a question with one of his words in it never gets a hint" {
  for phrase in words_for(each(every_sight())) {
    for word in phrase.words() {
      line = "what was {word}?"
      expect (line, request_for(line)) != (line, Request.hint)
    }
  }
}

test "inspect does as examine does for the packets, any guest or any landmark" {
  guests = sample.afternoon().fete.guests.map(guest => guest.villager)
  things = ["the packets", "the alibis", "the guests", "the suspects"].map(thing => copy thing)
    + guests.flat_map(villager => [copy villager.surname, copy villager.title])
    + Landmark.all.flat_map(landmark => words_for(:thing(landmark)))
  thing = each(things)
  expect request_for("inspect {thing}") is :packets | :packets_of(_) | :about(_)
  for rest in ["", " at 3:10", " after rock 4", " and the scuffs"] {
    expect request_for("inspect {thing}{rest}") == request_for("examine {thing}{rest}")
  }
}

test "the small man is the gnome, and nothing else that's small is" {
  expect request_for(each("did you see a small man?", "who was the very small man?", "small men"))
    == :about([:landmark(:gnome)])
  expect request_for("did you see a small white trapeze?") == :about([:landmark(:hoop)])
}

expect request_for(each("what did you see?", "what did you see a bit later?")) == :next

test "a question about something that he saw is put to him" {
  var inquiry = Inquiry(sample.clues())
  (line, echo) = each(
    ("what was stuck to the grass above the trapeze?", "the croquet hoop?"),
    ("did you see the garden gnome?", "the gnome?"),
    ("did you see the small stiff man?", "the gnome?"),
    ("did you see a 'sponge'?", "the cake stall?"),
  )
  expect ask(edit inquiry, line).contains(echo)
}
