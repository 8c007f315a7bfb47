// However a question names a part of the afternoon, the answer is about that part and no other. In
// the sample each spell has three rocks. These tests count from 1, as the player does.
import ./asking { Told, request_for, told_for }
import ./detective { ask }
import ./inquiry { Inquiry }
import ./naming { bumps_beside, names_of, times_of, up_to }
import ./sample

test "a rock is found by its number or its time, and so are its scuff and its bumps" {
  rock = each(1..=18)
  spell = (rock + 2) / 3
  for name in names_of("rock", rock, 18) + times_of(rock) {
    for (asking, wanted) in [
      ("what did you see", Told { rocks: [rock] }),
      ("which spell were you in", Told { rocks: [rock] }),
      ("explain what you saw", Told { rocks: [rock] }),
      ("show me the scuff made", Told { scuffs: [spell] }),
      ("who bumped you", Told { bumps: bumps_beside(spell) }),
    ] {
      line = "{asking} at {name}?"
      expect (line, told_for(line)) == (line, wanted)
    }
  }
}

test "a spell is found by any of its names, and so are its scuff and its bumps" {
  spell = each(1..=6)
  rocks: List<Int> = [spell * 3 - 2, spell * 3 - 1, spell * 3]
  for name in names_of("spell", spell, 6) {
    for (asking, wanted) in [
      ("what happened in", Told { rocks, bumps: up_to(5).filter(n => n == spell) }),
      ("explain", Told { rocks }),
      ("explain the scuff of", Told { scuffs: [spell] }),
      ("who bumped you in", Told { bumps: bumps_beside(spell) }),
    ] {
      line = "{asking} {name}?"
      expect (line, told_for(line)) == (line, wanted)
    }
  }
}

test "a bump or a scuff is found by any of its names" {
  number = each(1..=5)
  asking = each("tell me about", "explain", "what do you mean by")
  for name in names_of("bump", number, 5) {
    expect told_for("{asking} {name}") == Told { bumps: [number] }
    expect told_for("the scuffs beside {name}") == Told { scuffs: [number, number + 1] }
  }

  for name in names_of("scuff", number, 6) {
    expect told_for("{asking} {name}") == Told { scuffs: [number] }
  }
}

test "a question that names two rocks tells both" {
  (one, other) = (each(1..=18), each(1..=18))
  line = "rock {one} and {times_of(other).last() else ""}"
  expect told_for(line).rocks == up_to(18).filter(n => n == one or n == other)
}

test "numbers out of range are refused" {
  expect request_for(each("rock 0", "19", "explain 9223372036854775807")) == :no_such(:rock)
  expect request_for("spell 7") == :no_such(:spell)
  expect request_for("bump 6") == :no_such(:bump)
  expect request_for(each("what did you see at 2:35?", "at six o'clock")) == :no_such_time
}

test "a time is never taken for two rocks" {
  expect request_for(each("the glimpse at 3:10", "3.10", "rock at 15:10.", "3:10pm")) == :rocks([7])
  expect request_for(each("3pm", "3 pm", "your rock at three o'clock")) == :rocks([6])
  expect request_for("explain 3:10") == :explain([7])
  expect request_for("11 12 11") == :rocks([10, 11])
}

test "a number that's given for a rock, a spell or the hour isn't taken for another of them" {
  var inquiry = Inquiry(sample.clues())
  (line, wanted) = each(
    ("the scuff for rock 4", "Spell 2  ("),
    ("which spell was rock 4 in?", "Rock 4 at 2:30, in spell 2"),
    ("explain spell 2", "Rock 5, that'd be"),
    ("what does scuff 3 mean?", "Spell 3  ("),
    ("explain bump 2", "Bump 2,"),
    ("what happened at 3?", "at 3:00,"),
    ("what did you see at half past two?", "at 2:30,"),
    ("what happened at 2:30 and 3:10?", "at 3:10,"),
    ("next one", "Bump 1,"),
  )
  expect ask(edit inquiry, line).contains(wanted)
}
