// However a question names a part of the afternoon, the answer is about that part and no other. In
// the sample each spell has three rocks. These tests count from 1, as the player does.
import ./asking { Told, told_for }
import ./naming { bumps_beside, names_of, times_of, up_to }

test "a rock, by its number or its time" {
  rock = each(1..=18)
  spell = (rock + 2) / 3
  for name in names_of("rock", rock, 18) + times_of(rock) {
    for (asking, wanted) in [
      ("what did you see", Told { rocks: [rock] }),
      ("which spell were you in", Told { rocks: [rock] }),
      ("explain what you saw", Told { rocks: [rock] }),
      ("show me the scuff made", Told { scuffs: [spell] }),
      ("who bumped you", Told { bumps: bumps_beside(spell) }),
    ] {
      line = "{asking} at {name}?"
      expect (line, told_for(line)) == (line, wanted)
    }
  }
}

test "a spell" {
  spell = each(1..=6)
  rocks: List<Int> = [spell * 3 - 2, spell * 3 - 1, spell * 3]
  for name in names_of("spell", spell, 6) {
    for (asking, wanted) in [
      ("what happened in", Told { rocks, bumps: up_to(5).filter(n => n == spell) }),
      ("explain", Told { rocks }),
      ("explain the scuff of", Told { scuffs: [spell] }),
      ("who bumped you in", Told { bumps: bumps_beside(spell) }),
    ] {
      line = "{asking} {name}?"
      expect (line, told_for(line)) == (line, wanted)
    }
  }
}

test "a bump or a scuff" {
  number = each(1..=5)
  asking = each("tell me about", "explain", "what do you mean by")
  for name in names_of("bump", number, 5) {
    expect told_for("{asking} {name}") == Told { bumps: [number] }
    expect told_for("the scuffs beside {name}") == Told { scuffs: [number, number + 1] }
  }

  for name in names_of("scuff", number, 6) {
    expect told_for("{asking} {name}") == Told { scuffs: [number] }
  }
}

test "two rocks in one question" {
  (one, other) = (each(1..=18), each(1..=18))
  line = "rock {one} and {times_of(other).last() else ""}"
  expect told_for(line).rocks == up_to(18).filter(n => n == one or n == other)
}
