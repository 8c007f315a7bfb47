// However a question names a part of the afternoon, the answer is about that part and no other. In
// the sample each spell has three rocks. These tests count from 1, as the player does.
import ./detective { ask }
import ./inquiry { Inquiry }
import ./sample

type Told { rocks: List<Int> = [], scuffs: List<Int> = [], bumps: List<Int> = [] }

fn up_to(count: Size) -> List<Int> { List.filled_by(count, at => at + 1) }

fn told_for(line: Str) -> Told {
  var inquiry = Inquiry(sample.clues())
  reply = ask(edit inquiry, line)
  Told {
    rocks: up_to(18).filter(n => reply.contains("Rock {n} at") or reply.contains("Rock {n},")),
    scuffs: up_to(6).filter(n => reply.contains("Spell {n}  (")),
    bumps: up_to(5).filter(n => reply.contains("Bump {n},")),
  }
}

const spelled: List<Text> = ["one", "two", "three", "four", "five", "six"]
const in_order: List<Text> = ["first", "second", "third", "fourth", "fifth", "sixth"]

fn names_of(noun: Str, number: Int, count: Int) -> List<Text> {
  var names: List<Text> = ["{noun} {number}", "{noun} number {number}"]
  if number <= 6 {
    names.append(["{noun} {spelled[number - 1]}", "the {in_order[number - 1]} {noun}"])
  }

  if number == count { names.push("the last {noun}") }
  names
}

fn times_of(rock: Int) -> List<Text> {
  (hours, tens) = (2 + (rock - 1) / 6, (rock - 1) % 6)
  (hour, next) = (spelled[hours - 1], spelled[hours])
  times: List<Text> = match tens {
    0 => ["{hours}", hour, "{hour} o'clock", "{hours} p.m.", "{hours}pm"]
    1 => ["ten past {hour}", "10 past {hours}", "{hour} ten"]
    2 => ["twenty past {hour}", "{hour} twenty"]
    3 => ["half past {hour}", "{hour} thirty"]
    4 => ["twenty to {next}", "{hour} forty"]
    else => ["ten to {next}", "10 to {hours + 1}", "{hour} fifty"]
  }

  times + ["{hours}:{tens}0", "{hours + 12}.{tens}0"]
}

fn bumps_beside(spell: Int) -> List<Int> { up_to(5).filter(n => n == spell - 1 or n == spell) }

test "a rock, by its number or its time" {
  rock = each(1..=18)
  spell = (rock + 2) / 3
  for name in names_of("rock", rock, 18) + times_of(rock) {
    for (asking, wanted) in [
      ("what did you see", Told { rocks: [rock] }),
      ("which spell were you in", Told { rocks: [rock] }),
      ("explain what you saw", Told { rocks: [rock] }),
      ("show me the scuff made", Told { scuffs: [spell] }),
      ("who bumped you", Told { bumps: bumps_beside(spell) }),
    ] {
      line = "{asking} at {name}?"
      expect (line, told_for(line)) == (line, wanted)
    }
  }
}

test "a spell" {
  spell = each(1..=6)
  rocks: List<Int> = [spell * 3 - 2, spell * 3 - 1, spell * 3]
  for name in names_of("spell", spell, 6) {
    for (asking, wanted) in [
      ("what happened in", Told { rocks, bumps: up_to(5).filter(n => n == spell) }),
      ("explain", Told { rocks }),
      ("explain the scuff of", Told { scuffs: [spell] }),
      ("who bumped you in", Told { bumps: bumps_beside(spell) }),
    ] {
      line = "{asking} {name}?"
      expect (line, told_for(line)) == (line, wanted)
    }
  }
}

test "a bump or a scuff" {
  number = each(1..=5)
  asking = each("tell me about", "explain", "what do you mean by")
  for name in names_of("bump", number, 5) {
    expect told_for("{asking} {name}") == Told { bumps: [number] }
    expect told_for("the scuffs beside {name}") == Told { scuffs: [number, number + 1] }
  }

  for name in names_of("scuff", number, 6) {
    expect told_for("{asking} {name}") == Told { scuffs: [number] }
  }
}

test "two rocks in one question" {
  (one, other) = (each(1..=18), each(1..=18))
  line = "rock {one} and {times_of(other).last() else ""}"
  expect told_for(line).rocks == up_to(18).filter(n => n == one or n == other)
}
