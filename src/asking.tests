// Ways to put a question and read the reply, for other tests to share. They count from 1, as the
// player does, and a bare line is put in the sample case.
import ./detective { ask }
import ./inquiry { Inquiry }
import ./naming { up_to }
import ./request { Request }
import ./sample

pub fn request_for(line: Str) -> Request { Request.of(line, sample.afternoon().fete) }

pub const ten_minutes = `"I rocked once every ten minutes, from 2:00 to 4:50. The rest was sky."`

// Returns the rocks that a reply tells in the tortoise's own words.
pub fn glimpses_in(reply: Str) -> List<Int> { up_to(18).filter(n => reply.contains("Rock {n} at")) }

pub data Told { rocks: List<Int> = [], scuffs: List<Int> = [], bumps: List<Int> = [] }

// A rock counts whether the tortoise tells it or the constable translates it.
pub fn told_in(reply: Str) -> Told {
  glimpses = glimpses_in(reply)
  Told {
    rocks: up_to(18).filter(n => glimpses.has(n) or reply.contains("Rock {n},")),
    scuffs: up_to(6).filter(n => reply.contains("Spell {n}  (")),
    bumps: up_to(5).filter(n => reply.contains("Bump {n},")),
  }
}

pub fn noted_in(inquiry: Inquiry) -> Told {
  notebook = inquiry.notebook
  Told {
    rocks: up_to(18).filter(n => notebook.has_rock[n - 1]),
    scuffs: up_to(6).filter(n => notebook.has_scuff[n - 1]),
    bumps: up_to(5).filter(n => notebook.has_bump[n - 1]),
  }
}

pub fn told_for(line: Str) -> Told {
  var inquiry = Inquiry(sample.clues())
  told_in(ask(edit inquiry, line))
}

// Returns the reply, and the notebook after it.
pub fn outcome_of(line: Str) -> (Text, Text) {
  var inquiry = Inquiry(sample.clues())
  reply = ask(edit inquiry, line)
  (reply, ask(edit inquiry, "notes"))
}

pub fn expect_same_answers(asked: [Text], whens: [Text], plain: Str) {
  for asking in asked {
    wanted = outcome_of("{asking} {plain}?")
    for when in whens {
      line = "{asking} {when}?"
      expect (line, outcome_of(line)) == (line, wanted)
    }
  }
}

// Expects the notes of a player who has asked for just these rocks, bumps and scuffs.
pub fn expect_notes(take inquiry: Inquiry, rocks: [Int], bumps: [Int], scuffs: [Int] = []) {
  var listing = Inquiry(inquiry.evidence)
  for rock in rocks { _ = ask(edit listing, "rock {rock}") }
  for bump in bumps { _ = ask(edit listing, "bump {bump}") }
  for scuff in scuffs { _ = ask(edit listing, "scuff {scuff}") }
  expect ask(edit inquiry, "notes") == ask(edit listing, "notes")
}
