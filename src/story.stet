// The ending: the verdict on an accusation, whether the player had proved it, and the afternoon
// retold right way up.
import ./afternoon { Afternoon }
import ./compass { Direction }
import ./deduction { rock_that_clears }
import ./evidence { Evidence, Spell, fits, spell_count }
import ./guests { GuestIndex, guest_count }
import ./mystery { Mystery }
import ./notebook { Notebook }
import ./page
import ./rocking { Rock, reach_of, rock_count, side_of, time_of }
import ./testimony

fn name_of(truth: Afternoon, guest: GuestIndex) -> Text {
  truth.fete.guests[guest].villager.full_name()
}

fn verdict(mystery: Mystery, accused: GuestIndex) -> Text {
  claim never panics

  // The last line says truly whether the player was right, and names the real thief.
  spec thief = mystery.truth.fete.guests[mystery.truth.thief].villager
  claim if accused == mystery.truth.thief {
    result.ends_with("\nYOU ARE RIGHT. The thief is {thief.title} {thief.surname}.")
  } else {
    result.ends_with("\nYOU ARE WRONG. The thief is {thief.title} {thief.surname}.")
  }

  truth = mystery.truth
  name = name_of(truth, accused)
  if accused == truth.thief {
    return "You point at {name}, who wilts on the spot.\n\nYOU ARE RIGHT. The thief is {name}."
  }

  rock = rock_that_clears(mystery.evidence, truth.facings, accused) else never
  seen = testimony.right_way_up(mystery.evidence.sights[rock])
  place = truth.fete.garden.place_name(truth.spot_seen(rock))
  actual = testimony.described(truth.fete.guests[accused].mark_in(reach_of(rock)))
  "You point at {name}. Constable Dock coughs. \"At {time_of(rock)} the witness saw {seen} by "
    + "{place}, where nobody claims to have been. And you've picked {actual}.\"\n\n"
    + "YOU ARE WRONG. The thief is {name_of(truth, truth.thief)}."
}

// What the player's crossings-off come to.
type Standing =
  | proved
  | not_proved(List<GuestIndex>)  // the innocent guests who were never ruled out
  | misled(Rock)                  // the lowest that crossed off the thief
  | mistaken

spec fn has_true_bearing(truth: Afternoon, notebook: Notebook, rock: Rock) -> Bool {
  notebook.bearings[truth.fete.spell_of[rock]] == truth.facings[truth.fete.spell_of[rock]]
}

// A crossing-off counts only if its bearing is true.
fn is_ruled_out(truth: Afternoon, notebook: Notebook, guest: GuestIndex) -> Bool {
  claim result == any rock in 0..rock_count {
    notebook.crossings[rock][guest] and has_true_bearing(truth, notebook, rock)
  }

  for rock in 0..rock_count {
    spell = truth.fete.spell_of[rock]
    if notebook.crossings[rock][guest] and notebook.bearings[spell] == truth.facings[spell] {
      return true
    }
  }

  false
}

fn standing(mystery: Mystery, accused: GuestIndex, notebook: Notebook) -> Standing {
  proved require notebook.is_well_founded(mystery.evidence)
  claim (result is :proved)
    == (accused == mystery.truth.thief and every guest: GuestIndex {
      guest == accused or is_ruled_out(mystery.truth, notebook, guest)
    })

  claim if result is :not_proved(left) {
    accused == mystery.truth.thief and every guest: GuestIndex {
      left.has(guest) == (guest != accused and not is_ruled_out(mystery.truth, notebook, guest))
    }
  }

  // The player's own evidence leaves nobody else. No other guest fits, whatever is in the glimpses
  // that the player hasn't heard, and however he faced in the spells that the player hasn't got
  // right.
  claim if result is :proved {
    every other: Evidence, facings: [Direction; spell_count], suspect: GuestIndex {
      if notebook.cannot_tell_apart(mystery.evidence, other)
          and (every rock in 0..rock_count {
            if has_true_bearing(mystery.truth, notebook, rock) {
              notebook.bearings[other.fete.spell_of[rock]] == facings[other.fete.spell_of[rock]]
            }
          })
          and fits(other, suspect, facings) {
        suspect == mystery.truth.thief
      }
    }
  }

  // The bearing that gets the blame really is wrong.
  claim if result is :misled(rock) {
    notebook.crossings[rock][mystery.truth.thief]
      and not has_true_bearing(mystery.truth, notebook, rock)
  }

  truth = mystery.truth
  if accused != truth.thief {
    return :misled(notebook.first_crossing(truth.thief) else return :mistaken)
  }

  var left = List<GuestIndex>()
  for guest in 0..guest_count {
    if guest != truth.thief and not is_ruled_out(truth, notebook, guest) { left.push(guest) }
  }

  if left.is_empty() { :proved } else { :not_proved(left) }
}

fn Standing.words(self, truth: Afternoon, hints_taken: Int) -> Text {
  claim result.starts_with("PROVED") == (self is :proved)

  hints = "Hints taken: {hints_taken}."
  match self {
    :proved => "PROVED. You ruled out everyone else. {hints}"
    :not_proved(left) => "NOT PROVED. You never ruled out "
      + "{page.listed(left.map(guest => name_of(truth, guest)), "or")}. {hints}"
    :misled(rock) => "You crossed off {name_of(truth, truth.thief)} by rock {rock + 1}, but had "
      + "spell {truth.fete.spell_of[rock] + 1} wrong. {hints}"
    :mistaken => hints
  }
}

// Returns what the thief was up to, if this rock caught one of the three trips.
fn mischief(truth: Afternoon, rock: Rock, place: Str) -> Text? {
  thief = truth.fete.guests[truth.thief]
  name = thief.villager.full_name()
  if rock == truth.prowl.rock {
    "{name} crept up to {place} in {thief.boots.name} boots, to see when the judges would go to tea."
  } else if rock == truth.theft.rock {
    "{name} stood at {place}, {thief.habit.name} as ever, and eased the Duchess into a sack."
  } else if rock == truth.getaway.rock {
    "the {thief.height.name} figure of {name} stuffed that sack into {place}, and strolled back."
  } else {
    none
  }
}

fn retold_glimpse(mystery: Mystery, rock: Rock) -> Text {
  truth = mystery.truth
  side = side_of(rock).name
  place = truth.fete.garden.place_name(truth.spot_seen(rock))
  if mischief(truth, rock, place) is some(deed) {
    return "At {time_of(rock)}, on his {side}, {deed}"
  }

  sight = mystery.evidence.sights[rock]
  if sight == :bare_table { return "On his {side} stood the marrow table, bare." }
  guest =
    truth.guest_seen(rock) else return "On his {side} was {place} (\"{testimony.gist(sight)}\")."

  manner = if guest == truth.thief { "busily having an alibi" } else { "rooted to the spot" }
  "On his {side}, by {place}, was {name_of(truth, guest)}, {manner}."
}

fn retold_spell(mystery: Mystery, spell: Spell) -> Text {
  truth = mystery.truth
  rocks = truth.fete.rocks_in(spell)
  facing = truth.facings[spell].word
  var sentences: List<Text> = [
    if spell == 0 {
      "At two o'clock Gladstone reached for a dandelion, overbalanced, and landed on his back with "
        + "his head to the {facing}. He began to rock."
    } else {
      "Then {testimony.passer_by(truth.fete, spell - 1)} spun him to face {facing}."
    },
  ]

  // A second look at the same thing isn't worth a second sentence.
  for rock in rocks { sentences.push_unique(retold_glimpse(mystery, rock)) }
  sentences.join(" ")
}

fn retelling(mystery: Mystery) -> Text {
  truth = mystery.truth
  thief = truth.fete.guests[truth.thief].villager
  hiding_place = truth.fete.garden.place_name(truth.getaway.spot)
  var paragraphs: List<Text> = ["THE AFTERNOON, RIGHT WAY UP"]
  for spell in 0..spell_count { paragraphs.push(retold_spell(mystery, spell)) }
  paragraphs.push(
    "The Duchess is lifted out of {hiding_place}, unbruised. And why did {thief.full_name()} do it? "
      + thief.motive
  )
  paragraphs.push(
    "But all that came later. At five o'clock, with nobody watching, Gladstone rocked left. He "
      + "rocked right. He rocked left once more, and hung on the very rim of his shell while the "
      + "lawn slid down the sky. The boots stood up. The water fell down. And, in triumph, onto "
      + "all four feet, with the dandelion exactly in front of him:"
  )
  paragraphs.join("\n\n")
}

const flop = "FLOP."

pub fn ending(mystery: Mystery, accused: GuestIndex, notebook: Notebook, hints_taken: Int) -> Text {
  proved require notebook.is_well_founded(mystery.evidence)
  claim never panics
  claim before verdict(judged, guest) { judged == mystery and guest == accused }
  claim before standing(judged, guest, noted) {
    judged == mystery and guest == accused and noted == notebook
  }

  reckoning = standing(mystery, accused, notebook).words(mystery.truth, hints_taken)
  page.prose("{verdict(mystery, accused)}\n\n{reckoning}\n\n{retelling(mystery)}\n\n{flop}")
}
