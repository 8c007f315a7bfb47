// What the player has found out so far, which ways the player thinks that he faced, and who has
// been crossed off.
import ./compass { Direction }
import ./deduction { Bearings, clears, no_bearings }
import ./evidence { Bump, Evidence, Fete, Spell, bump_count, spell_count }
import ./guests { GuestIndex, guest_count }
import ./rocking { Rock, Spot, reach_of, rock_count, side_of, spot_seen }
import ./testimony

pub type Notebook {
  pub readonly has_rock: [Bool; rock_count] = [false; rock_count],
  pub readonly has_bump: [Bool; bump_count] = [false; bump_count],
  pub readonly has_scuff: [Bool; spell_count] = [false; spell_count],
  pub readonly bearings: Bearings = no_bearings,

  // For each rock, which guests it has crossed off.
  pub readonly crossings: [[Bool; guest_count]; rock_count] = [[false; guest_count]; rock_count],
}

pub fn Notebook.new() -> Notebook { Notebook {} }

pub fn Notebook.note_rock(edit self, rock: Rock) { @has_rock[rock] = true }

pub fn Notebook.note_bump(edit self, bump: Bump) { @has_bump[bump] = true }

pub fn Notebook.note_scuff(edit self, spell: Spell) { @has_scuff[spell] = true }

// Takes any bearing, right or wrong. None rubs it out. A crossing-off goes with the bearing that it
// rested on.
pub fn Notebook.pencil(edit self, fete: Fete, spell: Spell, facing: Direction?) {
  claim every other: Spell {
    @bearings[other] == if other == spell { facing } else { (old @bearings)[other] }
  }

  // A change cancels all that this spell's rocks crossed off, and nothing else.
  claim every rock: Rock, guest: GuestIndex {
    @crossings[rock][guest]
      == ((old @crossings)[rock][guest]
        and (fete.spell_of[rock] != spell or (old @bearings)[spell] == facing))
  }

  if @bearings[spell] == facing { return }
  @bearings[spell] = facing
  for rock in 0..rock_count {
    if fete.spell_of[rock] == spell { @crossings[rock] = [false; guest_count] }
  }
}

// The answer to an order that needs a bearing which this spell doesn't have yet.
pub fn pencil_in_first(spell: Spell) -> Text { "Pencil in spell {spell + 1} first." }

pub fn Notebook.cross_off(edit self, guest: GuestIndex, rock: Rock) {
  @crossings[rock][guest] = true
}

// Returns the lowest rock that crosses this guest off, or none for a suspect.
pub fn Notebook.first_crossing(self, guest: GuestIndex) -> Rock? {
  claim if result is some(rock) { @crossings[rock][guest] }
  claim every rock in 0..(result else rock_count) { not @crossings[rock][guest] }

  @crossings.find_where(by_rock => by_rock[guest])
}

// Whether he has told all of a spell's glimpses, and the bump that ended it.
pub fn Notebook.has_spell(self, fete: Fete, spell: Spell) -> Bool {
  fete.rocks_in(spell).all(rock => @has_rock[rock]) and (spell == bump_count or @has_bump[spell])
}

// Where a glimpse lands by the player's bearing, once the player has heard it.
pub fn Notebook.placing(self, fete: Fete, rock: Rock) -> Spot? {
  if not @has_rock[rock] { return none }
  spot_seen(try @bearings[fete.spell_of[rock]], rock)
}

fn Notebook.rock_line(self, evidence: Evidence, rock: Rock) -> Text {
  fete = evidence.fete
  number = "{rock + 1}".pad_start(4)
  if not @has_rock[rock] { return "{number}  (not asked)" }

  look = "{number}  {side_of(rock).name.pad_end(5)} {reach_of(rock).name.pad_end(6)}"
  gist = testimony.gist(evidence.sights[rock])
  spot = @placing(fete, rock) else return "{look}  {gist}"
  alibi = if fete.claimant(spot) is some(guest) { " [{guest.villager.surname}]" } else { "" }
  place = "{spot.direction.letters.pad_end(2)} {fete.garden.landmark_at(spot).title}"
  "{look}  {gist.pad_end(20)} -> {place}{alibi}"
}

pub fn Notebook.spell_page(self, evidence: Evidence, spell: Spell) -> Text {
  scuff = match (@has_scuff[spell], evidence.scuffs[spell]) {
    (false, _) => "not inspected"
    (true, none) => "trampled"
    (true, some(axis)) => "{axis.end.letters}-{axis.end.opposite().letters}"
  }

  facing = @bearings[spell]?.word else "?"
  rocks = evidence.fete.rocks_in(spell).map(rock => @rock_line(evidence, rock))
  "SPELL {spell + 1}   scuff: {scuff}   facing: {facing}\n{rocks.join("\n")}"
}

pub fn Notebook.lineup(self, fete: Fete) -> Text {
  var lines = List<Text>()
  for at, guest in fete.guests {
    standing = if @first_crossing(at) is some(rock) {
      "crossed off by rock {rock + 1}"
    } else {
      "suspect"
    }

    lines.push(
      guest.villager.full_name().pad_end(18)
        + guest.height.name.pad_end(7)
        + "{guest.boots.name} boots".pad_end(14)
        + guest.habit.name.pad_end(10)
        + standing
    )
  }

  lines.join("\n")
}

pub fn Notebook.show(self, evidence: Evidence) -> Text {
  var lines = List<Text>()
  for spell in 0..spell_count {
    lines.push(@spell_page(evidence, spell))
    if spell == bump_count { continue }
    turn = if @has_bump[spell] {
      testimony.turn_words(evidence.spins[spell])
    } else {
      "(not asked)"
    }

    lines.push("      ~ bump {spell + 1}: {turn}")
  }

  if @crossings.any(by_rock => by_rock.has(true)) { lines.push("\n{@lineup(evidence.fete)}") }
  lines.join("\n")
}

// Whether the player has heard this rock, and by the player's bearing it shows a figure that no
// packet accounts for, with a mark that this guest lacks.
pub spec fn Notebook.has_grounds(self, evidence: Evidence, guest: GuestIndex, rock: Rock) -> Bool {
  @has_rock[rock]
    and @bearings[evidence.fete.spell_of[rock]] is some(facing)
    and clears(evidence, [facing; spell_count], rock, guest)
}

// Whether every crossing-off still has its grounds, by the bearings as they are now.
pub spec fn Notebook.is_well_founded(self, evidence: Evidence) -> Bool {
  every rock in 0..rock_count, guest in 0..guest_count {
    if @crossings[rock][guest] { @has_grounds(evidence, guest, rock) }
  }
}

// Whether two cases are alike in all that the player has asked about. They may differ in any other
// glimpse, scuff or bump.
pub spec fn Notebook.cannot_tell_apart(self, one: Evidence, other: Evidence) -> Bool {
  one.fete == other.fete
    and (every rock in 0..rock_count {
      if @has_rock[rock] { one.sights[rock] == other.sights[rock] }
    })
    and (every spell in 0..spell_count {
      if @has_scuff[spell] { one.scuffs[spell] == other.scuffs[spell] }
    })
    and every bump in 0..bump_count {
      if @has_bump[bump] { one.spins[bump] == other.spins[bump] }
    }
}

pub proof fn shows_nothing_unasked(notebook: Notebook, one: Evidence, other: Evidence) {
  require notebook.cannot_tell_apart(one, other)
  claim every spell: Spell {
    notebook.spell_page(one, spell) == notebook.spell_page(other, spell)
  }

  claim notebook.lineup(one.fete) == notebook.lineup(other.fete)
  claim notebook.show(one) == notebook.show(other)
}
