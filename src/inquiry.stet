// The game up to the accusation. It's given only the evidence, so no reply can let the answer slip.
import ./accusation { accuses }
import ./briefing
import ./carrying
import ./compass { Direction }
import ./confrontation
import ./deduction { is_solvable }
import ./denials
import ./evidence { Bump, Evidence, Spell, bump_count, spell_count }
import ./guests { GuestIndex }
import ./hints { Hint }
import ./notebook { Notebook }
import ./packets
import ./page
import ./plan
import ./request { Request }
import ./rocking { Rock, rock_count }
import ./scuffs
import ./testimony
import ./topics { Topic, reply_to }

pub type Inquiry {
  pub readonly evidence: Evidence,
  pub readonly notebook: Notebook = Notebook(),
  pub readonly hints_taken: Int = 0,
  latest_rocks: List<Rock> = [],  // what "what do you mean?" refers to
  latest_hint: Hint? = none,
}
  claim is_solvable(@evidence)
  claim @notebook.is_well_founded(@evidence)

pub type Reply = silence | say(Text) | quit | accuse(GuestIndex)

pub fn Inquiry.new(evidence: Evidence) -> Inquiry {
  proved require is_solvable(evidence)

  Inquiry { evidence }
}

const puzzled = "Gladstone blinks, which takes some time. \"Ask me what happened next, or what I "
  + "saw, or who bumped me.\" (Or type help.)"

pub fn Inquiry.answer(edit self, line: Str) -> Reply {
  // Only an accusation counts as one, and it falls on the guest whom it names.
  claim if result is :accuse(guest) { accuses(line, @evidence.fete.guests[guest].villager) }

  // An accusation of any guest is always taken.
  claim every guest in @evidence.fete.guests {
    if accuses(line, guest.villager) { result is :accuse(_) }
  }

  // Whatever the line, a denial that names rocks is true, and has a rock to name.
  claim before denials.not_in(topic, rocks) {
    not rocks.is_empty() and every rock in rocks { not topic.covers((old @evidence).sights[rock]) }
  }

  // No question changes the case.
  claim @evidence == old @evidence

  // A line with a question mark never ends the game, or changes a bearing or who is crossed off.
  claim if line.has('?') { result is :say(_) | :silence }
  claim if line.has('?') { @notebook.bearings == old @notebook.bearings }
  claim if line.has('?') { @notebook.crossings == old @notebook.crossings }

  fete = @evidence.fete
  :say(match Request.of(line, fete) {
    :nothing => return :silence
    :quit => return :quit
    :accuse(guest) => return :accuse(guest)
    :accuse_whom => @how_to_accuse()
    :unclear => page.prose(puzzled)
    :help => briefing.help
    :hint => @hint()
    :rules => briefing.rules()
    :packets => packets.show(fete.garden, fete.guests)
    :packets_of(guests) => @find_packets(guests)
    :next => @tell_next()
    :everything => "\"One does not hurry a tortoise.\"\n\n{@tell_next()}"
    :rocks(rocks) => @tell_rocks(rocks)
    :spells(spells) => spells.map(spell => @tell_spell(spell)).join("\n\n")
    :bumps(bumps) => bumps.map(bump => @tell_bump(bump)).join("\n")
    :explain(rocks) => @explain(if rocks.is_empty() { copy @latest_rocks } else { rocks })
    :about(topics) => topics.map(topic => @tell_about(topic, none)).join("\n\n")
    :about_then(topics, rocks) => topics.map(topic => @tell_about(topic, rocks)).join("\n\n")
    :no_bumps(form) => denials.of_bumps(form)
    :remark(remark) => page.prose("\"{reply_to(remark)}\"")
    :scuffs(spells) => @inspect(spells)
    :map => plan.show(@evidence, @notebook)
    :notes => @notebook.show(@evidence)
    :lineup => @notebook.lineup(fete)
    :pencil(spell, facing) => @pencil(spell, facing)
    :pencil_what => "Give one spell and where his head pointed, as in: face 2 north-east"
    :carry(from, to) => @carry(from, to)
    :carry_what => carrying.how_to_carry
    :confront(guest, rock) => @confront(guest, rock)
    :confront_whom => confrontation.how_to_confront
    :no_such(kind) => "The {kind.name}s are numbered from 1 to {kind.count}."
    :no_such_time => denials.no_such_time
  })
}

fn Inquiry.find_packets(self, guests: [GuestIndex]) -> Text {
  fete = @evidence.fete
  noun = if guests.size == 1 { "packet" } else { "packets" }
  "Gladstone knows nobody by name, but the constable finds the {noun}.\n\n"
    + packets.show(fete.garden, guests.map(guest => fete.guests[guest]))
}

fn Inquiry.tell_rocks(edit self, rocks: [Rock]) -> Text {
  claim every rock: Rock {
    @notebook.has_rock[rock] == ((old @notebook).has_rock[rock] or rocks.has(rock))
  }

  for rock in rocks { @notebook.note_rock(rock) }
  @latest_rocks = copy rocks
  rocks.map(rock => testimony.glimpse(@evidence, rock)).join("\n")
}

fn Inquiry.tell_bump(edit self, bump: Bump) -> Text {
  @notebook.note_bump(bump)
  testimony.bump(@evidence, bump)
}

// Tells a spell's glimpses, and how it ended.
fn Inquiry.tell_spell(edit self, spell: Spell) -> Text {
  glimpses = @tell_rocks(@evidence.fete.rocks_in(spell))
  ending = if spell < bump_count {
    @tell_bump(spell)
  } else {
    "\"And then it was five o'clock. But I am saving that for the end.\""
  }

  "{glimpses}\n{ending}"
}

fn Inquiry.tell_next(edit self) -> Text {
  for spell in 0..spell_count {
    if not @notebook.has_spell(@evidence.fete, spell) { return @tell_spell(spell) }
  }

  "\"That is all that I saw. I will repeat any of it, slowly.\" (Try: spell 1)"
}

const every_rock: List<Rock> = List.filled_by(rock_count, rock => rock)

// He looks among these rocks, or among them all if the question gave no time.
fn Inquiry.tell_about(edit self, topic: Topic, among: [Rock]?) -> Text {
  // A denial is the same whatever those rocks did show, so it can't say who stood where.
  claim if every rock in (among else every_rock) { not topic.covers(@evidence.sights[rock]) } {
    result == denials.of_sight(topic, among) and identical(self, old self)
  }

  @tell_sightings(topic, among else every_rock) else denials.of_sight(topic, among)
}

// Returns none if none of these rocks showed it.
fn Inquiry.tell_sightings(edit self, topic: Topic, among: [Rock]) -> Text? {
  // He never denies a thing that he saw.
  claim (result is none) == every rock in among { not topic.covers(@evidence.sights[rock]) }

  // The notebook gains each glimpse of it among these rocks, and nothing else.
  claim every rock: Rock {
    @notebook.has_rock[rock]
      == ((old @notebook).has_rock[rock]
        or (among.has(rock) and topic.covers(@evidence.sights[rock])))
  }

  claim @notebook.has_bump == old @notebook.has_bump
    and @notebook.has_scuff == old @notebook.has_scuff

  rocks = among.filter(rock => topic.covers(@evidence.sights[rock]))
  if rocks.is_empty() { return none }

  "\"{topic.echo()}? Let me see.\"\n{@tell_rocks(rocks)}"
}

fn Inquiry.explain(edit self, rocks: [Rock]) -> Text {
  if rocks.is_empty() {
    return "\"I have not told you a glimpse yet. Ask me what happened.\""
  }

  @latest_rocks = copy rocks
  var lines: List<Text> = ["Constable Dock bends over, and considers it from between his knees."]
  for rock in rocks {
    @notebook.note_rock(rock)
    meaning = testimony.right_way_up(@evidence.sights[rock])
    lines.push(page.indented("\"Rock {rock + 1}, that'd be {meaning}.\""))
  }

  lines.join("\n")
}

fn Inquiry.inspect(edit self, spells: [Spell]) -> Text {
  for spell in spells { @notebook.note_scuff(spell) }
  scuffs.show(@evidence, spells)
}

fn Inquiry.pencil(edit self, spell: Spell, facing: Direction?) -> Text {
  before = @notebook
  @notebook.pencil(@evidence.fete, spell, facing)
  var freed = List<Text>()
  for at, guest in @evidence.fete.guests {
    if before.first_crossing(at) is not none and @notebook.first_crossing(at) is none {
      freed.push(guest.villager.full_name())
    }
  }

  done = if facing is none { "You rub it out." } else { "You pencil it in." }
  var paragraphs: List<Text> = [done, @notebook.spell_page(@evidence, spell)]
  if not freed.is_empty() {
    paragraphs.push(page.prose("Back under suspicion: {page.listed(freed, "and")}."))
  }

  paragraphs.join("\n\n")
}

fn Inquiry.carry(edit self, from: Spell, to: Spell) -> Text {
  // The second spell gets the carried bearing. If there's none, nothing changes.
  claim if carrying.outcome(@evidence, old @notebook, from, to) is :carried(facing) {
    @notebook.bearings[to] == facing
  } else {
    identical(self, old self)
  }

  // No other bearing changes.
  claim every other: Spell {
    other == to or @notebook.bearings[other] == (old @notebook).bearings[other]
  }

  // If that bearing changes, what its spell's rocks crossed off is cancelled, and nothing else is.
  claim every rock: Rock, guest: GuestIndex {
    @notebook.crossings[rock][guest]
      == ((old @notebook).crossings[rock][guest]
        and (@evidence.fete.spell_of[rock] != to
          or @notebook.bearings[to] == (old @notebook).bearings[to]))
  }

  // A bearing that was carried can be carried straight back, and comes back as it was.
  claim if carrying.outcome(@evidence, old @notebook, from, to) is :carried(_) {
    carrying.outcome(@evidence, @notebook, to, from) is :carried(back)
      and back == (old @notebook).bearings[from]
  }

  match carrying.outcome(@evidence, @notebook, from, to) {
    :refused(refusal) => refusal.words()
    :carried(facing) => @pencil(to, facing)
  }
}

fn Inquiry.confront(edit self, guest: GuestIndex, rock: Rock) -> Text {
  // This guest is crossed off by this rock if there are grounds, and nobody else is affected.
  claim every by: Rock, other: GuestIndex {
    @notebook.crossings[by][other]
      == ((old @notebook).crossings[by][other]
        or (by == rock and other == guest and (old @notebook).has_grounds(@evidence, guest, rock)))
  }

  response = confrontation.response(@evidence, @notebook, guest, rock)
  if response is :crossed_off(_) { @notebook.cross_off(guest, rock) }
  response.words(@evidence.fete.guests[guest], rock)
}

fn Inquiry.how_to_accuse(self) -> Text {
  names = @evidence.fete.guests.map(guest => copy guest.villager.surname)
  page.prose(
    "\"You only get the one go,\" says the constable. When you're sure, type accuse and one name: "
      + "{page.listed(names, "or")}."
  )
}

fn Inquiry.hint(edit self) -> Text {
  hint = hints.for_bearings(@evidence, @notebook.bearings)
  words = if @latest_hint == hint {
    "Constable Dock licks his pencil. \"{hint.full}\""
  } else {
    "Constable Dock lowers his voice. \"{hint.gentle}\" (Type hint again for more.)"
  }

  @latest_hint = hint
  @hints_taken += 1
  page.prose(words)
}
