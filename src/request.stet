// Works out what a line of input asks for. It's an accusation, an order or else a question.
import ./accusation { accused_in, accuses }
import ./compass { Direction }
import ./evidence { Bump, Fete, Spell }
import ./guests { GuestIndex }
import ./orders { Order, order_in }
import ./parts { Counted }
import ./questions { question }
import ./rocking { Rock }
import ./stretches { Form, NoSuchTime }
import ./topics { Remark, Topic }
import ./wording { Wording }

type SomeRocks = List<Rock> where not it.is_empty()

pub type Request =
  | nothing
  | unclear
  | quit
  | accuse(GuestIndex)
  | accuse_whom
  | help
  | rules
  | hint
  | packets
  | packets_of(List<GuestIndex>)
  | next
  | everything
  | rocks(List<Rock>)
  | spells(List<Spell>)
  | bumps(List<Bump>)
  | explain(List<Rock>)  // or the latest glimpses, if the list is empty
  | about(List<Topic>)
  | about_then(List<Topic>, SomeRocks)  // looking only in these rocks
  | no_bumps(Form?)                     // in a time of this form, or of several
  | remark(Remark)
  | scuffs(List<Spell>)
  | map
  | notes
  | lineup
  | pencil(Spell, Direction?)  // none rubs the bearing out
  | pencil_what
  | carry(Spell, Spell)  // from the first to the second
  | carry_what
  | confront(GuestIndex, Rock)
  | confront_whom
  | no_such(Counted)
  | no_such_time

// The first reading that fits is taken, so the more exact ones come first.
pub fn Request.of(line: Str, fete: Fete) -> Request {
  claim if result is :accuse(guest) { accuses(line, fete.guests[guest].villager) }
  claim every guest in fete.guests {
    if accuses(line, guest.villager) { result is :accuse(_) }
  }

  claim never panics

  if accused_in(line) is some(villager) and fete.find_guest(villager) is some(guest) {
    return :accuse(guest)
  }

  if order_in(line) is some(order) { return ordered(order, fete) }

  wording = Wording.of(line)
  if line.is_blank() { return :nothing }
  if wording.words.first() is some(opening) and opening.starts_with("confront") {
    return :confront_whom
  }

  if wording.words is ["carry", ..] and wording.words is not [_, "on", ..] { return :carry_what }
  if wording.mentions("accuse arrest") { return :accuse_whom }
  if wording.mentions("help command") or line.trim() == "?" { return :help }
  question(wording, fete) catch e {
    match e {
      Counted(kind) => :no_such(kind)
      NoSuchTime(_) => :no_such_time
    }
  }
}

fn ordered(order: Order, fete: Fete) -> Request {
  match order {
    :quit => :quit
    :pencil(some(spell), facing) => :pencil(spell, facing)
    :carry(some(from), some(to)) => :carry(from, to)
    :pencil(_, _) | :carry(_, _) => :no_such(:spell)
    :confront(villager, rock) => {
      guest = fete.find_guest(villager) else return :confront_whom
      :confront(guest, rock else return :no_such(:rock))
    }
  }
}
