// What comes of confronting a guest with a rock. It goes by the player's bearing, right or wrong.
import ./evidence { Evidence, Spell }
import ./guests { Guest, GuestIndex, Mark }
import ./mystery { Mystery }
import ./notebook { Notebook, pencil_in_first }
import ./page
import ./rocking { Rock, rock_count }
import ./testimony
import ./villagers { Villager }

pub type Response =
  | unheard
  | nobody
  | no_bearing(Spell)
  | accounted_for(Villager)  // by this guest's packet
  | crossed_off(Mark)        // which the figure has, and the guest lacks
  | droops

pub fn response(evidence: Evidence, notebook: Notebook, guest: GuestIndex, rock: Rock) -> Response {
  claim (result is :crossed_off(_)) == notebook.has_grounds(evidence, guest, rock)

  fete = evidence.fete
  if not notebook.has_rock[rock] { return :unheard }
  :figure(mark) = evidence.sights[rock] else return :nobody
  spot = notebook.placing(fete, rock) else return :no_bearing(fete.spell_of[rock])
  alibi =
    fete.guests.first_where(other => other.position == spot and other.mark_in(spot.ring) == mark)
  if alibi is some(claimant) { return :accounted_for(claimant.villager) }
  if fete.guests[guest].mark_in(spot.ring) == mark { :droops } else { :crossed_off(mark) }
}

pub const how_to_confront = "Give one guest and one rock, as in: confront NAME with rock 5"

pub fn Response.words(self, guest: Guest, rock: Rock) -> Text {
  name = guest.villager.full_name()
  page.prose(match self {
    :unheard => "You haven't heard rock {rock + 1}."
    :nobody => "Rock {rock + 1} shows nobody."
    :no_bearing(spell) => pencil_in_first(spell)
    :accounted_for(claimant) =>
      "The constable shakes his head. " + "\"{claimant.full_name()}'s packet accounts for that.\""
    :crossed_off(mark) => "\"{page.capitalized(testimony.described(mark))}? Read my packet,\" says "
      + "{name}, and is crossed off."
    :droops => "{name} droops. \"{guest.villager.alibi}\""
  })
}

// An answer follows from the notebook and the packets alone.
pub proof fn gives_nothing_away(
  notebook: Notebook,
  one: Evidence,
  other: Evidence,
  guest: GuestIndex,
  rock: Rock,
) {
  require notebook.cannot_tell_apart(one, other)
  claim response(one, notebook, guest, rock) == response(other, notebook, guest, rock)
  claim response(one, notebook, guest, rock).words(one.fete.guests[guest], rock)
    == response(other, notebook, guest, rock).words(other.fete.guests[guest], rock)
}

// A player who has heard every rock, and has every bearing right, can cross off each innocent
// guest.
pub proof fn innocents_can_be_crossed_off(mystery: Mystery, notebook: Notebook, guest: GuestIndex) {
  require guest != mystery.truth.thief
  require every rock: Rock { notebook.has_rock[rock] }
  require every spell: Spell { notebook.bearings[spell] == mystery.truth.facings[spell] }
  claim any rock in 0..rock_count {
    response(mystery.evidence, notebook, guest, rock) is :crossed_off(_)
  }
}

// A rock whose bearing is true never crosses off the thief, whatever the other bearings are.
pub proof fn thief_cannot_be_crossed_off(mystery: Mystery, notebook: Notebook, rock: Rock) {
  require notebook.bearings[mystery.truth.fete.spell_of[rock]]
    == mystery.truth.facings[mystery.truth.fete.spell_of[rock]]
  claim response(mystery.evidence, notebook, mystery.truth.thief, rock) is not :crossed_off(_)
}
