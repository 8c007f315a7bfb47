// What comes of confronting a guest with a rock. It goes by the player's bearing, right or wrong.
import ./evidence { Evidence, Spell }
import ./guests { Guest, GuestIndex, Mark }
import ./notebook { Notebook }
import ./page
import ./rocking { Rock }
import ./testimony
import ./villagers { Villager }

pub type Response =
  | unheard
  | nobody
  | no_bearing(Spell)
  | accounted_for(Villager)  // by this guest's packet
  | crossed_off(Mark)        // which the figure has, and the guest lacks
  | droops

pub fn response(evidence: Evidence, notebook: Notebook, guest: GuestIndex, rock: Rock) -> Response {
  fete = evidence.fete
  if not notebook.has_rock[rock] { return :unheard }
  :figure(mark) = evidence.sights[rock] else return :nobody
  spot = notebook.placing(fete, rock) else return :no_bearing(fete.spell_of[rock])
  if fete.claimant(spot) is some(claimant) and claimant.mark_in(spot.ring) == mark {
    return :accounted_for(claimant.villager)
  }

  if fete.guests[guest].mark_in(spot.ring) == mark { :droops } else { :crossed_off(mark) }
}

pub fn Response.words(self, guest: Guest, rock: Rock) -> Text {
  name = guest.villager.full_name()
  page.prose(match self {
    :unheard => "You haven't heard rock {rock + 1}."
    :nobody => "Rock {rock + 1} shows nobody."
    :no_bearing(spell) => "Pencil in spell {spell + 1} first."
    :accounted_for(claimant) =>
      "The constable shakes his head. " + "\"{claimant.full_name()}'s packet accounts for that.\""
    :crossed_off(mark) => "\"{page.capitalized(testimony.described(mark))}? Read my packet,\" says "
      + "{name}, and is crossed off."
    :droops => "{name} droops. \"{guest.villager.alibi}\""
  })
}
