// What the tortoise's shell left in the grass.
import ./compass { Axis }
import ./evidence { Evidence, Spell }
import ./page
import ./rocking { Ring, reach_of }

table sketch(axis: Axis) -> Str {
  :north_south => "|"
  :rising      => "/"
  :east_west   => "-"
  :falling     => `\`
}

table groove(reach: Ring) -> Str {
  :lawn   => "a faint graze"
  :stalls => "a long groove"
  :hedge  => "a deep furrow"
}

pub fn ends(axis: Axis) -> Text { "{axis.end.word} and {axis.end.opposite().word}" }

fn line(evidence: Evidence, spell: Spell) -> Text {
  axis = evidence.scuffs[spell] else return "  Spell {spell + 1}  (?)  trampled past reading"
  wildest = evidence.fete.rocks_in(spell).last() else panic("every spell has a rock")
  "  Spell {spell + 1}  ({sketch(axis)})  {groove(reach_of(wildest))}, running {ends(axis)}"
}

pub fn show(evidence: Evidence, spells: [Spell]) -> Text {
  page.prose(
    "You kneel on the lawn. Each spell of rocking left one scuff, which runs from his left to his "
      + "right, and doesn't say which was which."
  )
    + "\n\n"
    + spells.map(spell => line(evidence, spell)).join("\n")
}
