// The evidence in the tortoise's own words. To him the lawn is a ceiling, and the sky is below.
import ./compass { Eighths }
import ./evidence { Bump, Evidence, Fete, Sight, Spin }
import ./garden { Landmark }
import ./guests { Habit, Height, Mark }
import ./page
import ./rocking { Ring, Rock, reach_of, side_of, time_of }

table riddle(landmark: Landmark) -> Str {
  :bucket       => "a bucket whose water fell upward, drip by drip, and soaked into the lawn"
  :deckchair    => "a striped hammock that bulged up towards the lawn, for napping underneath"
  :hoop         => "a small white trapeze, with a wooden ball stuck to the grass above it"
  :gnome        => "a very small, stiff man with a fishing rod, dripping to a red point"
  :wheelbarrow  => "an iron roof with two handles, about to drive along the ceiling on one wheel"
  :molehill     => "a brown stalactite, with a pink nose poking out of the bottom"
  :marrow_table => "a great green airship in a rosette, moored to the underside of a table"
  :tea_urn      => "a silver beast spouting a hot brown fountain up into a cup"
  :coconut_shy  => "a row of hairy heads dangling from poles. One was hit, and flew up to the lawn"
  :tombola      => "a barrel that turned over and over, and so was the right way up half the time"
  :cake_stall   => "a sponge clinging beneath a plate, wearing its icing on its bottom"
  :bandstand    => "a round boat afloat on the sky, with brass noises hanging over it"
  :maypole      => "a tall jellyfish on a stick, its ribbons all reaching up for the grass"
  :puppets      => "a little hook-nosed bat in a striped cupboard, saying that's the way to do it"
  :hedge        => "a long green curtain let down from the lawn, and nobody in front of it"
}

table antics(habit: Habit) -> Str {
  :nodding  => "someone whose chin kept floating up to their chest, with a snore"
  :weeping  => "someone whose tears ran up their face and rained on the ceiling"
  :trailing => "someone tethered to the lawn by the neck, with a long woolly rope"
  :twining  => "someone clicking two sticks, while a sock grew upward out of them"
  :seeding  => "someone giving off crumbs, which rose like bubbles"
  :bushy    => "someone hanging by the feet, with their head poking out below a nest of feathers"
}

table dangle(height: Height) -> Str {
  :tall  => "someone so long that their hat dipped below the hedge and into the sky"
  :short => "someone who dangled only halfway down the hedge"
}

// Two glimpses of the same thing are always worded alike, so the words say no more than the sight.
fn as_he_saw_it(sight: Sight) -> Text {
  match sight {
    :thing(landmark) => riddle(landmark)
    :bare_table => "a table with nothing moored beneath it but a card, which said EZIRP TSRIF"
    :figure(:boots(color)) => "{color.name} boots hanging from the lawn, with legs dropping out"
    :figure(:habit(habit)) => antics(habit)
    :figure(:height(height)) => "{dangle(height)}, holding down a sack"
  }
}

// His words, cut down to fit a line of the notebook.
pub table gist(sight: Sight) -> Text {
  :thing(:bucket)          => "water falling upward"
  :thing(:deckchair)       => "striped hammock"
  :thing(:hoop)            => "small white trapeze"
  :thing(:gnome)           => "small stiff man"
  :thing(:wheelbarrow)     => "iron roof on a wheel"
  :thing(:molehill)        => "brown stalactite"
  :thing(:marrow_table)    => "green airship"
  :thing(:tea_urn)         => "hot brown fountain"
  :thing(:coconut_shy)     => "hairy heads"
  :thing(:tombola)         => "turning barrel"
  :thing(:cake_stall)      => "clinging sponge"
  :thing(:bandstand)       => "round boat"
  :thing(:maypole)         => "jellyfish"
  :thing(:puppets)         => "hook-nosed bat"
  :thing(:hedge)           => "green curtain"
  :bare_table              => "table, no airship"
  :figure(:boots(color))   => "{color.name} boots"
  :figure(:habit(habit))   => "someone {habit.name}"
  :figure(:height(height)) => "someone {height.name}"
}

table tipped(ring: Ring) -> Str {
  :lawn   => "tipped a little"
  :stalls => "swung well over"
  :hedge  => "lurched wildly"
}

pub fn glimpse(evidence: Evidence, rock: Rock) -> Text {
  how = "{tipped(reach_of(rock))} to my {side_of(rock).name}"
  sight = evidence.sights[rock]
  what = if evidence.fete.is_second_look(rock) and evidence.sights[rock - 2] == sight {
    "the same as at {time_of(rock - 2)}: {gist(sight)}"
  } else {
    as_he_saw_it(sight)
  }

  "Rock {rock + 1} at {time_of(rock)}, in spell {evidence.fete.spell_of[rock] + 1}\n"
    + page.indented("\"I {how}, and saw {what}.\"")
}

pub fn described(mark: Mark) -> Text {
  match mark {
    :boots(color) => "someone in {color.name} boots"
    :habit(habit) => "someone of a {habit.name} habit"
    :height(height) => "someone {height.name}"
  }
}

pub fn right_way_up(sight: Sight) -> Text {
  match sight {
    :thing(:hedge) => "an empty stretch of hedge"
    :thing(:marrow_table) => "the marrow table, with the marrow still on it"
    :thing(landmark) => if landmark.ring == :lawn {
      "a {landmark.title}"
    } else {
      "the {landmark.title}"
    }
    :bare_table => "the marrow table, with the marrow gone"
    :figure(mark) => described(mark)
  }
}

const passers_by: List<Text> = [
  "a Morris dancer",
  "the goat from Pets' Corner",
  "a child with a large balloon",
  "the egg-and-spoon race",
  "a runaway pram",
  "the second tuba",
  "an apologetic spaniel",
]

// Who bumped him is only decoration, which varies with the guest list.
pub fn passer_by(fete: Fete, bump: Bump) -> Text {
  passers_by[(Int(fete.guests[0].villager) + bump) % passers_by.size]
}

fn size_of(turn: Eighths) -> Str {
  match min(turn, 8 - turn) {
    0 => "a whole turn"
    1 => "an eighth of a turn"
    2 => "a quarter turn"
    3 => "three eighths of a turn"
    else => "half a turn"
  }
}

pub fn turn_words(spin: Spin) -> Text {
  match spin {
    :exactly(turn) if turn % 4 == 0 => size_of(turn)
    :exactly(turn) => "{size_of(turn)} to the {if turn < 4 { "left" } else { "right" }}"
    :toward(side) => "less than half a turn to the {side.name}"
    :either_way(turn) => "{size_of(turn)}, one way or the other"
    :unnoticed => "an unknown amount"
  }
}

pub fn bump(evidence: Evidence, number: Bump) -> Text {
  spin = evidence.spins[number]
  recollection = match spin {
    :exactly(_) => "My head swung {turn_words(spin)}."
    :toward(_) => "My head swung {turn_words(spin)}. I was too cross to measure it."
    :either_way(_) => "My head swung {turn_words(spin)}. I was too giddy to say which."
    :unnoticed => "I went indoors until it was over, and cannot say how I was spun."
  }

  "Bump {number + 1}, between spells {number + 1} and {number + 2}\n"
    + page.indented("\"I was struck by {passer_by(evidence.fete, number)}. {recollection}\"")
}
