// Names a set of rocks briefly.
import ./rocking { Rock, rock_count }

type Run { first: Rock, last: Rock }

// Returns the unbroken runs among these rocks, earliest first.
fn runs_of(rocks: [Rock]) -> List<Run> {
  var runs = List<Run>(), first: Rock = 0
  for rock in 0..rock_count {
    if not rocks.has(rock) { continue }
    if rock == 0 or not rocks.has(rock - 1) { first = rock }
    if rock == rock_count - 1 or not rocks.has(rock + 1) { runs.push(Run { first, last: rock }) }
  }

  runs
}

fn Run.words(self) -> Text {
  if @first == @last { "rock {@first + 1}" } else { "rocks {@first + 1} to {@last + 1}" }
}

pub fn named(rocks: [Rock]) -> Text { runs_of(rocks).map(run => run.words()).join(" or ") }

expect named([17, 4, 0, 5, 4]) == "rock 1 or rocks 5 to 6 or rock 18"
