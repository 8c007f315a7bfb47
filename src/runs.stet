// Names a set of rocks briefly.
import ./rocking { Rock, rock_count }

type Run { first: Rock, last: Rock }

spec fn is_in(runs: [Run], rock: Rock) -> Bool {
  any run in runs { run.first <= rock <= run.last }
}

spec fn is_open(rocks: [Rock], at: Int) -> Bool {
  0 < at < rock_count and rocks.has(at - 1) and rocks.has(at)
}

// Returns the unbroken runs among these rocks, earliest first.
fn runs_of(rocks: [Rock]) -> List<Run> {
  // A denial names every rock that he looked in, and no other.
  claim every rock: Rock { rocks.has(rock) == is_in(result, rock) }

  claim every run in result { run.first <= run.last }

  var runs = List<Run>(), first: Rock = 0
  for rock in 0..rock_count {
    // A run is open if it goes on from the last rock to this one. The others are all in the list.
    invariant if is_open(rocks, rock) { first < rock }
    invariant every other: Rock {
      (other < rock and rocks.has(other))
        == (is_in(runs, other) or (is_open(rocks, rock) and first <= other < rock))
    }

    if not rocks.has(rock) { continue }
    if rock == 0 or not rocks.has(rock - 1) { first = rock }
    if rock == rock_count - 1 or not rocks.has(rock + 1) { runs.push(Run { first, last: rock }) }
  }

  runs
}

fn Run.words(self) -> Text {
  if @first == @last { "rock {@first + 1}" } else { "rocks {@first + 1} to {@last + 1}" }
}

pub fn named(rocks: [Rock]) -> Text { runs_of(rocks).map(run => run.words()).join(" or ") }

expect named([17, 4, 0, 5, 4]) == "rock 1 or rocks 5 to 6 or rock 18"
