import ./sample

test "the sample is solved" {
  expect solve(sample.clues()) == Solution { facings: sample.afternoon().facings, thief: 2 }
}

test "a bucket has a twin, so it takes the scuff as well to fix a facing" {
  clues = sample.clues()
  expect facings_allowed(clues, [:landmark(0, :bucket)]) == [:north, :east]
  expect facings_allowed(clues, [:scuff(:east_west)]) == [:north, :south]
  expect next_step(clues, no_bearings) == Step { spell: 0, facing: :north }
}

test "a bump can be followed backward" {
  var clues = sample.clues()
  clues.scuffs[4] = none
  clues.spins[4] = :exactly(5)
  known: Bearings = [:north, :east, :north_east, :west, none, :north]
  expect next_step(clues, known) == Step { spell: 4, facing: :south_east }
}

test "only the thief's three trips are strays" {
  facings = sample.afternoon().facings
  rock = each(0..rock_count)
  expect is_stray(sample.clues(), facings, rock) == (rock is 4 | 8 | 15)
}

test "the solver doesn't guess between the two ends of a scuff" {
  var clues = sample.clues()
  clues.spins[4] = :unnoticed
  expect solve(clues) is none
}

test "the solver doesn't guess between two guests who both fit" {
  var clues = sample.clues()
  clues.sights[8] = :bare_table
  expect solve(clues) is none
}
