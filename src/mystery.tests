import ./deduction { Solution, is_stray }
import ./rocking { Ring }
import ./sample

test "a case that would take a guess is refused" {
  expect Mystery.of(sample.afternoon(), sample.haze) is not none

  forgetful = Haze { ..sample.haze, recalls: [:nothing; bump_count] }
  expect Mystery.of(sample.afternoon(), forgetful) is none
}

test "any number deals a solvable case, and the same one each time" (number: CaseNumber) {
  mystery = deal(number)
  truth = mystery.truth
  expect solve(mystery.evidence) == Solution { facings: truth.facings, thief: truth.thief }
  expect deal(number) == mystery
  for bump in 0..bump_count { expect truth.turn_at(bump) != 0 }

  expect truth.fete.garden.landmark_at(truth.theft.spot) == :marrow_table
  for trip in [truth.prowl, truth.theft, truth.getaway] {
    expect truth.guest_seen(trip.rock) == truth.thief
    expect is_stray(mystery.evidence, truth.facings, trip.rock)
  }
}

test "neither the order of the packets nor a position points to the thief" {
  truths = List.filled_by(300, at => deal(at + 1).truth)
  for guest in 0..6 {
    expect 30 <= truths.count(truth => truth.thief == guest) <= 70
  }

  for ring in Ring.all {
    expect 70 <= truths.count(truth => truth.fete.guests[truth.thief].position.ring == ring) <= 130
  }
}
