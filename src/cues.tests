import ./asking { request_for }
import ./detective { ask }
import ./inquiry { Inquiry }
import ./sample

expect TimeCue.of(Wording.of(each("rock 8", "in which spell", "2:10", "1 to 6", "after 8")))
  == :plain

expect TimeCue.of(Wording.of("boots at 8")) == :weak
expect TimeCue.of(Wording.of(each("two boots", "the first thing", "at the hedge"))) == :absent

test "asking outright for a hint or the map gets it" {
  expect request_for("give us a clue") == :hint
  expect request_for(
    each("hint", "a hint about the bucket", "I'm stuck", "I am so stuck!", "stuck")
  ) == :hint
  expect request_for(
    each("clue", "give me a clue", "any clues?", "can I have another clue please?")
  ) == :hint
  expect request_for(each("is the bucket on the map?", "garden", "show the plan", "compass"))
    == :map
}

test "with anything else, inspect shows the scuffs" {
  expect request_for(
    "inspect {each("", "the lawn", "the grass", "the stalls", "green boots", "a dog")}"
  ) == :scuffs([0, 1, 2, 3, 4, 5])
  expect request_for(
    each("inspect 2", "inspect spell 2", "inspect the scuff by the hedge in spell 2")
  ) == :scuffs([1])
}

test "a question that only has the word stuck or clue in it gives no bearing away" {
  var inquiry = Inquiry(sample.clues())
  line = each("what was stuck to the grass?", "are the scuffs a clue?")
  for _ in 0..2 {
    expect not ask(edit inquiry, line).contains("Constable Dock")
  }
}
