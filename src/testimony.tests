import ./sample

test "he tells a glimpse as he understood it" {
  expect glimpse(sample.clues(), 3) == """
    Rock 4 at 2:30, in spell 2
        "I tipped a little to my right, and saw green boots hanging from the lawn,
        with legs dropping out."
    """
}

test "a second look is told briefly, unless something has changed" {
  expect glimpse(sample.clues(), 11).contains("saw the same as at 3:30: round")
  expect glimpse(sample.clues(), 8).contains("saw someone whose tears")
}

test "different sights are never told alike" (one: Sight, other: Sight) {
  expect (as_he_saw_it(one) == as_he_saw_it(other)) == (one == other)
  expect (gist(one) == gist(other)) == (one == other)
  expect (right_way_up(one) == right_way_up(other)) == (one == other)
}

expect turn_words(:exactly(1)) == "an eighth of a turn to the left"
expect turn_words(:exactly(5)) == "three eighths of a turn to the right"
expect turn_words(:exactly(4)) == "half a turn"
expect turn_words(:either_way(2)) == "a quarter turn, one way or the other"
