import ./rocking { minute_of, time_of }

fn minute_in(words: [Text]) -> Minute? { (try time_at(words, 0, false)).of_day() }

test "the time that he gives for a rock is read as that rock's minute" {
  rock = each(0..rock_count)
  (hour, minute) = (2 + rock * 10 / 60, rock * 10 % 60)
  expect time_of(rock) == "{hour}:{minute.zero_pad(2)}"
  expect minute_in(["{hour + each(0, 12)}:{minute.zero_pad(2)}"]) == minute_of(rock)
}

expect minute_in([each("2:60", "24:00")]) is none
expect minute_in(["11:00"]) == 11 * 60 and minute_in(["11:00", "pm"]) == 23 * 60
