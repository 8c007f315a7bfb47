// Reads a time of day, in figures or as people say it.
import ./rocking { Minute, rock_count }
import ./wording { cardinal_in, time_in }

type WordCount = Int where 1 <= it <= 4

// It's as it was typed, so it may be no real time, like 2:65.
pub data Time { hour: Int, minute: Int, is_pm: Bool, word_count: WordCount }

// Without pm, the hour is whichever is nearer to the fête, so 11 is in the morning and 6 isn't.
pub fn Time.of_day(self) -> Minute? {
  if @hour is not 0..=23 or @minute is not 0..=59 { return none }
  is_after_noon = @hour < 12 and (@is_pm or @hour is 1..=9)
  (if is_after_noon { @hour + 12 } else { @hour }) * 60 + @minute
}

pub fn on_the_hour(hour: Int) -> Time { Time { hour, minute: 0, is_pm: false, word_count: 1 } }

// Reads a time that starts at this word. After a noun such as "rocks", two numbers that could be
// counting it aren't a time.
pub fn time_at(words: [Text], at: Int, follows_noun: Bool) -> Time? {
  require 0 <= at < words.size

  (hour, minute, word_count) = try reading_at(words, at, follows_noun)
  is_pm = words[at..].first_items(word_count + 1).any(word => word.ends_with("pm"))
  Time { hour, minute, is_pm, word_count }
}

fn reading_at(words: [Text], at: Int, follows_noun: Bool) -> (Int, Int, WordCount)? {
  require 0 <= at < words.size

  if time_in(words[at]) is some((hour, minute)) { return (hour, minute, 1) }

  before = words.get(at - 1) else ""
  if minutes_at(words, at) is some((minutes, count))
      and hour_in(words.get(at + count + 1) else "") is some(hour) {
    if words.get(at + count) == "past" { return (hour, minutes, count + 2) }

    // "Ten to three" is a time, and "three to ten", "13 to 11" and "rocks ten to three" aren't.
    // Nor is "explain 5 to 3", since there's no rock at that time to explain.
    step = if before is "explain" | "inspect" { 10 } else { 5 }
    is_usual = minutes % step == 0 and hour <= 6 and not follows_noun
    is_time = is_usual or minutes > rock_count or before == "at"
    if words.get(at + count) == "to" and minutes > hour and is_time {
      return (hour - 1, 60 - minutes, count + 2)
    }
  }

  hour = try hour_in(words[at])
  second = words.get(at + 1) else ""
  if second is "oclock" | "pm" { return (hour, 0, 2) }
  is_listed = follows_noun or (hour > 6 and before != "at") or cardinal_in(before) is not none
  if second is "twenty" | "thirty" | "forty" | "fifty"
      or (second is "ten" | "fifteen" and not is_listed) {
    (minutes, count) = try minutes_at(words, at + 1)
    return (hour, minutes, count + 1)
  }

  is_on_the_hour = 2 <= hour <= 5 and before == "at" and words.get(at - 2) != "look"
  if is_on_the_hour { (hour, 0, 1) } else { none }
}

type Hour = Int where 0 <= it < 24
type Minutes = Int where 0 <= it < 60
type OneOrTwo = Int where 1 <= it <= 2

fn hour_in(word: Str) -> Hour? { Hour.of(try cardinal_in(word)) }

// Reads "ten" or "twenty five", and returns how many words it took.
fn minutes_at(words: [Text], at: Int) -> (Minutes, OneOrTwo)? {
  require 0 <= at <= words.size

  tens = match words.get(at) else "" {
    "quarter" => return (15, 1)
    "half" => return (30, 1)
    "twenty" => 20
    "thirty" => 30
    "forty" => 40
    "fifty" => 50
    word => return (try Minutes.of(try cardinal_in(word)), 1)
  }

  if words.get(at + 1) == "five" { (tens + 5, 2) } else { (tens, 1) }
}
