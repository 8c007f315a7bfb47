// The ways that a player can name the parts of the afternoon, for other tests to share. They count
// from 1, as the player does.

pub fn up_to(count: Size) -> List<Int> { List.filled_by(count, at => at + 1) }

pub fn from_to(one: Int, other: Int) -> List<Int> {
  up_to(max(one, other)).filter(n => n >= min(one, other))
}

pub const spelled: List<Text> = ["one", "two", "three", "four", "five", "six"]

pub const in_order: List<Text> = ["first", "second", "third", "fourth", "fifth", "sixth"]

pub fn names_of(noun: Str, number: Int, count: Int) -> List<Text> {
  var names: List<Text> = ["{noun} {number}", "{noun} number {number}"]
  if number <= 6 {
    names.append(["{noun} {spelled[number - 1]}", "the {in_order[number - 1]} {noun}"])
  }

  if number == count { names.push("the last {noun}") }
  names
}

pub fn times_of(rock: Int) -> List<Text> {
  (hours, tens) = (2 + (rock - 1) / 6, (rock - 1) % 6)
  (hour, next) = (spelled[hours - 1], spelled[hours])
  times: List<Text> = match tens {
    0 => ["{hours}", hour, "{hour} o'clock", "{hours} p.m.", "{hours}pm"]
    1 => ["ten past {hour}", "10 past {hours}", "{hour} ten"]
    2 => ["twenty past {hour}", "{hour} twenty"]
    3 => ["half past {hour}", "{hour} thirty"]
    4 => ["twenty to {next}", "{hour} forty"]
    else => ["ten to {next}", "10 to {hours + 1}", "{hour} fifty"]
  }

  times + ["{hours}:{tens}0", "{hours + 12}.{tens}0"]
}

pub fn ranges_of(one: Str, other: Str) -> List<Text> {
  ["from {one} to {other}", "{one}-{other}", "{one} – {other}", "between {one} and {other}"]
}

// Minutes after one o'clock, so that some are before his first rock and some after his last.
pub type PastOne = Int where 0 <= it <= 300

pub fn on_the_clock(minutes: PastOne) -> Text { "{1 + minutes / 60}:{(minutes % 60).zero_pad(2)}" }

pub fn minutes_at(rock: Int) -> Int { 50 + 10 * rock }

// Every way to name a moment or a stretch, with its first and last minute, as `minutes_at` counts.
pub fn moments() -> List<(Text, Int, Int)> {
  var found = List<(Text, Int, Int)>()
  for rock in 1..=18 {
    names = names_of("rock", rock, 18) + times_of(rock)
    for name in names { found.push((name, minutes_at(rock), minutes_at(rock))) }
  }

  for minutes in [0, 59, 61, 135, 229, 231, 240, 300] {
    found.push((on_the_clock(minutes), minutes, minutes))
  }

  found + [("5", 240, 240), ("8", 130, 130), ("rocks 2 to 5", 70, 100)]
}

pub fn bumps_beside(spell: Int) -> List<Int> { up_to(5).filter(n => n == spell - 1 or n == spell) }
