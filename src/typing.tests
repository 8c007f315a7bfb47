// Mistyped lines, for other tests to share.

// The lines that come of stopping early, or of dropping, adding, changing or swapping one key.
pub fn slips_of(line: Str) -> List<Text> {
  var slips = List<Text>()
  for at in 0..=line.size {
    (before, after) = (line[..at], line[at..])
    rest = after[min(1, after.size)..]
    slips.append([copy before, before + rest])
    if after.size >= 2 { slips.push("{before}{after[1..2]}{after[..1]}{after[2..]}") }
    for key in "abcdefghijklmnopqrstuvwxyz .,/?!'".chars {
      slips.append(["{before}{key}{after}", "{before}{key}{rest}"])
    }
  }

  slips
}
