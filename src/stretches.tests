import ./sample

fn parts_in(line: Str, usual: Counted) -> List<Part> {
  fete = sample.afternoon().fete
  parts_of(stretches_in(Wording.of(line), usual, fete), fete)
}

expect parts_in("the 2nd, 11 or twelfth of three", :rock)
  == [:rock(1), :rock(10), :rock(11), :rock(2)]

expect parts_in("at 2:30, or four o'clock?", :spell) == [:rock(3), :rock(12)]
expect parts_in(each("look at 3", "the third one"), :rock) == [:rock(2)]
expect parts_in(each("a quarter past two", "at five"), :rock) fails NoSuchTime {}
expect parts_in("rock twenty-one", :rock) fails Counted.rock
expect parts_in("2:30 and 16:50", :rock) == [:rock(3), :rock(17)]
expect parts_in(each("2:35", "5:00", "2:60", "at eight ten"), :rock) fails NoSuchTime {}
