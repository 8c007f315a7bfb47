expect TimeCue.of(Wording.of(each("rock 8", "in which spell", "2:10", "1 to 6", "after 8")))
  == :plain

expect TimeCue.of(Wording.of("boots at 8")) == :weak
expect TimeCue.of(Wording.of(each("two boots", "the first thing", "at the hedge"))) == :absent
