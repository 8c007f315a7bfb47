// A line that's nearly an order must not cost the player a bearing, or the game.
import ./compass { Direction }
import ./inquiry { Inquiry }
import ./sample
import ./typing { slips_of }

type Outcome = left_the_game | facing(Direction?)

// Types the line when spell 2 is pencilled in as facing west, and returns what becomes of that.
fn outcome_of(line: Str) -> Outcome {
  var inquiry = Inquiry(sample.clues())
  _ = inquiry.answer("face 2 west")
  if inquiry.answer(line) is :quit { return :left_the_game }
  :say(notes) = inquiry.answer("notes") else panic("the notebook can always be read")
  [_, _, page, ..] = notes.split_text("facing: ").list() else panic("each spell has a facing")
  :facing(Direction.all.first_where(facing => page.starts_with("{facing.word}\n")))
}

const unchanged = Outcome.facing(:west)

const examples: List<(Text, Outcome)> = [
  ("face 2 north-east", :facing(:north_east)),
  ("face south-east in spell 2", :facing(:south_east)),
  ("spell 2 faced north-west", :facing(:north_west)),
  ("in spell 2 he faced south", :facing(:south)),
  ("he was facing east in spell 2", :facing(:east)),
  ("erase 2", :facing(none)),
  ("clear spell 2", :facing(none)),
  ("rub out 2", :facing(none)),
  ("quit", :left_the_game),
  ("exit", :left_the_game),
]

test "an order is obeyed, unless it's put as a question" {
  (line, meant) = each(examples)
  expect outcome_of(each(line, " {line.upper_ascii()}.", "{line}!")) == meant
  expect outcome_of("{line}?") == unchanged
}

test "a slip of one key does what was meant, or nothing" {
  (line, meant) = each(examples)

  // Half of a direction is another direction, so a line that stops early is a different order.
  for slip in slips_of(line).filter(slip => not line.starts_with(slip)) {
    expect (slip, outcome_of(slip)) == (slip, meant) or outcome_of(slip) == unchanged
  }
}

test "one more word makes a line no order" {
  (line, _) = each(examples)
  words = line.words().list()
  extras = "not no never wasn't didn't did you if maybe or left right scuff bucket rock bump why"
  for extra in extras.words() {
    for at in 0..=words.size {
      longer = "{words[..at].join(" ")} {extra} {words[at..].join(" ")}"
      expect (longer, outcome_of(longer)) == (longer, unchanged)
    }
  }
}

test "a question is no order, with or without its question mark" {
  opening = each("in spell 2", "spell 2,", "he bumped you, and in spell 2")
  asking = each("did you face", "was he facing", "did he face", "were you facing", "what was")
  expect outcome_of("{opening} {asking} north{each("", "?")}") == unchanged
}
