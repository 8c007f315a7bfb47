// A line that's nearly an order must not cost the player a bearing, or the game.
import ./detective { ask }
import ./inquiry { Inquiry }
import ./mystery { deal }
import ./sample
import ./typing { slips_of }

type Outcome = left_the_game | facing(Direction?)

// Types the line when spell 2 is pencilled in as facing west, and returns what becomes of that.
fn outcome_of(line: Str) -> Outcome {
  var inquiry = Inquiry(sample.clues())
  _ = inquiry.answer("face 2 west")
  if inquiry.answer(line) is :quit { return :left_the_game }
  :say(notes) = inquiry.answer("notes") else panic("the notebook can always be read")
  [_, _, page, ..] = notes.split_text("facing: ").list() else panic("each spell has a facing")
  :facing(Direction.all.first_where(facing => page.starts_with("{facing.word}\n")))
}

const unchanged = Outcome.facing(:west)

const examples: List<(Text, Outcome)> = [
  ("face 2 north-east", :facing(:north_east)),
  ("face south-east in spell 2", :facing(:south_east)),
  ("spell 2 faced north-west", :facing(:north_west)),
  ("in spell 2 he faced south", :facing(:south)),
  ("he was facing east in spell 2", :facing(:east)),
  ("erase 2", :facing(none)),
  ("clear spell 2", :facing(none)),
  ("rub out 2", :facing(none)),
  ("quit", :left_the_game),
  ("exit", :left_the_game),
]

test "an order is obeyed, unless it's put as a question" {
  (line, meant) = each(examples)
  expect outcome_of(each(line, " {line.upper_ascii()}.", "{line}!")) == meant
  expect outcome_of("{line}?") == unchanged
}

test "a slip of one key does what was meant, or nothing" {
  (line, meant) = each(examples)

  // Half of a direction is another direction, so a line that stops early is a different order.
  for slip in slips_of(line).filter(slip => not line.starts_with(slip)) {
    expect (slip, outcome_of(slip)) == (slip, meant) or outcome_of(slip) == unchanged
  }
}

test "one more word makes a line no order" {
  (line, _) = each(examples)
  words = line.words().list()
  extras = "not no never wasn't didn't did you if maybe or left right scuff bucket rock bump why"
  for extra in extras.words() {
    for at in 0..=words.size {
      longer = "{words[..at].join(" ")} {extra} {words[at..].join(" ")}"
      expect (longer, outcome_of(longer)) == (longer, unchanged)
    }
  }
}

test "a question is no order, with or without its question mark" {
  opening = each("in spell 2", "spell 2,", "he bumped you, and in spell 2")
  asking = each("did you face", "was he facing", "did he face", "were you facing", "what was")
  expect outcome_of("{opening} {asking} north{each("", "?")}") == unchanged
}

test "an order whose number is out of range is told the range, or the form" {
  var inquiry = Inquiry(deal(7).evidence)
  expect ask(edit inquiry, "face 7 north") == "The spells are numbered from 1 to 6."
  expect ask(edit inquiry, "erase 0") == "The spells are numbered from 1 to 6."
  expect ask(edit inquiry, "face 99999999999999999999 north")
    == "Give one spell and where his head pointed, as in: face 2 north-east"
  expect ask(edit inquiry, "carry 99999999999999999999 to 1")
    == "The spells are numbered from 1 to 6."
  expect ask(edit inquiry, "confront tansy 99999999999999999999")
    == "The rocks are numbered from 1 to 18."
}

test "pencilling and rubbing out show the spell, and a doubtful accusation is told the form" {
  var inquiry = Inquiry(deal(7).evidence)
  expect ask(edit inquiry, "in spell 2 he faced south") == """
    You pencil it in.

    SPELL 2   scuff: not inspected   facing: south
       5  (not asked)
       6  (not asked)
       7  (not asked)
    """

  expect ask(edit inquiry, "rub out 2") == """
    You rub it out.

    SPELL 2   scuff: not inspected   facing: ?
       5  (not asked)
       6  (not asked)
       7  (not asked)
    """

  expect ask(edit inquiry, "accuse tansy?") == """
    "You only get the one go," says the constable. When you're sure, type accuse
    and one name: Yarrow, Sorrel, Burdock, Thrift, Tansy or Borage.
    """

  expect inquiry.answer("quit") == :quit
}

test "a question, a negative or a misspelling leaves a bearing as it was" {
  var inquiry = Inquiry(sample.clues())
  _ = ask(edit inquiry, "face 1 south")
  _ = ask(
    edit inquiry,
    each(
      "in spell 1 did you face north",
      "in spell 1 his left was east",
      "spell 1 wasn't north",
      "spell 1 scuff runs east",
      "face 1 north no east",
      "face 1 nroth-east",
      "clear as mud, that one",
    ),
  )
  expect inquiry.notebook.bearings[0] == :south
}

test "asking about the exits, or about quitting, doesn't leave the game" {
  var inquiry = Inquiry(sample.clues())
  expect inquiry.answer(each("exits", "quit?", "bye?")) is :say(_)
}
