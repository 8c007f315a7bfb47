// Bearings that a player carried, and the answers, word for word.
import ./detective { ask }
import ./inquiry { Inquiry }
import ./mystery { CaseNumber, deal }

fn after_typing(number: CaseNumber, lines: [Str]) -> Inquiry {
  var inquiry = Inquiry(deal(number).evidence)
  for line in lines { _ = ask(edit inquiry, line) }
  inquiry
}

// Checks that the line says and does just what the order would.
fn acts_as(edit inquiry: Inquiry, line: Str, order: Str) {
  var by_hand = copy inquiry
  expect ask(edit inquiry, line) == ask(edit by_hand, order)
  expect inquiry == by_hand
}

// Returns the answer to a line that has to change nothing.
fn refusal(inquiry: Inquiry, line: Str) -> Text {
  var after = copy inquiry
  answer = ask(edit after, line)
  expect after == inquiry
  answer
}

test "a bearing is turned by the bump, and pencilled in" {
  var inquiry = after_typing(7, ["bump 1", "rock 5", "face 1 north"])
  expect ask(edit inquiry, "carry 1 to 2") == """
    You pencil it in.

    SPELL 2   scuff: not inspected   facing: south-west
       5  left  lawn    green boots          -> NW bucket
       6  (not asked)
       7  (not asked)
    """
}

test "carrying backwards undoes the swing, and half a turn is exact" {
  var inquiry = after_typing(7, ["bumps 3-4", "face 5 south-east"])
  acts_as(edit inquiry, "carry spell 5 to spell 4", "face 4 north-west")
  acts_as(edit inquiry, "carry 4 to spell 3", "face 3 east")
  acts_as(edit inquiry, "carry spell 3 to 4", "face 4 north-west")
}

test "a swing to the left is clockwise" {
  var inquiry = after_typing(4, ["bumps 4-5", "face 4 west"])
  acts_as(edit inquiry, "carry 4 to 5", "face 5 north")
  acts_as(edit inquiry, "carry 5 to 6", "face 6 north-east")
  _ = ask(edit inquiry, "face 6 north")
  acts_as(edit inquiry, "carry 6 to 5", "face 5 north-west")
}

test "a carry needs a bearing, and then a swing that he recalls exactly" {
  var inquiry = after_typing(7, ["who bumped you?"])
  expect refusal(inquiry, "carry 1 to 2") == "Pencil in spell 1 first."
  expect refusal(inquiry, "carry 2 to 3") == "Pencil in spell 2 first."
  for line in ["face 2 south-west", "scuff 3", "face 6 north-east"] { _ = ask(edit inquiry, line) }
  expect refusal(inquiry, "carry 2 to 3") == "Bump 2 doesn't settle it."
  expect refusal(inquiry, "carry 3 to 2") == "Pencil in spell 3 first."
  expect refusal(inquiry, "carry 6 to 5") == "Bump 5 doesn't settle it."
  expect refusal(after_typing(4, ["bump 1", "face 1 south-west"]), "carry 1 to 2")
    == "Bump 1 doesn't settle it."
}

test "a carry needs two neighbouring spells" {
  inquiry = after_typing(7, each([], ["who bumped you?", "face 1 north", "face 2 east"]))
  for line in ["carry", "carry 1", "carry 1 to 3", "carry 2 to 2", "carry 1 to 2 to 3"] {
    expect refusal(inquiry, line) == "Give two neighbouring spells, as in: carry 1 to 2"
  }

  for line in ["carry 6 to 7", "carry 0 to 4"] {
    expect refusal(inquiry, line) == "The spells are numbered from 1 to 6."
  }

  expect refusal(inquiry, "carry on").starts_with("Gladstone blinks")
}

test "a bump that hasn't been heard carries nothing, however well he recalls it" {
  var inquiry = after_typing(7, ["bump 3"])
  expect refusal(inquiry, "carry 1 to 2") == "Pencil in spell 1 first."
  _ = ask(edit inquiry, "face 2 south-west")
  expect refusal(inquiry, "carry 2 to 1") == "You haven't heard bump 1."
  expect refusal(inquiry, "carry 2 to 3") == "You haven't heard bump 2."
  _ = ask(edit inquiry, "spell 1")  // which ends with its bump
  acts_as(edit inquiry, "carry 2 to 1", "face 1 north")
}

test "a carry cancels a spell's crossings-off only if it changes the bearing" {
  var inquiry = after_typing(7, [
    "bump 1",
    "rock 5",
    "face 1 north",
    "face 2 south-west",
    "confront burdock with rock 5",
  ])
  acts_as(edit inquiry, "carry 1 to 2", "face 2 south-west")
  expect ask(edit inquiry, "lineup").contains("trailing  crossed off by rock 5")
  _ = ask(edit inquiry, "face 1 south")
  expect ask(edit inquiry, "carry 1 to 2") == """
    You pencil it in.

    SPELL 2   scuff: not inspected   facing: north-east
       5  left  lawn    green boots          -> SE gnome [Yarrow]
       6  (not asked)
       7  (not asked)

    Back under suspicion: Major Burdock.
    """

  expect not ask(edit inquiry, "lineup").contains("crossed off")
}
