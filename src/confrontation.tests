// The guests' answers in case 7, word for word.
import ./detective { ask }
import ./inquiry { Inquiry }
import ./mystery { deal }

test "a confrontation needs a guest, and a figure that has been heard of and placed" {
  var inquiry = Inquiry(deal(7).evidence)
  expect ask(edit inquiry, "confront tansy with rock 5") == "You haven't heard rock 5."
  expect ask(edit inquiry, "confront tansy with rock 1") == "You haven't heard rock 1."
  _ = ask(edit inquiry, "rock 1")
  expect ask(edit inquiry, "confront tansy 1") == "Rock 1 shows nobody."
  _ = ask(edit inquiry, "rock 5")
  expect ask(edit inquiry, "confront lady tansy with 5") == "Pencil in spell 2 first."
  _ = ask(edit inquiry, "face 2 south-west")
  expect ask(edit inquiry, "confront burdock with rock 19")
    == "The rocks are numbered from 1 to 18."
  expect ask(edit inquiry, "confront burdock")
    == "Give one guest and one rock, as in: confront NAME with rock 5"
  expect ask(edit inquiry, "confront burdock with rock 5?")
    == "Give one guest and one rock, as in: confront NAME with rock 5"
  expect ask(edit inquiry, "confront plumb with rock 5")
    == "Give one guest and one rock, as in: confront NAME with rock 5"
  expect ask(edit inquiry, "confront mr with rock 5")
    == "Give one guest and one rock, as in: confront NAME with rock 5"
}

test "a packet accounts for the figure, or the guest is crossed off, or droops" {
  var inquiry = Inquiry(deal(7).evidence)
  _ = ask(edit inquiry, "spell 2")
  _ = ask(edit inquiry, "face 2 south-west")
  expect ask(edit inquiry, "confront sorrel with rock 6")
    == `The constable shakes his head. "Professor Yarrow's packet accounts for that."`
  expect ask(edit inquiry, "confront major rock 5") == """
    "Someone in green boots? Read my packet," says Major Burdock, and is crossed
    off.
    """

  expect ask(edit inquiry, "confront tansy with rock 5")
    == `Lady Tansy droops. "One does not move. People come to one."`
  expect ask(edit inquiry, "confront borage 5")
    == `Farmer Borage droops. "Stood there. Kept on standing there."`
}
