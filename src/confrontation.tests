// Confrontations that a player tried, and the answers to them, word for word.
import ./detective { ask }
import ./inquiry { Inquiry }
import ./mystery { deal }
import ./sample

test "a confrontation needs a guest, and a figure that has been heard of and placed" {
  var inquiry = Inquiry(deal(7).evidence)
  expect ask(edit inquiry, "confront tansy with rock 5") == "You haven't heard rock 5."
  expect ask(edit inquiry, "confront tansy with rock 1") == "You haven't heard rock 1."
  _ = ask(edit inquiry, "rock 1")
  expect ask(edit inquiry, "confront tansy 1") == "Rock 1 shows nobody."
  _ = ask(edit inquiry, "rock 5")
  expect ask(edit inquiry, "confront lady tansy with 5") == "Pencil in spell 2 first."
  _ = ask(edit inquiry, "face 2 south-west")
  expect ask(edit inquiry, "confront burdock with rock 19")
    == "The rocks are numbered from 1 to 18."
  expect ask(edit inquiry, "confront burdock")
    == "Give one guest and one rock, as in: confront NAME with rock 5"
  expect ask(edit inquiry, "confront burdock with rock 5?")
    == "Give one guest and one rock, as in: confront NAME with rock 5"
  expect ask(edit inquiry, "confront plumb with rock 5")
    == "Give one guest and one rock, as in: confront NAME with rock 5"
  expect ask(edit inquiry, "confront mr with rock 5")
    == "Give one guest and one rock, as in: confront NAME with rock 5"
  expect ask(edit inquiry, "lineup") == """
    Professor Yarrow  tall   red boots     trailing  suspect
    Mr Sorrel         short  green boots   twining   suspect
    Major Burdock     short  red boots     trailing  suspect
    Miss Thrift       short  red boots     twining   suspect
    Lady Tansy        tall   green boots   trailing  suspect
    Farmer Borage     tall   green boots   twining   suspect
    """
}

test "a packet accounts for the figure, or the guest is crossed off, or droops" {
  var inquiry = Inquiry(deal(7).evidence)
  _ = ask(edit inquiry, "spell 2")
  _ = ask(edit inquiry, "face 2 south-west")
  expect ask(edit inquiry, "confront sorrel with rock 6")
    == `The constable shakes his head. "Professor Yarrow's packet accounts for that."`
  expect ask(edit inquiry, "confront major rock 5") == """
    "Someone in green boots? Read my packet," says Major Burdock, and is crossed
    off.
    """

  expect ask(edit inquiry, "confront tansy with rock 5")
    == `Lady Tansy droops. "One does not move. People come to one."`
  expect ask(edit inquiry, "confront borage 5")
    == `Farmer Borage droops. "Stood there. Kept on standing there."`
  expect ask(edit inquiry, "notes") == """
    SPELL 1   scuff: not inspected   facing: ?
       1  (not asked)
       2  (not asked)
       3  (not asked)
       4  (not asked)
          ~ bump 1: (not asked)
    SPELL 2   scuff: not inspected   facing: south-west
       5  left  lawn    green boots          -> NW bucket
       6  right lawn    red boots            -> SE gnome [Yarrow]
       7  left  stalls  hairy heads          -> NW coconut shy
          ~ bump 2: three eighths of a turn, one way or the other
    SPELL 3   scuff: not inspected   facing: ?
       8  (not asked)
       9  (not asked)
      10  (not asked)
          ~ bump 3: (not asked)
    SPELL 4   scuff: not inspected   facing: ?
      11  (not asked)
      12  (not asked)
      13  (not asked)
          ~ bump 4: (not asked)
    SPELL 5   scuff: not inspected   facing: ?
      14  (not asked)
      15  (not asked)
          ~ bump 5: (not asked)
    SPELL 6   scuff: not inspected   facing: ?
      16  (not asked)
      17  (not asked)
      18  (not asked)

    Professor Yarrow  tall   red boots     trailing  suspect
    Mr Sorrel         short  green boots   twining   suspect
    Major Burdock     short  red boots     trailing  crossed off by rock 5
    Miss Thrift       short  red boots     twining   suspect
    Lady Tansy        tall   green boots   trailing  suspect
    Farmer Borage     tall   green boots   twining   suspect
    """
}

test "the lineup gives the lowest rock that crosses each guest off" {
  var inquiry = Inquiry(deal(7).evidence)
  _ = ask(edit inquiry, "rock 5")
  _ = ask(edit inquiry, "rock 12")
  _ = ask(edit inquiry, "rock 17")
  _ = ask(edit inquiry, "face 2 south-west")
  _ = ask(edit inquiry, "face 4 north-west")
  _ = ask(edit inquiry, "face 6 north-east")
  expect ask(edit inquiry, "confront yarrow 5") == """
    "Someone in green boots? Read my packet," says Professor Yarrow, and is
    crossed off.
    """

  expect ask(edit inquiry, "confront sorrel 17")
    == `"Someone tall? Read my packet," says Mr Sorrel, and is crossed off.`
  expect ask(edit inquiry, "confront burdock 17")
    == `"Someone tall? Read my packet," says Major Burdock, and is crossed off.`
  expect ask(edit inquiry, "confront burdock 5") == """
    "Someone in green boots? Read my packet," says Major Burdock, and is crossed
    off.
    """

  expect ask(edit inquiry, "confront thrift 12") == """
    "Someone of a trailing habit? Read my packet," says Miss Thrift, and is
    crossed off.
    """

  expect ask(edit inquiry, "confront borage 12") == """
    "Someone of a trailing habit? Read my packet," says Farmer Borage, and is
    crossed off.
    """

  expect ask(edit inquiry, "confront yarrow 12")
    == `Professor Yarrow droops. "My displacement was, strictly, nil."`
  expect ask(edit inquiry, "lineup") == """
    Professor Yarrow  tall   red boots     trailing  crossed off by rock 5
    Mr Sorrel         short  green boots   twining   crossed off by rock 17
    Major Burdock     short  red boots     trailing  crossed off by rock 5
    Miss Thrift       short  red boots     twining   crossed off by rock 12
    Lady Tansy        tall   green boots   trailing  suspect
    Farmer Borage     tall   green boots   twining   crossed off by rock 12
    """
}

test "the lineup's columns are the same in another case" {
  var inquiry = Inquiry(deal(15).evidence)
  expect ask(edit inquiry, "lineup") == """
    Miss Thrift       short  green boots   twining   suspect
    Madame Vetch      tall   yellow boots  bushy     suspect
    Reverend Plumb    short  yellow boots  twining   suspect
    Mrs Medlar        tall   green boots   bushy     suspect
    Doctor Comfrey    short  green boots   bushy     suspect
    Mr Sorrel         tall   yellow boots  twining   suspect
    """

  _ = ask(edit inquiry, "rock 2")
  _ = ask(edit inquiry, "face 1 north-west")
  expect ask(edit inquiry, "confront miss thrift with rock 2")
    == `Miss Thrift droops. "I never stirred. One might miss something."`
  expect ask(edit inquiry, "confront madame vetch with rock 2") == """
    "Someone in green boots? Read my packet," says Madame Vetch, and is crossed
    off.
    """

  expect ask(edit inquiry, "confront reverend plumb with rock 2") == """
    "Someone in green boots? Read my packet," says Reverend Plumb, and is crossed
    off.
    """

  expect ask(edit inquiry, "confront mrs medlar with rock 2")
    == `Mrs Medlar droops. "I stayed put, and minded my own business."`
  expect ask(edit inquiry, "confront doctor comfrey with rock 2")
    == `Doctor Comfrey droops. "Stuck there, being shown people's knees."`
  expect ask(edit inquiry, "confront mr sorrel with rock 2")
    == `"Someone in green boots? Read my packet," says Mr Sorrel, and is crossed off.`
  expect ask(edit inquiry, "lineup") == """
    Miss Thrift       short  green boots   twining   suspect
    Madame Vetch      tall   yellow boots  bushy     crossed off by rock 2
    Reverend Plumb    short  yellow boots  twining   crossed off by rock 2
    Mrs Medlar        tall   green boots   bushy     suspect
    Doctor Comfrey    short  green boots   bushy     suspect
    Mr Sorrel         tall   yellow boots  twining   crossed off by rock 2
    """
}

test "changing or erasing a bearing cancels its crossings-off for good" {
  var inquiry = Inquiry(deal(7).evidence)
  _ = ask(edit inquiry, "rock 5")
  _ = ask(edit inquiry, "rock 17")
  _ = ask(edit inquiry, "face 2 south-west")
  _ = ask(edit inquiry, "face 6 north-east")
  expect ask(edit inquiry, "confront thrift 5") == """
    "Someone in green boots? Read my packet," says Miss Thrift, and is crossed
    off.
    """

  expect ask(edit inquiry, "confront yarrow 5") == """
    "Someone in green boots? Read my packet," says Professor Yarrow, and is
    crossed off.
    """

  expect ask(edit inquiry, "confront burdock 5") == """
    "Someone in green boots? Read my packet," says Major Burdock, and is crossed
    off.
    """

  expect ask(edit inquiry, "confront burdock 17")
    == `"Someone tall? Read my packet," says Major Burdock, and is crossed off.`
  expect not ask(edit inquiry, "face 2 south-west").contains("Back under")
  expect ask(edit inquiry, "lineup") == """
    Professor Yarrow  tall   red boots     trailing  crossed off by rock 5
    Mr Sorrel         short  green boots   twining   suspect
    Major Burdock     short  red boots     trailing  crossed off by rock 5
    Miss Thrift       short  red boots     twining   crossed off by rock 5
    Lady Tansy        tall   green boots   trailing  suspect
    Farmer Borage     tall   green boots   twining   suspect
    """

  expect ask(edit inquiry, "face 2 north-east") == """
    You pencil it in.

    SPELL 2   scuff: not inspected   facing: north-east
       5  left  lawn    green boots          -> SE gnome [Yarrow]
       6  (not asked)
       7  (not asked)

    Back under suspicion: Professor Yarrow and Miss Thrift.
    """

  _ = ask(edit inquiry, "face 2 south-west")
  expect ask(edit inquiry, "lineup") == """
    Professor Yarrow  tall   red boots     trailing  suspect
    Mr Sorrel         short  green boots   twining   suspect
    Major Burdock     short  red boots     trailing  crossed off by rock 17
    Miss Thrift       short  red boots     twining   suspect
    Lady Tansy        tall   green boots   trailing  suspect
    Farmer Borage     tall   green boots   twining   suspect
    """

  expect ask(edit inquiry, "erase 6") == """
    You rub it out.

    SPELL 6   scuff: not inspected   facing: ?
      16  (not asked)
      17  left  hedge   someone tall
      18  (not asked)

    Back under suspicion: Major Burdock.
    """

  expect ask(edit inquiry, "notes") == """
    SPELL 1   scuff: not inspected   facing: ?
       1  (not asked)
       2  (not asked)
       3  (not asked)
       4  (not asked)
          ~ bump 1: (not asked)
    SPELL 2   scuff: not inspected   facing: south-west
       5  left  lawn    green boots          -> NW bucket
       6  (not asked)
       7  (not asked)
          ~ bump 2: (not asked)
    SPELL 3   scuff: not inspected   facing: ?
       8  (not asked)
       9  (not asked)
      10  (not asked)
          ~ bump 3: (not asked)
    SPELL 4   scuff: not inspected   facing: ?
      11  (not asked)
      12  (not asked)
      13  (not asked)
          ~ bump 4: (not asked)
    SPELL 5   scuff: not inspected   facing: ?
      14  (not asked)
      15  (not asked)
          ~ bump 5: (not asked)
    SPELL 6   scuff: not inspected   facing: ?
      16  (not asked)
      17  left  hedge   someone tall
      18  (not asked)
    """
}

test "a confrontation that crosses nobody off changes nothing" {
  var inquiry = Inquiry(sample.clues())
  for line in ["rocks 4 to 9", "face 2 east", "rock 1", "hint"] { _ = ask(edit inquiry, line) }
  before = inquiry
  _ = ask(
    edit inquiry,
    each(
      "confront thrift 2",   // unheard
      "confront thrift 1",   // nobody
      "confront thrift 9",   // no bearing
      "confront thrift 4",   // accounted for
      "confront burdock 5",  // droops
      "confront thrift 19",
      "confront thrift 5?",
      "confront hint",
    ),
  )
  expect inquiry == before
}
