import ./asking { request_for }
import ./guests { guest_count }
import ./sample
import ./typing { slips_of }

test "only a bare word quits" {
  expect request_for(each("quit", " Exit! ")) == :quit
  expect request_for("why not quit?") != :quit
}

test "a spell can be named for its scuff or its bearing, and half an order is told the form" {
  expect request_for("inspect the scuffs") == :scuffs([0, 1, 2, 3, 4, 5])
  expect request_for("look at the scuff from spell 2") == :scuffs([1])
  expect request_for(each("face 2 ne", "Spell two faced north-east.")) == :pencil(1, :north_east)
  expect request_for("face 2 to the north") == :pencil(1, :north)
  expect request_for("erase 2") == :pencil(1, none)
  expect request_for(each("face 2", "face north", "face 1 2 n", "face rock 2 n")) == :pencil_what
  expect request_for("face 7 n") == :no_such(:spell)
  expect request_for("in spell 2, did you face north?") is not :pencil(_, _)
}

test "an accusation names one guest" {
  line = each("accuse burdock", "I accuse Major Burdock of theft!", "Accuse the Major.")
  expect request_for(line) == :accuse(2)
}

test "nothing doubtful counts as an accusation" {
  line = each(
    "accuse",
    "accuse plumb?",
    "should I accuse plumb",
    "don't accuse plumb",
    "accuse not plumb",
    "accuse plumb or thrift",
    "accuse major plumb",
    "accuse plum",
    "accuse medlar",  // who isn't at this fête
    "accuse mrs",
    "accuse burdock of, no wait, tansy",
    "accuse major of course not",
  )
  expect request_for(line) == :accuse_whom
  expect request_for("it was plumb") == :packets_of([0])
}

test "a confrontation names a guest as an accusation does, and then a rock" {
  name = each("burdock", "major", "Major Burdock", "the major", "THE MAJOR BURDOCK")
  rock = each("with rock 5", "with 5", "rock 5", "5", "with rock five.", "- rock 5!")
  expect request_for("confront {name} {rock}") == :confront(2, 4)
}

test "a confrontation's rock has to be in range" {
  expect request_for("confront Mr. Sorrel 1") == :confront(5, 0)
  expect request_for("confront sorrel 18") == :confront(5, 17)
  expect request_for("confront sorrel {each("0", "19", "99999999999999999999")}") == :no_such(:rock)
}

test "any other line that begins with confront is told the form" {
  line = each(
    "confront",
    "confront 5",
    "confront the with rock 5",
    "confront burdock with rock",
    "confront burdock rock with 5",
    "confront burdock with rock 5?",
    "confront burdock's 5",
    "confront burdock with rocks 5 and 6",
    "confront burdock 5-6",
    "confront burdock with spell 2",
    "confront burdock with 2:40",
    "confront burdock and tansy 5",
    "confront major plumb 5",
    "confront mr 5",
    "confront medlar 5",  // who isn't at this fête
    "confront medlar 19",
    "confront burdock of theft 5",
    "confront and accuse burdock",
    "confront help",
    "  Confront hint",
    "confronting burdock with rock 5",
  )
  expect request_for(line) == :confront_whom
}

test "no slip of one key confronts another guest, or gives another order" {
  meant = each(0..guest_count)
  villager = sample.afternoon().fete.guests[meant].villager
  for name in [villager.surname, villager.title, villager.full_name()[..]] {
    for slip in slips_of("confront {name} with rock 5") {
      asked = request_for(slip)
      expect asked is not (:accuse(_) | :quit | :pencil(_, _) | :carry(_, _))
      if asked is :confront(guest, rock) { expect (guest, rock) == (meant, 4) }
    }
  }
}

test "a carry names two spells" {
  (from, to) = (each("1", "spell 1", "one", "Spell One,"), each("2", "spell 2", "two.", "2nd!"))
  expect request_for("{each("carry", " CARRY:")} {from} to {to}") == :carry(0, 1)
  expect request_for("carry 6 to 5") == :carry(5, 4)
}

test "both of a carry's spells have to be in range" {
  (good, bad) = (each("1", "6"), each("0", "7", "spell twenty", "99999999999999999999"))
  expect request_for("carry {each("{good} to {bad}", "{bad} to {good}", "{bad} to {bad}")}")
    == :no_such(:spell)
}

test "any other line whose first word is carry is told the form" {
  line = each(
    "carry to",
    "carry 1 to",
    "carry to 2",
    "carry 1 2",
    "carry 1-2",
    "carry 7",
    "carry 1 to 2?",
    "carry 1 to 7?",
    "carry 1 to (2)",
    "carry 1 to 2 please",
    "carry from 1 to 2",
    "carry spells 1 to 2",
    "carry spell spell 1 to 2",
    "carry spell to spell",
    "carry rock 1 to 2",
    "carry 1 to 2:10",
    "carry 1 on to 2",
    "carry onward",
    "carry and accuse burdock",
    "carry help",
    "  Carry hint",
  )
  expect request_for(line) == :carry_what
}

test "carry on is a question, and so is a line that has carry later" {
  expect request_for(each("carry on", "Carry on!", "carry on?")) == :unclear
  expect request_for("carry on with rock 3") == :rocks([2])
  expect request_for("Carry on, what happened next?") == :next
  expect request_for("carry on 1 to 2") == :rocks([0, 1])
  expect request_for(each("did anyone carry a sack?", "carrying a sack")) == request_for("a sack")
}

test "no slip of one key carries between other spells, or gives another order" {
  for slip in slips_of(each("carry 2 to 3", "carry spell two to spell three")) {
    asked = request_for(slip)
    expect asked is not (:accuse(_) | :quit | :pencil(_, _) | :confront(_, _))
    if asked is :carry(from, to) { expect (from, to) == (1, 2) }
  }
}
