import ./typing { slips_of }

test "an accusation may have a title, a charge, capitals and full stops" {
  line = each(
    "accuse sorrel",
    "  ACCUSE\tSORREL\r",
    "I accuse Mr. Sorrel!",
    "I accuse Mr Sorrel of stealing the Duchess.",
  )
  expect accused_in(line) == :sorrel
}

test "every villager can be accused by name, with any charge" {
  villager = each(Villager.all)
  for name in [villager.surname, villager.full_name()[..]] {
    for charge in charges {
      expect accused_in("accuse {name} {charge.join(" ")}") == villager
    }
  }

  expected = if villager is :sorrel | :medlar { none } else { some(villager) }
  expect accused_in("accuse the {villager.title}") == expected
}

test "second thoughts, questions and unfinished lines accuse nobody" {
  line = each(
    "accuse Yarrow of, no wait, Tansy",
    "accuse major of course not",
    "accuse tansy of theft or not",
    "accuse tansy of what",
    "accuse tansy of",
    "accuse tansy the",
    "accuse tansy,",
    "accuse tansy's",
    "accuse tansy/",  // a question mark without the shift key
    "accuse tansy？",
    "¿accuse tansy",
    "accuse tansy 🤔",
    "i i accuse tansy",
  )
  expect accused_in(line) is none
}

test "no slip of one key accuses the wrong villager" {
  meant = each(Villager.all)
  for name in [meant.surname, meant.title, meant.full_name()[..]] {
    for slip in slips_of("accuse {name}") { expect (accused_in(slip) else meant) == meant }
  }
}
