import ./mystery { CaseNumber, deal }
import ./sample

fn sample_mystery() -> Mystery {
  Mystery.of(sample.afternoon(), sample.haze) else panic("the sample is solvable")
}

test "every accusation gets a true verdict and the whole story" (
  number: CaseNumber,
  accused: GuestIndex,
) {
  mystery = deal(number)
  truth = mystery.truth
  text = ending(mystery, accused).replace("\n", " ")
  expect text.contains("YOU ARE RIGHT") == (accused == truth.thief)
  expect text.contains("YOU ARE WRONG") == (accused != truth.thief)
  expect text.contains("The thief is {name_of(truth, truth.thief)}.")
  for deed in ["crept up", "eased the Duchess", "stuffed that sack"] {
    expect text.count(deed) == 1
  }

  expect text.count("spun him") == 5 and text.ends_with("FLOP.")
}

test "a wrong accusation is answered with the glimpse that clears the guest" {
  expect verdict(sample_mystery(), 3).contains(
    "At 3:20 the witness saw someone of a weeping habit by the marrow table, where nobody claims "
      + "to have been. And you've picked someone of a nodding habit."
  )
}

test "a spell is retold with real names and places" {
  expect retold_spell(sample_mystery(), 1)
    == "Then a Morris dancer spun him to face east. On his right, by the north gnome, was "
      + "Reverend Plumb, rooted to the spot. At 2:40, on his left, Major Burdock crept up to the "
      + "south bucket in green boots, to see when the judges would go to tea."
}
