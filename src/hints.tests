import ./deduction { no_bearings }
import ./detective { ask }
import ./inquiry { Inquiry }
import ./mystery { CaseNumber, deal }
import ./sample
import ./villagers { Villager }
import ./wording { Wording }

test "a hint names the clues first, and then spells them out" {
  expect for_bearings(sample.clues(), no_bearings) == Hint {
    gentle: "You can settle spell 1 from its scuff and rock 1.",
    full: "Take spell 1. The scuff runs east and west, so in this spell his head pointed north or "
      + "south. Rock 1, to his left, showed a bucket, so in this spell his head pointed north or "
      + "east. I'd write: face 1 north",
  }
}

test "a wrong bearing is pointed out" {
  expect for_bearings(sample.clues(), [:south, none, none, none, none, none]).gentle
    .starts_with("I don't like your bearing for spell 1. Being on his back swaps his sides, mind.")
}

test "the last hint lists the strays, and leaves the naming to the player" {
  expect for_bearings(sample.clues(), [:north, :east, :north_east, :west, :south_east, :north]).full
    == "No packet accounts for someone in green boots by the south bucket (rock 5), someone of a "
      + "weeping habit by the marrow table (rock 9) or someone short by the west hedge (rock 16). "
      + "Which one guest is all of those?"
}

test "hints lead from any bearings to the true ones" (number: CaseNumber, start: Bearings) {
  mystery = deal(number)
  var bearings = start
  for _ in 0..spell_count {
    (_, some(advice)) = for_bearings(mystery.evidence, bearings).full.cut_text("face ") else break
    (digit, some(word)) = advice.cut(' ') else panic("a hint ends with a spell and a direction")
    spell = (digit.to_int() else panic("a spell is a number")) - 1
    expect word == mystery.truth.facings[spell].word
    bearings[spell] = mystery.truth.facings[spell]
  }

  for spell in 0..spell_count { expect bearings[spell] == mystery.truth.facings[spell] }
  expect for_bearings(mystery.evidence, bearings).gentle.starts_with("All six bearings look right")
}

// Returns the hint at each point on the way from these bearings to the true ones.
fn hints_from(
  evidence: Evidence,
  start: Bearings,
  facings: [Direction; spell_count],
) -> List<Hint> {
  var bearings = start, given: List<Hint> = [for_bearings(evidence, start)]
  for spell in 0..spell_count {
    bearings[spell] = facings[spell]
    given.push(for_bearings(evidence, bearings))
  }

  given
}

test "no hint names a guest, or changes with the guests' names or order" (
  number: CaseNumber,
  start: Bearings,
) {
  mystery = deal(number)
  given = hints_from(mystery.evidence, start, mystery.truth.facings)
  for hint in given {
    words = Wording.of("{hint.gentle} {hint.full}")
    expect not Villager.all.any(villager => words.names(villager))
  }

  var disguised = copy mystery.evidence
  disguised.fete.guests.reverse()
  for edit guest in disguised.fete.guests { guest.villager = :vetch }
  expect hints_from(disguised, start, mystery.truth.facings) == given
}

test "a hint's reasons are true, and leave just the bearing that it gives" (
  number: CaseNumber,
  start: Bearings,
) {
  mystery = deal(number)
  facings = mystery.truth.facings
  for hint in hints_from(mystery.evidence, start, facings) {
    (reasons, some(advice)) = hint.full.cut_text(" I'd write: face ") else continue
    spell = (advice[..1].to_int() else panic("a spell is a number")) - 1
    choices = reasons.split_text("his head pointed ")
      .list()[1..]
      .map(rest => rest.cut('.').0.replace(",", ""))
    left = Direction.all.filter(facing => choices.all(words => words.words().has(facing.word)))
    expect left == [facings[spell]] and advice[2..] == facings[spell].word
  }
}

test "the map follows a wrong bearing until the hints put it right" {
  var inquiry = Inquiry(deal(7).evidence)
  expect ask(edit inquiry, "spell 1") == """
    Rock 1 at 2:00, in spell 1
        "I tipped a little to my left, and saw a striped hammock that bulged up
        towards the lawn, for napping underneath."
    Rock 2 at 2:10, in spell 1
        "I tipped a little to my right, and saw green boots hanging from the lawn,
        with legs dropping out."
    Rock 3 at 2:20, in spell 1
        "I tipped a little to my left, and saw the same as at 2:00: striped
        hammock."
    Rock 4 at 2:30, in spell 1
        "I tipped a little to my right, and saw the same as at 2:10: green boots."
    Bump 1, between spells 1 and 2
        "I was struck by a Morris dancer. My head swung three eighths of a turn to
        the right."
    """

  expect ask(edit inquiry, "face 1 south") == """
    You pencil it in.

    SPELL 1   scuff: not inspected   facing: south
       1  left  lawn    striped hammock      -> W  bucket [Tansy]
       2  right lawn    green boots          -> E  deckchair
       3  left  lawn    striped hammock      -> W  bucket [Tansy]
       4  right lawn    green boots          -> E  deckchair
    """

  expect ask(edit inquiry, "map") == """
    %%%%%%%%%%%%%%%%%%%%%%%%%%%%%%%%%%%%%%%%%%%%%%%%%%%%%%%%%%%%%%%%%%%%%%%%%%%%%
    % NW HEDGE                         N HEDGE                        NE HEDGE  %
    %                                                                 [Sorrel]  %
    %          \\                          |                          /          %
    %            COCONUTS               BAND                MAYPOLE             %
    %                                 [Burdock]                                 %
    %                     \\               |               /                     %
    %                        BUCKET     MOLE      CHAIR                         %
    %                                \\    |    /                                %
    %  W HEDGE    TEA URN    BUCKET      (G)      CHAIR     TOMBOLA    E HEDGE  %
    %                        [Tansy]             2:green                        %
    %                        1:chair             4:green                        %
    %                        3:chair                                            %
    %                                /    |    \\                                %
    %                         MOLE      GNOME     GNOME                         %
    %                                           [Yarrow]                        %
    %                     /               |               \\                     %
    %             MARROW                PUNCH                CAKES              %
    %                                 [Thrift]                                  %
    %          /                          |                          \\          %
    % SW HEDGE                         S HEDGE                        SE HEDGE  %
    %                                 [Borage]                                  %
    %%%%%%%%%%%%%%%%%%%%%%%%%%%%%%%%%%%%%%%%%%%%%%%%%%%%%%%%%%%%%%%%%%%%%%%%%%%%%
       (G) Gladstone   [Name] an alibi   4:green rock 4, placed by your bearing

       If his head points   N   NE  E   SE  S   SW  W   NW
       his left is          E   SE  S   SW  W   NW  N   NE
       his right is         W   NW  N   NE  E   SE  S   SW
    """

  expect ask(edit inquiry, "hint") == """
    Constable Dock lowers his voice. "I don't like your bearing for spell 1. Being
    on his back swaps his sides, mind. You can settle spell 1 from its scuff and
    rock 1." (Type hint again for more.)
    """

  expect ask(edit inquiry, "hint") == """
    Constable Dock licks his pencil. "I don't like your bearing for spell 1. Being
    on his back swaps his sides, mind. Take spell 1. The scuff runs east and west,
    so in this spell his head pointed north or south. Rock 1, to his left, showed
    a deckchair, so in this spell his head pointed north or north-west. I'd write:
    face 1 north"
    """

  expect ask(edit inquiry, "face 1 north") == """
    You pencil it in.

    SPELL 1   scuff: not inspected   facing: north
       1  left  lawn    striped hammock      -> E  deckchair
       2  right lawn    green boots          -> W  bucket [Tansy]
       3  left  lawn    striped hammock      -> E  deckchair
       4  right lawn    green boots          -> W  bucket [Tansy]
    """

  expect ask(edit inquiry, "map") == """
    %%%%%%%%%%%%%%%%%%%%%%%%%%%%%%%%%%%%%%%%%%%%%%%%%%%%%%%%%%%%%%%%%%%%%%%%%%%%%
    % NW HEDGE                         N HEDGE                        NE HEDGE  %
    %                                                                 [Sorrel]  %
    %          \\                          |                          /          %
    %            COCONUTS               BAND                MAYPOLE             %
    %                                 [Burdock]                                 %
    %                     \\               |               /                     %
    %                        BUCKET     MOLE      CHAIR                         %
    %                                \\    |    /                                %
    %  W HEDGE    TEA URN    BUCKET      (G)      CHAIR     TOMBOLA    E HEDGE  %
    %                        [Tansy]             1:chair                        %
    %                        2:green             3:chair                        %
    %                        4:green                                            %
    %                                /    |    \\                                %
    %                         MOLE      GNOME     GNOME                         %
    %                                           [Yarrow]                        %
    %                     /               |               \\                     %
    %             MARROW                PUNCH                CAKES              %
    %                                 [Thrift]                                  %
    %          /                          |                          \\          %
    % SW HEDGE                         S HEDGE                        SE HEDGE  %
    %                                 [Borage]                                  %
    %%%%%%%%%%%%%%%%%%%%%%%%%%%%%%%%%%%%%%%%%%%%%%%%%%%%%%%%%%%%%%%%%%%%%%%%%%%%%
       (G) Gladstone   [Name] an alibi   4:green rock 4, placed by your bearing

       If his head points   N   NE  E   SE  S   SW  W   NW
       his left is          E   SE  S   SW  W   NW  N   NE
       his right is         W   NW  N   NE  E   SE  S   SW
    """
}

test "with all six bearings right, the hints turn to the figures" {
  var inquiry = Inquiry(deal(7).evidence)
  expect ask(edit inquiry, "face 1 north") == """
    You pencil it in.

    SPELL 1   scuff: not inspected   facing: north
       1  (not asked)
       2  (not asked)
       3  (not asked)
       4  (not asked)
    """

  expect ask(edit inquiry, "face 2 south-west") == """
    You pencil it in.

    SPELL 2   scuff: not inspected   facing: south-west
       5  (not asked)
       6  (not asked)
       7  (not asked)
    """

  expect ask(edit inquiry, "face 3 east") == """
    You pencil it in.

    SPELL 3   scuff: not inspected   facing: east
       8  (not asked)
       9  (not asked)
      10  (not asked)
    """

  expect ask(edit inquiry, "face 4 north-west") == """
    You pencil it in.

    SPELL 4   scuff: not inspected   facing: north-west
      11  (not asked)
      12  (not asked)
      13  (not asked)
    """

  expect ask(edit inquiry, "face 5 south-east") == """
    You pencil it in.

    SPELL 5   scuff: not inspected   facing: south-east
      14  (not asked)
      15  (not asked)
    """

  expect ask(edit inquiry, "face 6 north-east") == """
    You pencil it in.

    SPELL 6   scuff: not inspected   facing: north-east
      16  (not asked)
      17  (not asked)
      18  (not asked)
    """

  expect ask(edit inquiry, "hint") == """
    Constable Dock lowers his voice. "All six bearings look right to me. Hear
    every glimpse, and then search the map for people standing where there's no
    alibi." (Type hint again for more.)
    """

  expect ask(edit inquiry, "hint") == """
    Constable Dock licks his pencil. "No packet accounts for someone in green
    boots by the north-west bucket (rock 5), someone of a trailing habit by the
    marrow table (rock 12) or someone tall by the south-east hedge (rock 17).
    Which one guest is all of those?"
    """
}

test "a hint is spelled out only when it's asked for twice" {
  var inquiry = Inquiry(sample.clues())
  expect not ask(edit inquiry, "hint").contains("north")
  expect ask(edit inquiry, "I'm stuck").contains("north")
  _ = ask(edit inquiry, "face 1 north")
  expect ask(edit inquiry, "hint").contains("You can settle spell 2")
}
