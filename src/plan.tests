import ./mystery { CaseNumber, deal }
import ./sample

test "the map shows the landmarks, the alibis and the glimpses that have been placed" {
  var notebook = Notebook()
  for rock in 0..rock_count { notebook.note_rock(rock) }
  for spell in [0, 2, 5] {
    notebook.pencil(sample.clues().fete, spell, sample.afternoon().facings[spell])
  }

  expect show(sample.clues(), notebook).lines() == [
    `%%%%%%%%%%%%%%%%%%%%%%%%%%%%%%%%%%%%%%%%%%%%%%%%%%%%%%%%%%%%%%%%%%%%%%%%%%%%%`,
    `% NW HEDGE                         N HEDGE                        NE HEDGE  %`,
    `%                                                                 [Sorrel]  %`,
    `%          \                          |                          /          %`,
    `%            COCONUTS              TEA URN              TOMBOLA             %`,
    `%            [Comfrey]            [Burdock]                                 %`,
    `%            8:nodding                                                      %`,
    `%                     \               |               /                     %`,
    `%                         CHAIR     GNOME     HOOP                          %`,
    `%                                  [Plumb]                                  %`,
    `%                                \    |    /                                %`,
    `%  W HEDGE     CAKES      HOOP       (G)     BUCKET     MAYPOLE    E HEDGE  %`,
    `% 16:short              [Thrift]            1:bucket               [Tansy]  %`,
    `% 18:nobody               2:red             3:bucket               17:tall  %`,
    `%                                /    |    \                                %`,
    `%                         GNOME    BUCKET     CHAIR                         %`,
    `%                     /               |               \                     %`,
    `%              PUNCH                BAND                MARROW              %`,
    `%                                                      7:marrow             %`,
    `%                                                      9:weeping            %`,
    `%          /                          |                          \          %`,
    `% SW HEDGE                         S HEDGE                        SE HEDGE  %`,
    `%%%%%%%%%%%%%%%%%%%%%%%%%%%%%%%%%%%%%%%%%%%%%%%%%%%%%%%%%%%%%%%%%%%%%%%%%%%%%`,
    `   (G) Gladstone   [Name] an alibi   4:green rock 4, placed by your bearing`,
    "",
    `   If his head points   N   NE  E   SE  S   SW  W   NW`,
    `   his left is          E   SE  S   SW  W   NW  N   NE`,
    `   his right is         W   NW  N   NE  E   SE  S   SW`,
  ]
}

test "every placed glimpse is drawn once, clear of its neighbors" (
  number: CaseNumber,
  notebook: Notebook,
) {
  evidence = deal(number).evidence
  rows = show(evidence, notebook).lines().filter(line => line.starts_with("%"))
  expect rows.all(row => row.size == plan_width)

  words = rows.flat_map(row => row.words().list())
  for rock in 0..rock_count {
    is_placed =
      notebook.has_rock[rock] and notebook.bearings[evidence.fete.spell_of[rock]] is not none
    expect words.count(word => word.starts_with("{rock + 1}:")) == if is_placed { 1 } else { 0 }
  }
}
