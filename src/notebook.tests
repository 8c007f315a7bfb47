import ./mystery { CaseNumber, deal }
import ./sample

test "a bearing places the glimpses that have been heard, even if it's wrong" {
  var notebook = Notebook()
  for rock in 0..2 { notebook.note_rock(rock) }
  notebook.note_scuff(0)
  notebook.pencil(sample.clues().fete, 0, :north)
  expect notebook.spell_page(sample.clues(), 0) == """
    SPELL 1   scuff: E-W   facing: north
       1  left  lawn    water falling upward -> E  bucket
       2  right lawn    red boots            -> W  croquet hoop [Thrift]
       3  (not asked)
    """

  notebook.pencil(sample.clues().fete, 0, :south)
  expect notebook.spell_page(sample.clues(), 0).contains("upward -> W  croquet hoop [Thrift]")
}

test "the notebook shows nothing that hasn't been asked for" (
  notebook: Notebook,
  number: CaseNumber,
) {
  clues = sample.clues()
  other = deal(number).evidence
  var changed = copy clues
  for rock in 0..rock_count {
    if not notebook.has_rock[rock] { changed.sights[rock] = other.sights[rock] }
  }

  for spell in 0..spell_count {
    if not notebook.has_scuff[spell] { changed.scuffs[spell] = other.scuffs[spell] }
  }

  for bump in 0..bump_count {
    if not notebook.has_bump[bump] { changed.spins[bump] = other.spins[bump] }
  }

  expect notebook.show(changed) == notebook.show(clues)
}
