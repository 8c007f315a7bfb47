import ./detective { ask }
import ./inquiry { Inquiry }
import ./mystery { deal }

const readme: [u8] = embed "../README.md"

test "the example in README.md runs as shown" {
  var inquiry = Inquiry(deal(7).evidence), turns = 0
  text = readme.utf8_lossy()
  for block in text.split_text("```text").list()[1..] {
    for turn in block.cut_text("```").0.split_text("\n> ").list()[1..] {
      (line, some(answer)) = turn.cut('\n') else panic("each line has an answer")
      expect ask(edit inquiry, line) == answer.trim_end()
      turns += 1
    }
  }

  expect turns > 0
}
