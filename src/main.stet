// witness [CASE]
//
// Plays one case, reading the player's lines from standard input.
import cli
import io
import ./briefing
import ./inquiry { Inquiry }
import ./mystery { CaseNumber, deal }
import ./page
import ./story

// A case that's picked at random has a number that's short enough to pass on to a friend.
const random_case_count = 9999

// Solve a garden fête theft by questioning a tortoise who was on his back.
data Options {
  case: CaseNumber?,  // the number of the case to play, or one at random
}

Options is cli.Cli { case as "CASE" }

fn play(number: CaseNumber) {
  // The questions and the ending are about one case.
  claim deal.calls.size <= 1
  claim before Inquiry.new(evidence) {
    last deal(number) returned dealt and dealt.evidence == evidence
  }

  claim before story.ending(told, _, _, _) { last deal(number) returned dealt and dealt == told }

  // The answer is given only for an accusation, and it's about that guest.
  claim before story.ending(_, accused, _, _) {
    last Inquiry.answer returned :accuse(guest) and guest == accused
  }

  // There's one go, and it always gets its ending.
  claim story.ending.calls.size <= 1
  claim after Inquiry.answer returned :accuse(_) { story.ending called }

  mystery = deal(number)
  var inquiry = Inquiry(mystery.evidence), input = io.stdin()
  Console.print("{briefing.opening(number)}\n")
  while input.read_line() is some(line) {
    match inquiry.answer(line.utf8_lossy()) {
      :silence => {}
      :say(text) => Console.print("\n{text}\n")
      :quit => break
      :accuse(guest) => {
        Console.print("\n{story.ending(mystery, guest, inquiry.notebook, inquiry.hints_taken)}")
        return
      }
    }
  }

  Console.print(page.prose("\nCase {number} stays open. Gladstone can wait. He is good at it."))
}

fn main() -> u8 {
  options = cli.read<Options>("witness") catch e { return cli.report(e) }
  number = options.case else (1 + Random.below(random_case_count))
  play(number) catch e { return io.report(1, "witness: {e}") }
  0
}
