// These tests run the real main on a simulated machine.
import server/scenarios { becomes_true, run_command, start_command }
import ./detective { between }

fn with_game(scene: fn()) { scenarios.run(main, autostart: false, scene) }

test "the game answers each line as it arrives" with scenarios {
  with_game(() => {
    game = start_command("7")
    expect becomes_true(1s, () => game.stdout().contains("Case 7\n"))
    game.type_text("packets\n")
    expect becomes_true(1s, () => game.stdout().count("POSITION") == 6)
    game.type_text("quit\n")
    expect game.wait_for_exit(1s) == 0
  })
}

test "the end of the input leaves the case open" with scenarios {
  with_game(() => {
    result = run_command("", input: [0xff, 0x1b, '\r', '\n'])
    expect result.exit_code == 0 and result.stderr == ""
    expect result.stdout.ends_with("stays open. Gladstone can wait. He is good at it.\n")
  })
}

test "a case number has to be a whole number from 1 up" with scenarios {
  with_game(() => {
    result = run_command(each("0", "-1", "marrow", "1 2", "99999999999999999999"))
    expect result.exit_code == 2 and result.stdout == "" and result.stderr.contains("CASE")
  })
}

test "an accusation ends the game with the flop" with scenarios {
  with_game(() => {
    result = run_command("7", input: "accuse nobody\naccuse thrift\naccuse tansy\n")
    expect result.exit_code == 0 and result.stdout.count("You point at") == 1
    expect result.stdout.contains("You point at Miss Thrift")
    expect result.stdout.ends_with("\nFLOP.\n")
  })
}

test "a line that isn't quite an accusation leaves the one go unused" with scenarios {
  with_game(() => {
    slips = "accuse Yarrow of, no wait, Tansy\naccuse major of course not\naccuse mr\n"
    result = run_command("7", input: "{slips}accuse tansy\n")
    expect result.stdout.count("You only get the one go") == 3
    expect result.stdout.count("You point at") == 1 and result.stdout.contains("YOU ARE RIGHT")
  })
}

test "leaving doesn't give the answer" with scenarios {
  with_game(() => {
    result = run_command("7", input: each("", "quit\naccuse tansy\n"))
    expect result.exit_code == 0
    expect result.stdout
      == "{briefing.opening(7)}\n\n\nCase 7 stays open. Gladstone can wait. He is good at it.\n"
  })
}

// Plays these lines, and returns the ending from its verdict up to the retelling.
fn verdict_after(case: Str, lines: [Text]) -> Text {
  result = run_command(case, input: "{lines.join("\n")}\n")
  expect result.exit_code == 0 and result.stdout.ends_with("\nFLOP.\n")
  "YOU ARE{between(result.stdout, "\n\nYOU ARE", "\n\nTHE AFTERNOON, RIGHT WAY UP")}"
}

test "ruling out the other five proves the case" with scenarios {
  with_game(() => {
    lines: List<Text> = [
      "rock 5",
      "rock 12",
      "rock 17",
      "face 2 south-west",
      "face 4 north-west",
      "face 6 north-east",
      "confront yarrow 5",
      "confront sorrel 17",
      "confront burdock 17",
      "confront burdock 5",
      "confront thrift 12",
      "confront borage 12",
      "confront yarrow 12",
      "lineup",
      "accuse tansy",
    ]
    expect verdict_after("7", lines) == """
      YOU ARE RIGHT. The thief is Lady Tansy.

      PROVED. You ruled out everyone else. Hints taken: 0.
      """
  })
}

test "a crossing-off by a wrong bearing rules nobody out" with scenarios {
  with_game(() => {
    lines: List<Text> = [
      "hint",
      "hint",
      "rock 5",
      "rock 17",
      "face 2 south-west",
      "face 6 south-west",
      "confront yarrow 5",
      "confront burdock 5",
      "confront sorrel 17",
      "confront burdock 17",
      "rock 12",
      "face 4 north-west",
      "confront borage 12",
      "lineup",
      "accuse tansy",
    ]
    expect verdict_after("7", lines) == """
      YOU ARE RIGHT. The thief is Lady Tansy.

      NOT PROVED. You never ruled out Mr Sorrel or Miss Thrift. Hints taken: 2.
      """
  })
}

test "a player who crossed off the thief is told which bearing was wrong" with scenarios {
  with_game(() => {
    lines: List<Text> = [
      "spell 2",
      "face 2 north-east",
      "confront tansy with rock 6",
      "confront tansy with rock 5",
      "lineup",
      "accuse yarrow",
    ]
    expect verdict_after("7", lines) == """
      YOU ARE WRONG. The thief is Lady Tansy.

      You crossed off Lady Tansy by rock 6, but had spell 2 wrong. Hints taken: 0.
      """
  })
}

test "any other wrong accusation is told just the hints taken" with scenarios {
  with_game(() => {
    lines: List<Text> = [
      "lineup",
      "rock 2",
      "face 1 north-west",
      "confront miss thrift with rock 2",
      "confront madame vetch with rock 2",
      "confront reverend plumb with rock 2",
      "confront mrs medlar with rock 2",
      "confront doctor comfrey with rock 2",
      "confront mr sorrel with rock 2",
      "lineup",
      "accuse thrift",
    ]
    expect verdict_after("15", lines) == """
      YOU ARE WRONG. The thief is Doctor Comfrey.

      Hints taken: 0.
      """
  })
}

test "a blind guess isn't a proof, and every hint counts" with scenarios {
  with_game(() => {
    lines: List<Text> = ["hint", "hint", "I'm stuck", "confront hint", "accuse tansy"]
    expect verdict_after("7", lines) == """
      YOU ARE RIGHT. The thief is Lady Tansy.

      NOT PROVED. You never ruled out Professor Yarrow, Mr Sorrel, Major Burdock,
      Miss Thrift or Farmer Borage. Hints taken: 3.
      """
  })
}
