// These tests run the real main on a simulated machine.
import server/scenarios { becomes_true, run_command, start_command }

fn with_game(scene: fn()) { scenarios.run(main, autostart: false, scene) }

test "it answers each line as it arrives" with scenarios {
  with_game(() => {
    game = start_command("7")
    expect becomes_true(1s, () => game.stdout().contains("Case 7\n"))
    game.type_text("packets\n")
    expect becomes_true(1s, () => game.stdout().count("POSITION") == 6)
    game.type_text("quit\n")
    expect game.wait_for_exit(1s) == 0
  })
}

test "the end of the input leaves the case open" with scenarios {
  with_game(() => {
    result = run_command("", input: [0xff, 0x1b, '\r', '\n'])
    expect result.exit_code == 0 and result.stderr == ""
    expect result.stdout.ends_with("stays open. Gladstone can wait. He is good at it.\n")
  })
}

test "a case number has to be a whole number from 1 up" with scenarios {
  with_game(() => {
    result = run_command(each("0", "-1", "marrow", "1 2", "99999999999999999999"))
    expect result.exit_code == 2 and result.stdout == ""
  })
}

test "an accusation ends the game with the flop" with scenarios {
  with_game(() => {
    result = run_command("7", input: "accuse nobody\naccuse thrift\naccuse tansy\n")
    expect result.exit_code == 0 and result.stdout.count("You point at") == 1
    expect result.stdout.contains("You point at Miss Thrift")
    expect result.stdout.ends_with("\nFLOP.\n")
  })
}

test "a line that isn't quite an accusation leaves the one go unused" with scenarios {
  with_game(() => {
    slips = "accuse Yarrow of, no wait, Tansy\naccuse major of course not\naccuse mr\n"
    result = run_command("7", input: "{slips}accuse tansy\n")
    expect result.stdout.count("You only get the one go") == 3
    expect result.stdout.count("You point at") == 1 and result.stdout.contains("YOU ARE RIGHT")
  })
}

test "leaving doesn't give the answer" with scenarios {
  with_game(() => {
    result = run_command("7", input: each("", "quit\naccuse tansy\n"))
    expect result.exit_code == 0
    expect result.stdout
      == "{briefing.opening(7)}\n\n\nCase 7 stays open. Gladstone can wait. He is good at it.\n"
  })
}
