// These tests run the real main on a simulated machine.
import server/scenarios { becomes_true, run_command, start_command }
import ./deal { Deal }
import ./guide

fn with_tool(scene: fn()) { scenarios.run(main, autostart: false, scene) }

test "the call is too soon, right or too late" with scenarios {
  right_corner = Deal.numbered(7).griefs.right_corner()
  (offset, title) = each((-1, "Too soon"), (0, "The whole street dances"), (1, "Too late"))
  with_tool(() => {
    played = run_command("--walk 7", input: "pass\n".repeat(right_corner + offset - 1) + "call\n")
    expect played.exit_code == 0
    expect played.stdout.contains("\n-- {title} --")
  })
}

test "each line is answered before the next is read" with scenarios {
  with_tool(() => {
    process = start_command("")
    expect becomes_true(1s, () => process.stdout().ends_with("or help.\n"))
    process.type_text("pass\n")
    expect becomes_true(1s, () => process.stdout().contains("Corner 2"))
    process.type_text("quit\n")
    expect process.wait_for_exit(1s) == 0
  })
}

test "bytes that aren't text are shrugged off, and the end of input ends the game" with scenarios {
  with_tool(() => {
    played = run_command("", input: [0xff, 0, '\n'])
    expect played.exit_code == 0
    expect played.stdout.contains("Nobody quite caught that")
    expect played.stdout.ends_with(guide.farewell)
  })
}

test "if the input ends just after the call, the reasons are still told" with scenarios {
  with_tool(() => {
    played = run_command("--walk 7", input: "call\n")
    expect played.stdout.contains("You were ready at corner 3")
    expect played.stdout.ends_with("You called at 1.\n\n" + guide.farewell)
  })
}

test "exit ends the game, and so does n after a walk" with scenarios {
  leaving = each("exit\n", "call\npass\nn\n")
  with_tool(() => {
    played = run_command("--walk 7", input: leaving + "help\n")
    expect played.exit_code == 0
    expect played.stdout.ends_with(".\n\nMind how you go.\n")
    expect not played.stdout.contains(guide.help)  // The line after it is never read.
  })
}

test "--guests starts a guest walk, with or without a number" with scenarios {
  with_tool(() => {
    expect run_command("--guests").stdout.contains("This walk has guests")
    expect run_command("--guests --walk 8").stdout.starts_with(Game(8, :guests).opening())
    expect not run_command("--walk 8").stdout.contains("guests")
  })
}

test "a walk's number is checked" with scenarios {
  with_tool(() => {
    expect run_command("--walk {each("-1", "4294967296", "x")}").exit_code == 2
  })
}
