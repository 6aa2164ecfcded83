import server/scenarios { becomes_true, run_command, start_command }

fn with_game(scene: fn()) { scenarios.run(main, autostart: false, scene) }

test "each line is answered before the next is typed" with scenarios {
  with_game(() => {
    game = start_command("--seed 1")
    expect becomes_true(1s, () => game.stdout().contains("Your orders?"))
    game.type_text("drop 10\n")
    expect becomes_true(1s, () => game.stdout().contains("Load 1,092 kg, with 290 kg of sand"))
    game.type_text("quit\n")
    expect game.wait_for_exit(1s) == 0
  })
}

test "a random game names its weather, which plays the same game again" with scenarios {
  with_game(() => {
    first = run_command("", input: "drop 40\nwait\nwait\n")
    seed = first.stdout.cut(')').0.words().last() else panic("there's no title")
    expect first.exit_code == 0
    expect run_command("--seed {seed}", input: "drop 40\nwait\nwait\n") == first
  })
}

test "a seed that's out of range is refused" with scenarios {
  seed = each("-1", "4294967296", "fair")
  with_game(() => { expect run_command("--seed {seed}").exit_code == 2 })
}

test "main gives the game each line once, and prints just its replies" with scenarios {
  lines = ["look", "t", "", "drop 60", "map", "w", "fly", "vent 9", "load", "w", "log", "quit"]
  var game = Game(7), expected = game.opening()
  for line in lines { expected.add(game.respond(line)) }
  with_game(() => {
    run = run_command("--seed 7", input: lines.join("\n") + "\nwait\n")
    expect (run.exit_code, run.stdout, run.stderr) == (0, expected, "")
  })
}

test "coming down ends the program with 0, and nothing more is read" with scenarios {
  with_game(() => {
    run = run_command("--seed 1", input: "vent 100\nwait\nlook\n")
    expect run.exit_code == 0
    expect run.stdout.words().list().last_items(2) == ["SCORE", "0"]
  })
}
