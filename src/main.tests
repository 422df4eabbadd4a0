// These tests run the real main on a simulated machine.
import extra/tui
import server/scenarios { HostProcess, becomes_true, run_command, start_command }

const quit = "\x11"

fn with_game(scene: fn()) {
  scenarios.run(
    main,
    autostart: false,
    files: [("words", "Evil\nlive\n3rd\n"), ("numbers", "1 2 3")],
    scene,
  )
}

fn screen(game: HostProcess) -> Text {
  var pane = tui.Pane.new(80, 24, 0)
  _ = pane.push(game.terminal_output().bytes)
  pane.frame(0).text()
}

// Types the keys, and waits for the screen to show the text.
fn press(game: HostProcess, keys: Str, expected: Str) {
  game.type_text(keys)
  expect becomes_true(1s, () => screen(game).contains(expected))
}

fn start(arguments: Str) -> HostProcess {
  game = start_command(arguments, has_terminal: true)
  expect becomes_true(1s, () => screen(game).contains("Required word"))
  game
}

test "a loaded list takes the place of the built-in one" with scenarios {
  with_game(() => {
    game = start("--words words")
    expect screen(game).contains("Fitting words: 2 ") and screen(game).contains("Skipped 1 entry")
    press(game, "live\r", "★ Evil")
    game.type_text(quit)
    expect game.wait_for_exit(1s) == 0
  })
}

test "Ctrl-C isn't a success" with scenarios {
  with_game(() => {
    game = start("--words words")
    game.type_text("\x03")
    expect game.wait_for_exit(1s) == 130
  })
}

test "a seed repeats the required word" with scenarios {
  with_game(() => expect screen(start("--seed 7")) == screen(start("--seed 7")))
}

fn expect_refusal(arguments: Str, exit_code: Int, reason: Str) {
  outcome = run_command(arguments)
  expect outcome.exit_code == exit_code and outcome.stderr.contains(reason)
}

test "it says why it can't start" with scenarios {
  with_game(() => {
    expect_refusal("--words missing", 2, "can't read the word list")
    expect_refusal("--words numbers", 2, "has no words in it")
    expect_refusal("--word r2d2", 2, "--word takes one word")
    expect_refusal("--words words", 1, "can't use the terminal")
  })
}
