// Runs the real main on a simulated machine. These are the helpers for that, and the tests of
// starting and stopping. The other tests of the whole game are in whole_game/, by subject.
import extra/tui
import server/scenarios {
  HostProcess, becomes_true, read_file, run_command, start_command, write_file,
}
import ./keys { interrupt, quit }
import ./samples { file_of, finds_in }

// What the finished screen says of a win that was saved.
pub const is_kept = "It's in your collection."
pub const is_retouched = "You've retouched it in your collection."
pub const is_gone = "It's no longer in your collection."

// "live evil" wins this round.
pub const evil_round = "--words words --word evil"

pub fn with_game(scene: fn()) {
  scenarios.run(
    main,
    autostart: false,
    files: [("words", "Evil\nlive\n3rd\n"), ("numbers", "1 2 3")],
    scene,
  )
}

pub fn start(arguments: Str) -> HostProcess {
  game = start_command("{arguments} --data data", has_terminal: true)
  expect becomes_true(1s, () => screen(game).contains("Required word"))
  game
}

pub fn frame(game: HostProcess) -> tui.Frame {
  var pane = tui.Pane.new(80, 24, 0)
  _ = pane.push(game.terminal_output().bytes)
  pane.frame(0)
}

pub fn screen(game: HostProcess) -> Text { frame(game).text() }

// Types the keys, and waits for the screen to show the text.
pub fn press(game: HostProcess, keys: Str, expected: Str) {
  game.type_text(keys)
  expect becomes_true(1s, () => screen(game).contains(expected))
}

// The collection's rows, with single spaces.
pub fn find_rows(game: HostProcess) -> List<Text> {
  screen(game)
    .lines()
    .filter(line => line.contains("letters"))
    .map(line => line.replace("│", "").words().list().join(" "))
}

pub const collection_file = "data/collection.json"

pub fn write_collection(contents: Str) { write_file(collection_file, contents) }

pub fn read_collection() -> Text? { read_file(collection_file) }

pub fn write_finds(finds: [(Text, Text)]) { write_collection(file_of(finds)) }

pub fn saved_sentences() -> List<Text> {
  saved = read_collection() else return []
  finds_in(saved).map(find => find.sentence)
}

pub const bare_spot = ("top spot", "spot")
pub const loud_spot = ("Top spot!", "spot")
pub const noon = ("noon", "noon")

pub const bare_finds = file_of([
  ("top spot", "spot"),
  ("murder for a jar of redrum", "jar"),
  ("madam im adam", "Adam"),
  ("Top spot!", "spot"),
])

pub fn start_with_bare_finds(arguments: Str = "") -> HostProcess {
  write_collection(bare_finds)
  start(arguments)
}

pub fn is_line_open(game: HostProcess) -> Bool { screen(game).contains("Retouch ►") }

pub fn expect_refusal(arguments: Str, exit_code: Int, reason: Str) {
  outcome = run_command("{arguments} --data data")
  expect outcome.exit_code == exit_code and outcome.stderr.contains(reason)
}

test "a loaded list takes the place of the built-in one" with scenarios {
  with_game(() => {
    game = start("--words words")
    expect screen(game).contains("Fitting words: 2 ") and screen(game).contains("Skipped 1 entry")
    press(game, "live\r", "★ Evil")
    game.type_text(quit)
    expect game.wait_for_exit(1s) == 0
  })
}

test "Ctrl-C isn't a success" with scenarios {
  with_game(() => {
    game = start("--words words")
    game.type_text(interrupt)
    expect game.wait_for_exit(1s) == 130
  })
}

test "a seed repeats the required word" with scenarios {
  with_game(() => expect screen(start("--seed 7")) == screen(start("--seed 7")))
}

test "without --data, the collection is in the user's data folder" with scenarios {
  (variables, folder) = each(
    ("HOME=/me XDG_DATA_HOME=/shelf", "/shelf/tunnels"),
    ("HOME=/me", "/me/.local/share/tunnels"),
  )
  scenarios.run(main, autostart: false, settings: variables.words().list(), () => {
    game = start_command("--word noon", has_terminal: true)
    press(game, "", "Required word")
    press(game, "noon\r\r", is_kept)
    expect read_file("{folder}/collection.json") is not none
  })
}

test "with no folder for the collection, it asks for one" with scenarios {
  with_game(() => {
    outcome = run_command("")
    expect outcome.exit_code == 2
    expect outcome.stderr
      == "tunnels: HOME isn't set, so name a folder for the collection with --data\n"
  })
}

test "it says why it can't start" with scenarios {
  with_game(() => {
    expect_refusal("--words missing", 2, "can't read the word list")
    expect_refusal("--words numbers", 2, "has no words in it")
    expect_refusal("--word r2d2", 2, "--word takes one word")
    expect_refusal("--words words", 1, "can't use the terminal")
  })
}
