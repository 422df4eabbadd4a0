// tunnels [--words FILE] [--word WORD] [--seed N] [--data DIR]
//
// Reads the options and the word list, runs the game on the terminal, and saves what's won.
import cli
import io
import screen_io { ScreenIo }
import settings
import system
import terminal
import extra/term_ui as ui
import ./app { App, RetouchStatus }
import ./collection { Refusal, Retouch }
import ./damage { Damage }
import ./phrase { Phrase }
import ./view
import ./word_list

// Only `collection.add` and `collection.make_retouch` change any file.
claim never uses files except [files.read, collection.add, collection.make_retouch]

// Build a palindrome from both ends, and make the two tunnels meet.
data Options {
  words: cli.File?,  // suggest words from this file, in place of the built-in list
  word: Text?,       // the first round's required word
  seed: Int?,        // draw the same required words as another game with this seed
  data: cli.File?,   // keep the collection in this folder
}

Options is cli.Cli {
  words as "--words FILE", word as "--word WORD", seed as "--seed N", data as "--data DIR"
}

type CantStart { message: LogLine }

CantStart is Shown {
  fn text(self) -> LogLine { @message }
}

// How long the program has to finish after a signal such as SIGTERM.
const time_to_stop = 5s

fn cant_read(folder: Path, reason: LogLine) -> LogLine {
  "can't read collection.json in {folder.display()}: {reason}"
}

type NotSaved { reason: Text }

// Runs a save, and puts a failure of the file into words for the player.
inline fn explaining_failure<T, E>(folder: Path, save: fn() -> T fails Damage | io.Error | E) -> T {
  save() catch e {
    match e {
      Damage(damage) => fail NotSaved { reason: cant_read(folder, "{damage}").unquoted() }
      io.Error(error) => fail NotSaved { reason: "{error}" }
      else => fail e
    }
  }
}

fn save_finds(edit app: App, folder: Path) {
  claim if not (old app).ledger.unsaved.is_empty() { collection.add called }
  claim not app.ledger.is_save_due() and app.browser == (old app).browser

  if app.ledger.unsaved.is_empty() { return }
  saved = explaining_failure(folder, () => collection.add(folder, app.ledger.unsaved)) catch e {
    return app.record_save_failure(e.reason)
  }

  app.record_save(saved)
}

// Returns whether the retouch was saved.
fn try_retouch(edit app: App, change: Retouch, folder: Path) -> Bool {
  claim app.due_retouch() is none

  var attempt = copy app.ledger.failed_attempt
  saved = explaining_failure(
    folder,
    () => collection.make_retouch(folder, change, edit attempt),
  ) catch e {
    status: RetouchStatus = match e {
      Refusal(reason) => :refused(reason)
      NotSaved(failure) => :failed(failure.reason)
    }

    app.record_retouch_failure(status, attempt)
    return false
  }

  app.record_retouch(change, saved)
  true
}

fn save_retouch(edit app: App, folder: Path) {
  // The collection only shows a retouch once it's been saved.
  claim before App.record_retouch(_, _, shown) {
    last collection.make_retouch returned written and written == shown
  }

  claim identical(app.ledger.board, (old app).ledger.board) or collection.make_retouch returned _
  claim app.due_retouch() is none

  change = app.due_retouch() else return
  is_saved = try_retouch(edit app, change, folder)
  if is_saved or app.ledger.followed_win() is none { return }

  // The finished screen goes by the file as it now is, if that can be read.
  finds = collection.load(folder) catch _ { return }
  app.record_read(change, finds)
}

// One pass of the view, which acts on one key at most.
fn run_pass(edit app: App, folder: Path) {
  // No save is left for later, where it would wait behind the keys that were typed ahead.
  claim not app.ledger.is_save_due() and app.due_retouch() is none

  view.show(edit app)
  save_retouch(edit app, folder)
  if app.ledger.is_save_due() { save_finds(edit app, folder) }
}

// Takes over the terminal, runs the view until it ends, and then puts the terminal back.
fn run_on_screen(edit app: App, folder: Path) -> ui.Ending {
  (ending, received) = terminal.full_screen(time_to_stop, screen => with ScreenIo = screen.io() {
    // Without the mouse, the terminal lets the player select and copy a sentence. Without Alt, a
    // key that comes right after Esc is still that key.
    ui.run(
      edit app,
      ui.Options { uses_mouse: false, uses_alt: false },
      (edit draft, edit provider) => with ui.View = edit provider { run_pass(edit draft, folder) },
    )
  })

  // If a signal stopped the program, it exits by that signal once main has returned.
  if received is some(signal) { Signals.exit_with_signal(signal) }
  ending
}

fn load_words(file: cli.File?) -> word_list.Parsed {
  given = file else return word_list.Parsed { words: word_list.built_in(), skipped: 0 }
  text = io.read_text(given.path()) catch e {
    fail CantStart { message: "can't read the word list: {e}" }
  }

  parsed = word_list.parse(text)
  if parsed.words.is_empty() {
    fail CantStart { message: "the word list has no words in it" }
  }

  parsed
}

fn first_word(given: Text?) -> Phrase? {
  parsed = word_list.parse(try given)
  if parsed.words.size != 1 or parsed.skipped > 0 {
    fail CantStart { message: "--word takes one word, with no digits" }
  }

  parsed.words[0]
}

fn data_folder(given: cli.File?) -> Path {
  given?.path()
    else settings.path("XDG_DATA_HOME/tunnels")
    else settings.path("HOME/.local/share/tunnels")
    else fail CantStart {
      message: "HOME isn't set, so name a folder for the collection with --data",
    }
}

fn new_game(options: Options, folder: Path) -> App {
  finds = collection.load(folder) catch e { fail CantStart { message: cant_read(folder, "{e}") } }

  parsed = load_words(options.words)
  var app =
    App.new(parsed.words, first_word(options.word), options.seed else Random.below(1 << 62), finds)
  if parsed.skipped > 0 {
    app.notice =
      "Skipped {parsed.skipped.with_noun("entry", "entries")} of the list that can't be dug."
  }

  app
}

fn play(edit app: App, folder: Path) -> u8 {
  ending = run_on_screen(edit app, folder) catch e {
    return io.report(1, "tunnels: can't use the terminal: {e}")
  }

  match ending {
    :quit => 0
    :interrupted => 130  // as a shell reports Ctrl-C
  }
}

fn main() -> u8 {
  options = cli.read<Options>("tunnels") catch e { return cli.report(e) }
  folder = data_folder(options.data) catch e { return io.report(2, "tunnels: {e}") }
  var app = new_game(options, folder) catch e { return io.report(2, "tunnels: {e}") }
  exit_code = play(edit app, folder)

  // However the game ended, a find is either saved or left on the screen to be copied.
  if app.ledger.unsaved.is_empty() { return exit_code }
  save_finds(edit app, folder)
  reason = app.ledger.save_error else return exit_code
  for find in app.ledger.unsaved { Console.print(find.sentence) }
  io.report(1, "tunnels: the palindromes above weren't saved: {system.unquoted_line(reason)}")
}
