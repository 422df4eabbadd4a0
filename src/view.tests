// A game that's drawn by a Session, with no terminal and no files. Each screen's tests use it too.
// The tests here are of the header, and of what holds on every screen.
import unicode
import extra/tui { Frame }
import ./keys {
  backspace, break_through, browse, down, escape, hint, new_round, page_down, quit, start_retouch,
  up,
}
import ./phrase { Phrase, spell }
import ./samples { finds_of }
import ./word_list

pub const listed = "never odd or even seven eve step on no pets zebra"

// The sign of a win in these tests. A player never sees it, since main tries the save before the
// screen is next drawn. Here there's no main, so a win waits for ever.
pub const is_waiting = "Saving…"

pub data Game { app: App, session: ui.Session }

pub fn Game.new(required: Str, finds: [(Text, Text)] = [], size: (Int, Int) = (80, 24)) -> Game {
  app = App.new(word_list.parse(listed).words, Phrase.parse(required), 1, finds_of(finds))
  Game { app, session: ui.Session.new(size) }
}

pub fn Game.frame_after(edit self, keys: Str) -> Frame {
  @session.send_keys(keys)
  @session.render((edit provider) => with ui.View = edit provider { show(edit @app) })
}

// Returns the text on the screen after these keys are typed.
pub fn Game.press(edit self, keys: Str) -> Text { @frame_after(keys).text() }

pub fn screen_after(keys: Str) -> Text {
  var game = Game.new("odd")
  game.press(keys)
}

// Three letters for each number, and different ones up to 17,575.
pub fn nonsense(number: Int) -> Text {
  spell([676, 26, 1].map(place => Char(u8(97 + number / place % 26))))
}

pub fn number_after(screen: Str, lead_in: Str) -> Int? {
  (_, rest) = screen.cut_text(lead_in)
  unicode.split_prefix_where(try rest, c => c.is_digit()).0.to_int()
}

pub fn score_in(screen: Str) -> Int? { number_after(screen, "Score: ") }

test "Ctrl-Q quits from every screen" {
  var game = Game.new("odd")
  _ = game.press(each("", "step\r{new_round}", "eve\r\r", "eve\r\r{new_round}", browse) + quit)
  expect game.session.has_quit()
}

table Keys  | text: Str {
  a         | "a"
  y         | "y"
  never_    | "never\r"
  even      | "even\r"
  odd       | "odd\r"
  space     | " "
  enter     | "\r"
  tab       | "\t"
  next      | down
  previous  | up
  next_page | page_down
  erase     | backspace
  clear     | escape
  ask       | hint
  finish    | break_through
  restart   | new_round
  look      | browse
  rewrite   | start_retouch
}

test "whatever is pressed, on a screen of any size, the rules hold" (
  presses: List<Keys>,
  columns: u8,
  rows: u8,
) {
  var game = Game.new("odd", List.filled(each(0, 2), ("Noon", "noon")))
  game.session = ui.Session.new((Int(columns), Int(rows) % 40))
  for keys in presses {
    _ = game.press(keys.text)
    round = game.app.round
    expect game.app.chosen is none
      or game.app.chosen is some(row) and row < game.app.suggestions().size
    expect round.offers.value.all(offer => round.tunnel.after(round.crew, offer.word) is not none)
    if game.app.stage is :through(sentence) {
      letters = sentence.replace(" ", "").char_list()
      expect letters == letters.reversed()
    }
  }
}

test "the record and the counts are shown beside a long required word" {
  word = "a".repeat(each(1, 20, 45, 200))
  var game = Game.new(word, [(word, word)])
  screen = game.press("")
  expect screen.contains("Record: 1 ") and screen.contains("Collected: 1")
}
