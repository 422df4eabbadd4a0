// A Session runs the view with no terminal.
import ./word_list

const down = "\x1b[B"
const up = "\x1b[A"
const backspace = "\x7f"
const escape = "\x1b"
const hint = "\x07"
const break_through = "\x14"
const browse = "\x0f"
const new_round = "\x0e"

type Game { app: App, session: ui.Session }

fn Game.new(required: Str, size: (Int, Int) = (80, 24)) -> Game {
  words = word_list.parse("never odd or even seven eve step on no pets zebra").words
  Game { app: App.new(words, Phrase.parse(required), 1, []), session: ui.Session.new(size) }
}

// Returns the text on the screen after these keys are typed.
fn Game.press(edit self, keys: Str) -> Text {
  @session.send_keys(keys)
  @session.render((edit provider) => with ui.View = edit provider { show(edit @app) }).text()
}

fn screen_after(keys: Str) -> Text {
  var game = Game.new("odd")
  game.press(keys)
}

test "the screen shows the leftover rock, and only the words that fit it" {
  screen = screen_after("step\r")
  expect screen.contains("Leftover rock: step   The right crew needs …pets")
  expect screen.contains("Right crew ◄") and screen.contains("Fitting words: 1 ")
  expect screen.contains("★ pets") and not screen.contains("zebra")
}

test "typing narrows the suggestions, and the arrows choose one" {
  expect screen_after("e").contains("Fitting words: 2 ")
  expect screen_after("ne{down}{down}\r").contains("Leftover rock: never")
  expect screen_after("ne{down}{up}\r").contains("Leftover rock: ne ")
}

test "a line that can't be dug stays, with the reason" {
  expect screen_after("step\rcats\r").contains("“cats” doesn't fit the rock.")
  expect screen_after("step\rcats\r").contains("Right crew ◄ cats")
  expect screen_after("4x\r").contains("and not “4”")
  expect screen_after("?\r").contains("needs at least one letter")
}

test "Tab changes crews, and Backspace takes a dig back onto the line" {
  expect screen_after("\tpets\r").contains("The left crew needs step…")
  expect screen_after("step\r\t").contains("This crew is ahead")
  expect screen_after("step\r{backspace}").contains("Left crew ► step")
}

test "a breakthrough is offered when the rock is a palindrome, and not otherwise" {
  expect not screen_after(each("", "never\r", "never odd\reven\r")).contains("Breakthrough")
  expect screen_after("never\r{break_through}").contains("The rock won't break")
  expect screen_after("never\reven\r").contains("won't be saved without “odd”")
  expect screen_after("never odd\ror even\r").contains("★ Breakthrough!")
  expect screen_after("never odd\ror even\r{each("\r", break_through)}")
    .contains("The tunnels meet!")
}

test "after a breakthrough, the player can dig on or start again" {
  expect screen_after("never\reven\r\r{escape}").contains("Leftover rock: r")
  expect screen_after("never\reven\r\r{new_round}").contains("No leftover rock")
}

test "only a breakthrough with the required word is put up for saving" {
  var game = Game.new("odd")
  expect game.press("never\reven\r\r").contains("It lacks “odd”") and not game.app.is_save_due()

  game = Game.new("odd")
  expect game.press("never odd\ror even\r\r").contains("Saving…")
  expect game.app.unsaved.map(find => find.sentence) == ["never odd or even"]
}

test "looking at the collection leaves the dig as it was" {
  expect screen_after("step\rpe{browse}").contains("the sentence is kept here")
  expect screen_after("step\rpe{browse}x\r{escape}") == screen_after("step\rpe")
}

test "a new round asks before it throws away a tunnel" {
  expect screen_after("step\r{new_round}").contains("Give up this tunnel?")
  expect screen_after("step\r{new_round}n").contains("Leftover rock: step")
  expect screen_after("step\r{new_round}y").contains("No leftover rock")
  expect not screen_after(new_round).contains("Give up")
}

test "Ctrl-Q quits from every screen" {
  var game = Game.new("odd")
  _ = game.press(each("", "step\r{new_round}", "eve\r\r", browse) + "\x11")
  expect game.session.has_quit()
}

test "a small screen still has the rock, the line and a suggestion" {
  var game = Game.new("odd", (44, 14))
  screen = game.press("step\r")
  expect screen.contains("pets ◄") and screen.contains("Right crew ◄") and screen.contains("★ pets")
}

test "following the hints wins the round" {
  expect screen_after(hint).contains("You can win in 4 words.")
  expect screen_after("{hint}\r".repeat(4) + "\r").contains("even odd on eve")
  expect screen_after("zebra\r{hint}").contains("The list can't win from here")
}

table Keys  | text: Str {
  a         | "a"
  y         | "y"
  never_    | "never\r"
  even      | "even\r"
  odd       | "odd\r"
  space     | " "
  enter     | "\r"
  tab       | "\t"
  next      | down
  previous  | up
  next_page | "\x1b[6~"
  erase     | backspace
  clear     | escape
  ask       | hint
  finish    | break_through
  restart   | new_round
  look      | browse
}

test "whatever is pressed, on a screen of any size, the rules hold" (
  presses: List<Keys>,
  columns: u8,
  rows: u8,
) {
  var game = Game.new("odd", (Int(columns), Int(rows) % 40))
  for keys in presses {
    _ = game.press(keys.text)
    round = game.app.round
    expect game.app.chosen is none
      or game.app.chosen is some(row) and row < game.app.suggestions().size
    expect round.offers.value.all(offer => round.tunnel.after(round.crew, offer.word) is not none)
    if game.app.stage is :through(sentence) {
      letters = sentence.replace(" ", "").char_list()
      expect letters == letters.reversed()
    }
  }
}
