import ./keys { break_through, escape, new_round }
import ./phrase { spell }
import ./view { Game, is_waiting, nonsense, score_in, screen_after }

test "after a breakthrough, the player can dig on or start again" {
  expect screen_after("never\reven\r\r{escape}").contains("Leftover rock: r")
  expect screen_after("never\reven\r\r{new_round}y").contains("No leftover rock")
}

test "only a breakthrough with the required word is put up for saving" {
  var game = Game.new("odd")
  expect game.press("never\reven\r\r").contains("It lacks “odd”")
    and not game.app.ledger.is_save_due()

  game = Game.new("odd")
  expect game.press("never odd\ror even\r\r").contains(is_waiting)
  expect game.app.ledger.unsaved.map(find => find.sentence) == ["never odd or even"]
}

test "a new round asks before it throws away a finished sentence that lacks the word" {
  var game = Game.new("drawer")
  dug = game.press("Step on no pets\r")
  through = game.press(break_through)
  expect game.press(new_round).contains("Give up this tunnel?")
  expect game.press(each("n", escape)) == through
  expect game.press(escape) == dug

  screen = game.press("{break_through}{new_round}y")
  expect game.app.round.tunnel.is_untouched() and screen.contains("No leftover rock")
  expect game.app.ledger.unsaved.is_empty() and screen.contains("Collected: 0")
}

test "after a win, a new round begins at once" {
  var game = Game.new("drawer")
  screen = game.press("Reward a drawer.\r{break_through}{new_round}")
  expect screen.contains("No leftover rock") and not screen.contains("Give up")
}

test "a finished sentence of any length has its score, and the words that fit, and counts the rest" {
  count = each(1, 4, 5, 6, 9, 10, 11, 20, 30, 40, 50, 60, 70, 500)
  half = List.filled_by(count, at => "é{nonsense(at)}").join(" ")
  words = "{half} odd ddo {spell(half.char_list().reversed())}".words().map(word => "{word}")
  var game = Game.new("odd")
  screen = game.press("{words.join(" ")}\r\r")
  expect score_in(screen) == 0 and screen.contains(is_waiting) and screen.contains("^Q quit")

  score_row = screen.lines().find_where(line => line.contains("Score")) else panic("it's shown")
  rows = screen.lines()[score_row + 1..23]
  entries =
    rows.join("   ").split_text("   ").map(entry => "{entry.trim()}").filter(entry => entry != "")
  expected = words.map(word => "{word} 0{if word == "odd" { "" } else { " (not listed)" }}")

  // The sentence gets the room first.
  expect rows.is_empty() == (count >= 50)
  if entries == expected or rows.is_empty() { return }
  shown = entries.size - 1
  expect entries == expected[..shown] + ["and {words.size - shown} more"]
  expect shown >= 3 * rows.size - 1
}

test "a word that's wider than the screen still shows its points" {
  var game = Game.new("odd")
  expect game.press("{"上".repeat(50)}\r\r").contains("上… 0 (not listed)")
}
