import ./keys {
  browse, down, end, escape, home, left, new_round, page_down, page_up, quit, start_retouch, up,
}
import ./phrase { spell }
import ./view { Game, nonsense, screen_after }

// The highlighted find after these keys, with single spaces.
fn Game.highlight_after(edit self, keys: Str) -> Text {
  ui.highlighted_text(@frame_after(keys)).words().list().join(" ")
}

// A palindrome whose words are all different, and which takes several pages.
fn tall_sentence() -> Text {
  half = List.filled_by(400, at => "é{nonsense(at)}").join(" ")
  "{half} noon {spell(half.char_list().reversed())}"
}

// Moving about

test "looking at the collection leaves the dig as it was" {
  expect screen_after("step\rpe{browse}").contains("the sentence is kept here")
  expect screen_after("step\rpe{browse}x\r{escape}") == screen_after("step\rpe")
}

test "each time, the collection opens newest first, at the top" {
  var game = Game.new("odd", [("Never odd or even", "odd"), ("Eve", "eve"), ("Eve!", "eve")])
  opened = game.frame_after(browse)
  expect opened.text().contains("newest first ─") and opened.text().contains("Tab best first")
  expect game.press("\t{down}{down}").contains("best first ─")
  _ = game.press(each(browse, escape))
  expect game.frame_after(browse).runs() == opened.runs()
}

test "the collection's keys all fit" {
  expect screen_after(browse + each("", "\t")).trim_end().ends_with("Esc back  ^Q quit")
}

test "the arrow and page keys move the highlight, and Tab puts it on the top find" {
  // The oldest is the best, and the others tie.
  var finds: List<(Text, Text)> = [("Never odd or even", "odd")]
  for marks in 1..100 {
    finds.push(("Eve{"!".repeat(marks % 10)}{"?".repeat(marks / 10)}", "eve"))
  }

  var game = Game.new("odd", finds)
  rows = finds.map(find => "1 {find.0} eve · 3 letters").reversed()
  best = "14 bronze Never odd or even odd · 14 letters"

  expect game.highlight_after(browse) == rows[0] and game.highlight_after(up) == rows[0]
  expect game.highlight_after(down + down) == rows[2] and game.highlight_after(up) == rows[1]
  expect rows.find(game.highlight_after(page_down)) is some(row) and 15 <= row <= 21
  expect game.highlight_after(page_up) == rows[1]
  expect game.highlight_after(page_down.repeat(9) + down) == best

  expect game.highlight_after("{up}\t") == best and game.highlight_after(down) == rows[0]
  expect game.highlight_after(page_down.repeat(9)) == rows[98]
  expect game.highlight_after("\t") == rows[0]
}

test "the page doesn't move while the highlight is on it" {
  var game = Game.new("odd", List.filled_by(50, at => ("Eve" + "!".repeat(at), "Eve")))
  opened = game.press(browse)
  for key in [down, up] {
    for _ in 0..12 { expect game.press(key) == opened }
  }
}

test "a find's score and medal are shown beside a sentence of any length" {
  long = "Never odd or even. ".repeat(each(1, 4, 20, 200)).trim_end()
  var game = Game.new("odd", [("Eve", "eve"), (long, "odd"), ("Eve", "eve")])
  expect game.highlight_after(browse + down).starts_with("14 bronze Never odd or even.")
  expect game.highlight_after(down + up).starts_with("14 bronze Never odd or even.")
}

test "at any width, a find wraps the same way whether or not it's highlighted" {
  sentence = each("Never odd or even. ", "上海自来水 水来自海上 odd-ddo 上海自来水 水来自海上 ")
    .repeat(3)
    .trim_end()
  var game = Game.new("odd", [(sentence, "odd"), ("Eve", "eve")])
  game.session = ui.Session.new((each(40..60), 24))
  plain = game.press(browse)
  expect game.press(down) == plain
}

test "every word of a tall find comes into view before the highlight leaves it" {
  (forward, back) = each((down, up), (page_down, page_up))
  tall = tall_sentence()
  var game = Game.new("odd", [("Eve", "eve"), (tall, "noon"), ("Eye", "eye")])
  game.session = ui.Session.new(each((80, 24), (44, 14)))
  first_page = game.highlight_after(browse + down)
  var shown = copy first_page, seen = Set<Text>(), presses = 0
  loop {
    for word in shown.words() { seen.add(word) }
    if shown.ends_with("letters") { break }
    shown = game.highlight_after(forward)
    presses += 1
    expect presses < 200
  }

  expect tall.words().all(word => seen.has(word))
  expect game.highlight_after(back.repeat(presses)) == first_page
  expect game.highlight_after(forward.repeat(presses + 1)) == "1 Eve eve · 3 letters"
  expect game.highlight_after(up) == first_page
  expect game.highlight_after(back) == "1 Eye eye · 3 letters"
}

test "a tall find stays put while a question is open, and fills a page that has grown" {
  var game = Game.new("odd", [(tall_sentence(), "noon")])
  scrolled = game.press("step\r{browse}{page_down}")
  expect game.press("\r{down}{page_down}n") == scrolled

  _ = game.press(page_down.repeat(9))
  game.session = ui.Session.new((200, 40))
  expect game.highlight_after("").contains(tall_sentence())
}

// Playing again

test "Enter on a find asks before it throws away what's on the line" {
  var game = Game.new("drawer", [("top spot", "spot")])
  typed = game.press("Reward a drawer")
  expect game.press("{browse}\r").contains("Give up this tunnel?")
  _ = game.press("n")
  expect game.press(escape) == typed
  expect game.press("{browse}\ry").contains("Required word: spot ") and game.app.typed == ""
}

test "Enter on a find asks just when Ctrl-N would, and no changes nothing" {
  keys = each("", "ne", "never\rev", "noon\r\r", "eve\r", "eve\r\r", "eve\r\r{escape}")
  finds: List<(Text, Text)> = [("Noon", "noon"), ("Never odd or even", "odd"), ("Eye", "eye")]
  var game = Game.new("eve", finds)
  var other = Game.new("eve", finds)
  _ = other.press(keys)
  would_ask = other.press(new_round).contains("Give up")
  before = game.press(keys)
  unsaved = copy game.app.ledger.unsaved
  page_before = game.frame_after("{browse}\t{down}{down}")
  expect game.press("\r").contains("Give up") == would_ask

  if would_ask {
    // The page's own keys do nothing while the question is open.
    expect game.frame_after("\t{up}{browse}\r{each("n", escape)}").runs() == page_before.runs()
    expect game.press(escape) == before
    _ = game.press("{browse}\t{down}{down}\ry")
  }

  var fresh = Game.new("noon", finds)
  expect game.press("") == fresh.press("")
  expect game.app.ledger.unsaved == unsaved and game.app.ledger.board == fresh.app.ledger.board
}

test "after no to a find's word, Ctrl-N still draws one" {
  var game = Game.new("odd", [("Noon", "noon")])
  screen = game.press("step\r{browse}\rn{browse}{new_round}y")
  expect screen.contains("No leftover rock") and not screen.contains("noon")
}

test "in an empty collection, Enter does nothing" {
  keys = each("", "step\r") + browse
  expect screen_after(keys + "\r") == screen_after(keys)
}

test "a word that was edited by hand can be played again, and won with" {
  // Composing would turn the second into one syllable, and the third into a letter and a mark.
  (sentence, word) = each(
    ("Noon", "no on!"),
    ("\u{1100}\u{1161}\u{1100}", "\u{1100}\u{1161}\u{1100}"),
    ("\u{958}", "\u{958}"),
  )
  var game = Game.new("odd", [(sentence, word)])
  expect game.press("{browse}\r").contains("Record: 1 ")
  expect game.press("{down}\r").contains("★ Breakthrough! It scores 1.")
}

test "Ctrl-Q quits while a find's word is being asked about" {
  var game = Game.new("odd", [("Noon", "noon")])
  _ = game.press("step\r{browse}\r{quit}")
  expect game.session.has_quit()
}

// The retouch line

test "while a find is retouched, the collection's keys do nothing, and the cursor's keys work" {
  var game = Game.new("odd", [("Eve", "eve"), ("Noon", "noon"), ("Eye", "eye")])
  opened = game.frame_after("{browse}{down}{start_retouch}!")
  expect game.frame_after(each(up, down, page_up, page_down, "\t", start_retouch, new_round)).runs()
    == opened.runs()

  expect game.press("{home}¡{end}{left}?").contains("Retouch ► ¡Noon?!\n")
  expect game.highlight_after("") == "1 Noon noon · 4 letters"
}

test "Esc and Ctrl-O drop a retouch" {
  var game = Game.new("odd", [("Eve", "eve"), ("Noon", "noon")])
  opened = game.frame_after(browse)
  _ = game.press("{start_retouch}!")
  expect game.frame_after(each(escape, browse.repeat(2)[..])).runs() == opened.runs()
  expect game.press(start_retouch).contains("Retouch ► Noon\n")
}

test "Enter on unchanged text closes the line, even if a dig would have tidied it" {
  (sentence, word) = each((" Step  on no pets", "pets"), ("\u{958}", "\u{958}"))
  var game = Game.new("odd", [(sentence, word)])
  opened = game.press(browse)
  expect game.press("{start_retouch}\r") == opened
}

test "a tall find leaves room for its line, and a small screen for the reason" {
  var game = Game.new("odd", [(tall_sentence(), "noon")])
  game.session = ui.Session.new(each((80, 24), (44, 14)))
  screen = game.press("{browse}{start_retouch}x\r")
  expect screen.contains("aaaéx") and screen.contains("same.") and screen.contains("Esc cancel")
}
