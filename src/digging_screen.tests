import ./keys { backspace, break_through, down, escape, hint, new_round, other_backspace, up }
import ./referee
import ./view { Game, screen_after }

// The rock and the suggestions

test "the screen shows the leftover rock, and only the words that fit it" {
  screen = screen_after("step\r")
  expect screen.contains("Leftover rock: step   The right crew needs …pets")
  expect screen.contains("Right crew ◄") and screen.contains("Fitting words: 1 ")
  expect screen.contains("★ pets") and not screen.contains("zebra")
}

test "of a long rock, the right crew is told the letters that its next word has to end with" {
  screen = screen_after("A man, a plan, a cat, a ham, a yak, a yam, a hat\r")
  expect screen.contains("The right crew needs …nalpanama\n")
}

test "a crew is told the letters that it has to match next, as many as there's room for" {
  (size, columns, is_left_behind) = (each(1..=52), each(44, 60, 80, 121), each(false, true))

  // No two letters that are near each other are alike.
  dug = "abcdefghijklmnopqrstuvwxyz".repeat(2)[..size]
  owed = spell(dug.char_list().reversed())
  var game = Game.new("odd", size: (columns, 24))
  screen = game.press("{if is_left_behind { "\t" } else { "" }}{dug}\r")
  report =
    screen.lines().first_where(line => line.contains("Leftover rock")) else panic("it isn't shown")
  (before, needs) = report.cut_text(" crew needs ")
  room = columns - before.char_count() - " crew needs ".size - "… ".char_count()
  shown = referee.plain(needs else "")
  count = min(size, max(room, 0))
  expect shown == if is_left_behind { owed.first_bytes(count) } else { owed.last_bytes(count) }
}

test "a suggestion shows the rock that it leaves, even if that spells the word" {
  expect screen_after("noon\r").contains(" on → on ")
}

test "typing narrows the suggestions, and the arrows choose one" {
  expect screen_after("e").contains("Fitting words: 2 ")
  expect screen_after("ne{down}{down}\r").contains("Leftover rock: never")
  expect screen_after("ne{down}{up}\r").contains("Leftover rock: ne ")
}

test "an accent narrows the suggestions, however the keyboard encodes it" {
  var game = Game.new("été")
  screen = game.press(each("é", "e\u{301}"))
  expect screen.contains("Fitting words: 1 ") and screen.contains("★ été")
}

test "a small screen still has the rock, the line and a suggestion" {
  var game = Game.new("odd", size: (44, 14))
  screen = game.press("step\r")
  expect screen.contains("pets ◄") and screen.contains("Right crew ◄") and screen.contains("★ pets")
}

// Keys

test "a line that can't be dug stays, with the reason" {
  expect screen_after("step\rcats\r").contains("“cats” doesn't fit the rock.")
  expect screen_after("step\rcats\r").contains("Right crew ◄ cats")
  expect screen_after("4x\r").contains("and not “4”")
  expect screen_after("?\r").contains("needs at least one letter")
}

test "Tab changes crews, and Backspace takes a dig back onto the line" {
  expect screen_after("\tpets\r").contains("The left crew needs step…")
  expect screen_after("step\r\t").contains("This crew is ahead")
  expect screen_after("step\r{backspace}").contains("Left crew ► step")
}

test "Backspace takes a dig back on a terminal that sends it as Ctrl-H" {
  expect screen_after("step\r{other_backspace}").contains("Left crew ► step")
}

test "a breakthrough is offered when the rock is a palindrome, and not otherwise" {
  expect not screen_after(each("", "never\r", "never odd\reven\r")).contains("Breakthrough")
  expect screen_after("never\r{break_through}").contains("The rock won't break")
  expect screen_after("never\reven\r").contains("won't be saved without “odd”")
  expect screen_after("never odd\ror even\r").contains("★ Breakthrough!")
  expect screen_after("never odd\ror even\r{each("\r", break_through)}")
    .contains("The tunnels meet!")
}

test "following the hints wins the round" {
  expect screen_after(hint).contains("You can win in 4 words.")
  expect screen_after("{hint}\r".repeat(4) + "\r").contains("even odd on eve")
  expect screen_after("zebra\r{hint}").contains("The list can't win from here")
}

test "a new round asks before it throws away a tunnel" {
  expect screen_after("step\r{new_round}").contains("Give up this tunnel?")
  expect screen_after("step\r{new_round}n").contains("Leftover rock: step")
  expect screen_after("step\r{new_round}y").contains("No leftover rock")
  expect not screen_after(new_round).contains("Give up")
}

test "a new round asks before it throws away what's on the line" {
  var game = Game.new("drawer")
  typed = game.press("Reward a drawer")
  expect game.press(new_round).contains("Give up this tunnel?")
  expect game.press("n") == typed
  expect game.press("\r{backspace}{new_round}").contains("Give up this tunnel?")
  expect game.press("n") == typed

  _ = game.press(escape)
  _ = game.press(new_round)
  expect not game.app.is_giving_up() and game.app.round.required.text != "drawer"
}

// The overview

// The rows between the picture and the report on the rock.
fn overview_in(screen: Str) -> List<Text> {
  lines = screen.lines()
  floor = lines.find_last_where(line => line.contains("▓")) else panic("there's no picture")
  report = lines.find_where(line => line.contains("eftover rock")) else panic("there's no report")
  lines[floor + 1..report].map(line => "{line.trim()}")
}

// The rows that a paragraph takes, up to three.
fn paragraph_rows(text: Str, columns: Int) -> List<Text> {
  var session = ui.Session.new((columns, 3))
  frame = session.render((edit provider) => with ui.View = edit provider { ui.text(text) })
  frame.text().lines().map(line => "{line.trim()}").filter(line => not line.is_empty())
}

fn expect_overview(game: Game, screen: Str, columns: Int) {
  dug = game.app.round.tunnel
  rows = overview_in(screen)
  if mountain.shows_all_of(dug, columns) {
    expect rows.is_empty()
    return
  }

  // A low screen may have just one row to spare.
  in_full = paragraph_rows("{dug.start} … {dug.end}", columns - 2)
  expect rows.size == min(in_full.size, 2) or (screen.lines().size <= 14 and rows.size == 1)
  if in_full.size == rows.size {
    expect rows == in_full
    return
  }

  sentence = "{dug.start} {dug.end}".trim()
  (first, after_mark) = rows.join("").cut_text("…")
  last = (after_mark else panic("there's no mark")).trim_prefix("…")
  expect sentence.starts_with(first) and sentence.ends_with(last)

  // Something is left out, and the rest shares the room. A mark or a wide letter can cost a column.
  expect first.size + last.size < sentence.size
  share = min((columns - 2) * rows.size, unicode.display_width(sentence)) / 2
  expect [first, last].all(end => unicode.display_width(end) >= share - 2)
}

test "the overview of a long sentence has its first words and its last" {
  var game = Game.new("drawer")
  screen = game.press("Live\revil!\r" + "Step on no\ron no pets\r".repeat(12))
  overview = overview_in(screen).join(" ")
  expect overview.starts_with("Live Step on no") and overview.ends_with("on no pets evil!")
}

test "at any length, the overview shows the whole sentence, or else both of its ends" {
  (columns, rows) = each((44, 14), (80, 24), (121, 30))
  (word, mirror) = each(
    ("Step on no", "on no pets"),
    ("a-b,c", "Cba!"),
    ("上海自来水", "水来自海上"),
    ("abcdefghijklmnopqrstuvwxyz".repeat(2)[..], "zyxwvutsrqponmlkjihgfedcba".repeat(2)[..]),
  )

  // Both crews dig, or only the left one, or only the right one.
  keys = each("{word}\r{mirror}\r", "{word}\r\t", "\t{word}\r")
  var game = Game.new("odd", size: (columns, rows))
  while unicode.display_width(game.app.round.tunnel.start + game.app.round.tunnel.end)
      < 3 * columns {
    screen = game.press(keys)
    expect_overview(game, screen, columns)
  }
}
