// A Session runs the view with no terminal.
import ./keys {
  backspace, break_through, browse, down, escape, hint, new_round, other_backspace, page_down,
  page_up, quit, start_retouch, up,
}
import ./referee { Referee }
import ./samples { finds_of }
import ./word_list

pub const listed = "never odd or even seven eve step on no pets zebra"

// The sign of a win in these tests. A player never sees it, since main tries the save before the
// screen is next drawn. Here there's no main, so a win waits for ever.
pub const is_waiting = "Saving…"

pub data Game { app: App, session: ui.Session }

pub fn Game.new(required: Str, finds: [(Text, Text)] = [], size: (Int, Int) = (80, 24)) -> Game {
  app = App.new(word_list.parse(listed).words, Phrase.parse(required), 1, finds_of(finds))
  Game { app, session: ui.Session.new(size) }
}

pub fn Game.frame_after(edit self, keys: Str) -> Frame {
  @session.send_keys(keys)
  @session.render((edit provider) => with ui.View = edit provider { show(edit @app) })
}

// Returns the text on the screen after these keys are typed.
pub fn Game.press(edit self, keys: Str) -> Text { @frame_after(keys).text() }

pub fn screen_after(keys: Str) -> Text {
  var game = Game.new("odd")
  game.press(keys)
}

// Three letters for each number, and different ones up to 17,575.
pub fn nonsense(number: Int) -> Text {
  spell([676, 26, 1].map(place => Char(u8(97 + number / place % 26))))
}

pub fn number_after(screen: Str, lead_in: Str) -> Int? {
  (_, rest) = screen.cut_text(lead_in)
  unicode.split_prefix_where(try rest, c => c.is_digit()).0.to_int()
}

pub fn score_in(screen: Str) -> Int? { number_after(screen, "Score: ") }

test "the screen shows the leftover rock, and only the words that fit it" {
  screen = screen_after("step\r")
  expect screen.contains("Leftover rock: step   The right crew needs …pets")
  expect screen.contains("Right crew ◄") and screen.contains("Fitting words: 1 ")
  expect screen.contains("★ pets") and not screen.contains("zebra")
}

test "of a long rock, the right crew is told the letters that its next word has to end with" {
  screen = screen_after("A man, a plan, a cat, a ham, a yak, a yam, a hat\r")
  expect screen.contains("The right crew needs …nalpanama\n")
}

test "a suggestion shows the rock that it leaves, even if that spells the word" {
  expect screen_after("noon\r").contains(" on → on ")
}

test "typing narrows the suggestions, and the arrows choose one" {
  expect screen_after("e").contains("Fitting words: 2 ")
  expect screen_after("ne{down}{down}\r").contains("Leftover rock: never")
  expect screen_after("ne{down}{up}\r").contains("Leftover rock: ne ")
}

test "an accent narrows the suggestions, however the keyboard encodes it" {
  var game = Game.new("été")
  screen = game.press(each("é", "e\u{301}"))
  expect screen.contains("Fitting words: 1 ") and screen.contains("★ été")
}

test "a line that can't be dug stays, with the reason" {
  expect screen_after("step\rcats\r").contains("“cats” doesn't fit the rock.")
  expect screen_after("step\rcats\r").contains("Right crew ◄ cats")
  expect screen_after("4x\r").contains("and not “4”")
  expect screen_after("?\r").contains("needs at least one letter")
}

test "Tab changes crews, and Backspace takes a dig back onto the line" {
  expect screen_after("\tpets\r").contains("The left crew needs step…")
  expect screen_after("step\r\t").contains("This crew is ahead")
  expect screen_after("step\r{backspace}").contains("Left crew ► step")
}

test "Backspace takes a dig back on a terminal that sends it as Ctrl-H" {
  expect screen_after("step\r{other_backspace}").contains("Left crew ► step")
}

test "a breakthrough is offered when the rock is a palindrome, and not otherwise" {
  expect not screen_after(each("", "never\r", "never odd\reven\r")).contains("Breakthrough")
  expect screen_after("never\r{break_through}").contains("The rock won't break")
  expect screen_after("never\reven\r").contains("won't be saved without “odd”")
  expect screen_after("never odd\ror even\r").contains("★ Breakthrough!")
  expect screen_after("never odd\ror even\r{each("\r", break_through)}")
    .contains("The tunnels meet!")
}

test "after a breakthrough, the player can dig on or start again" {
  expect screen_after("never\reven\r\r{escape}").contains("Leftover rock: r")
  expect screen_after("never\reven\r\r{new_round}y").contains("No leftover rock")
}

test "only a breakthrough with the required word is put up for saving" {
  var game = Game.new("odd")
  expect game.press("never\reven\r\r").contains("It lacks “odd”") and not game.app.is_save_due()

  game = Game.new("odd")
  expect game.press("never odd\ror even\r\r").contains(is_waiting)
  expect game.app.unsaved.map(find => find.sentence) == ["never odd or even"]
}

test "a new round asks before it throws away a tunnel" {
  expect screen_after("step\r{new_round}").contains("Give up this tunnel?")
  expect screen_after("step\r{new_round}n").contains("Leftover rock: step")
  expect screen_after("step\r{new_round}y").contains("No leftover rock")
  expect not screen_after(new_round).contains("Give up")
}

test "a new round asks before it throws away a finished sentence that lacks the word" {
  var game = Game.new("drawer")
  dug = game.press("Step on no pets\r")
  through = game.press(break_through)
  expect game.press(new_round).contains("Give up this tunnel?")
  expect game.press(each("n", escape)) == through
  expect game.press(escape) == dug

  screen = game.press("{break_through}{new_round}y")
  expect game.app.round.tunnel.is_untouched() and screen.contains("No leftover rock")
  expect game.app.unsaved.is_empty() and screen.contains("Collected: 0")
}

test "a new round asks before it throws away what's on the line" {
  var game = Game.new("drawer")
  typed = game.press("Reward a drawer")
  expect game.press(new_round).contains("Give up this tunnel?")
  expect game.press("n") == typed
  expect game.press("\r{backspace}{new_round}").contains("Give up this tunnel?")
  expect game.press("n") == typed

  _ = game.press(escape)
  _ = game.press(new_round)
  expect not game.app.is_giving_up() and game.app.round.required.text != "drawer"
}

test "after a win, a new round begins at once" {
  var game = Game.new("drawer")
  screen = game.press("Reward a drawer.\r{break_through}{new_round}")
  expect screen.contains("No leftover rock") and not screen.contains("Give up")
}

test "Ctrl-Q quits from every screen" {
  var game = Game.new("odd")
  _ = game.press(each("", "step\r{new_round}", "eve\r\r", "eve\r\r{new_round}", browse) + quit)
  expect game.session.has_quit()
}

test "a small screen still has the rock, the line and a suggestion" {
  var game = Game.new("odd", size: (44, 14))
  screen = game.press("step\r")
  expect screen.contains("pets ◄") and screen.contains("Right crew ◄") and screen.contains("★ pets")
}

// The rows between the picture and the report on the rock.
fn overview_in(screen: Str) -> List<Text> {
  lines = screen.lines()
  floor = lines.find_last_where(line => line.contains("▓")) else panic("there's no picture")
  report = lines.find_where(line => line.contains("eftover rock")) else panic("there's no report")
  lines[floor + 1..report].map(line => "{line.trim()}")
}

test "the overview of a long sentence has its first words and its last" {
  var game = Game.new("drawer")
  screen = game.press("Live\revil!\r" + "Step on no\ron no pets\r".repeat(12))
  overview = overview_in(screen).join(" ")
  expect overview.starts_with("Live Step on no") and overview.ends_with("on no pets evil!")
}

// The rows that a paragraph takes, up to three.
fn paragraph_rows(text: Str, columns: Int) -> List<Text> {
  var session = ui.Session.new((columns, 3))
  frame = session.render((edit provider) => with ui.View = edit provider { ui.text(text) })
  frame.text().lines().map(line => "{line.trim()}").filter(line => not line.is_empty())
}

fn expect_overview(game: Game, screen: Str, columns: Int) {
  dug = game.app.round.tunnel
  rows = overview_in(screen)
  if mountain.shows_all_of(dug, columns) {
    expect rows.is_empty()
    return
  }

  // A low screen may have just one row to spare.
  in_full = paragraph_rows("{dug.start} … {dug.end}", columns - 2)
  expect rows.size == min(in_full.size, 2) or (screen.lines().size <= 14 and rows.size == 1)
  if in_full.size == rows.size {
    expect rows == in_full
    return
  }

  sentence = "{dug.start} {dug.end}".trim()
  (first, after_mark) = rows.join("").cut_text("…")
  last = (after_mark else panic("there's no mark")).trim_prefix("…")
  expect sentence.starts_with(first) and sentence.ends_with(last)

  // Something is left out, and the rest shares the room. A mark or a wide letter can cost a column.
  expect first.size + last.size < sentence.size
  share = min((columns - 2) * rows.size, unicode.display_width(sentence)) / 2
  expect [first, last].all(end => unicode.display_width(end) >= share - 2)
}

test "at any length, the overview shows the whole sentence, or else both of its ends" {
  (columns, rows) = each((44, 14), (80, 24), (121, 30))
  (word, mirror) = each(
    ("Step on no", "on no pets"),
    ("a-b,c", "Cba!"),
    ("上海自来水", "水来自海上"),
    ("abcdefghijklmnopqrstuvwxyz".repeat(2)[..], "zyxwvutsrqponmlkjihgfedcba".repeat(2)[..]),
  )

  // Both crews dig, or only the left one, or only the right one.
  keys = each("{word}\r{mirror}\r", "{word}\r\t", "\t{word}\r")
  var game = Game.new("odd", size: (columns, rows))
  while unicode.display_width(game.app.round.tunnel.start + game.app.round.tunnel.end)
      < 3 * columns {
    screen = game.press(keys)
    expect_overview(game, screen, columns)
  }
}

test "a finished sentence of any length has its score, and the words that fit, and counts the rest" {
  count = each(1, 4, 5, 6, 9, 10, 11, 20, 30, 40, 50, 60, 70, 500)
  half = List.filled_by(count, at => "é{nonsense(at)}").join(" ")
  words = "{half} odd ddo {spell(half.char_list().reversed())}".words().map(word => "{word}")
  var game = Game.new("odd")
  screen = game.press("{words.join(" ")}\r\r")
  expect score_in(screen) == 0 and screen.contains(is_waiting) and screen.contains("^Q quit")

  score_row = screen.lines().find_where(line => line.contains("Score")) else panic("it's shown")
  rows = screen.lines()[score_row + 1..23]
  entries =
    rows.join("   ").split_text("   ").map(entry => "{entry.trim()}").filter(entry => entry != "")
  expected = words.map(word => "{word} 0{if word == "odd" { "" } else { " (not listed)" }}")

  // The sentence gets the room first.
  expect rows.is_empty() == (count >= 50)
  if entries == expected or rows.is_empty() { return }
  shown = entries.size - 1
  expect entries == expected[..shown] + ["and {words.size - shown} more"]
  expect shown >= 3 * rows.size - 1
}

test "a word that's wider than the screen still shows its points" {
  var game = Game.new("odd")
  expect game.press("{"上".repeat(50)}\r\r").contains("上… 0 (not listed)")
}

test "following the hints wins the round" {
  expect screen_after(hint).contains("You can win in 4 words.")
  expect screen_after("{hint}\r".repeat(4) + "\r").contains("even odd on eve")
  expect screen_after("zebra\r{hint}").contains("The list can't win from here")
}

table Keys  | text: Str {
  a         | "a"
  y         | "y"
  never_    | "never\r"
  even      | "even\r"
  odd       | "odd\r"
  space     | " "
  enter     | "\r"
  tab       | "\t"
  next      | down
  previous  | up
  next_page | page_down
  erase     | backspace
  clear     | escape
  ask       | hint
  finish    | break_through
  restart   | new_round
  look      | browse
  rewrite   | start_retouch
}

test "whatever is pressed, on a screen of any size, the rules hold" (
  presses: List<Keys>,
  columns: u8,
  rows: u8,
) {
  var game = Game.new("odd", List.filled(each(0, 2), ("Noon", "noon")))
  game.session = ui.Session.new((Int(columns), Int(rows) % 40))
  for keys in presses {
    _ = game.press(keys.text)
    round = game.app.round
    expect game.app.chosen is none
      or game.app.chosen is some(row) and row < game.app.suggestions().size
    expect round.offers.value.all(offer => round.tunnel.after(round.crew, offer.word) is not none)
    if game.app.stage is :through(sentence) {
      letters = sentence.replace(" ", "").char_list()
      expect letters == letters.reversed()
    }
  }
}

// The suggestions take two columns here, and the whole list doesn't fit on one page.
const paged_size = (60, 16)

data Cell { word: Text, has_star: Bool, leaves: Text }

fn Cell.read(text: Str) -> Cell? {
  word = try text.words().first_where(part => part != "★" and part != "×")
  (_, leaves) = text.cut_text("→")
  Cell { word, has_star: text.starts_with("★"), leaves: (leaves else "").trim() }
}

fn panel_rows(frame: Frame) -> List<List<Run>> {
  frame.runs().filter(row => row.first() is some(run) and run.text.starts_with("│"))
}

// The suggestions on a screen of `paged_size`.
fn cells_in(frame: Frame) -> List<Cell> {
  panel_rows(frame).flat_map(runs => {
    row = runs.map(run => run.text).join("").char_list()
    row[2..row.size - 2].chunks(28).filter_map(cell => Cell.read(spell(cell)))
  })
}

fn highlighted_word(frame: Frame) -> Text? {
  lit = panel_rows(frame).flat_map(runs => runs.filter(run => run.style.reverse))
  expect lit.size <= 1
  Cell.read((try lit.first()).text)?.word
}

fn expect_suggestions(frame: Frame, judge: Referee) {
  fitting = judge.suggestions()
  expect frame.text().contains("Fitting words: {fitting.size} ")
  expect (highlighted_word(frame) is not none) == (judge.choice > 0)
  if fitting.is_empty() { return }

  cells = cells_in(frame)
  expect not cells.is_empty()
  if fitting.size <= 2 * panel_rows(frame).size {
    expect cells.map(cell => cell.word).sorted() == fitting.sorted()
  }

  for cell in cells {
    expect fitting.has(cell.word)
    next = judge.board.after(cell.word) else panic("a suggestion fits")
    expect cell.has_star == next.can_break_through()

    // With no rock to match, a word leaves just itself, which goes without saying.
    leaves = if judge.board.rock().is_empty() { "" } else { next.rock() }
    expect cell.leaves == leaves
      or cell.leaves.strip_suffix("…") is some(cut) and leaves.starts_with(cut)
  }
}

fn offer_in(screen: Str) -> Int? { number_after(screen, " scores ") }

fn expect_agreement(app: App, frame: Frame, judge: Referee) {
  (screen, board) = (frame.text(), judge.board)
  has_word = board.has(judge.required)
  expect app.round.tunnel.start == board.left.join(" ")
  expect app.round.tunnel.end == board.right.join(" ")
  expect app.typed == judge.line
  expect app.unsaved.map(find => (find.sentence, referee.plain(find.word))) == judge.wins
  expect screen.contains("Required word: {judge.required} ") and screen.contains("✓") == has_word
  expect screen.contains("Give up this tunnel?") == judge.is_asking
  expect screen.contains("The tunnels meet!") == (judge.screen is :finished)
  if judge.is_asking { return }

  match judge.screen {
    :finished => {
      expect app.stage == :through(board.sentence())
      if board.sentence().size <= 56 {
        expect screen.lines().count(line => line.trim() == board.sentence()) == 2
        expect screen.contains(is_waiting) == has_word
          and screen.contains("It lacks") == not has_word
        expect score_in(screen) == judge.score()
      }
    }
    :digging => {
      expect screen.contains("★ Breakthrough!") == (board.can_break_through() and has_word)
      expect screen.contains("☆ Breakthrough") == (board.can_break_through() and not has_word)
      expect offer_in(screen) == if board.can_break_through() { judge.score() } else { none }
      expect screen.contains(if board.is_left_turn { "Left crew ►" } else { "Right crew ◄" })
      expect screen.contains(
        if board.rock().is_empty() {
          "No leftover rock"
        } else {
          "Leftover rock: {"{board.rock()} ".first_bytes(40)}"
        }
      )
      expect_suggestions(frame, judge)
    }
  }
}

test "a crew is told the letters that it has to match next, as many as there's room for" {
  (size, columns, is_left_behind) = (each(1..=52), each(44, 60, 80, 121), each(false, true))

  // No two letters that are near each other are alike.
  dug = "abcdefghijklmnopqrstuvwxyz".repeat(2)[..size]
  owed = spell(dug.char_list().reversed())
  var game = Game.new("odd", size: (columns, 24))
  screen = game.press("{if is_left_behind { "\t" } else { "" }}{dug}\r")
  report =
    screen.lines().first_where(line => line.contains("Leftover rock")) else panic("it isn't shown")
  (before, needs) = report.cut_text(" crew needs ")
  room = columns - before.char_count() - " crew needs ".size - "… ".char_count()
  shown = referee.plain(needs else "")
  count = min(size, max(room, 0))
  expect shown == if is_left_behind { owed.first_bytes(count) } else { owed.last_bytes(count) }
}

// A real game and the referee's, which get the same keys.
type Match { game: Game, judge: Referee, frame: Frame }

fn Match.new(required: Str) -> Match {
  var game = Game.new(required, size: paged_size)
  frame = game.frame_after("")
  Match { game, judge: Referee { list: listed.words().map(word => "{word}"), required }, frame }
}

fn Match.press(edit self, key: Str) {
  highlighted = highlighted_word(@frame)
  @frame = @game.frame_after(key)

  // The referee can't know which word is drawn or hinted, so it takes those from the game.
  round = @game.app.round
  edit judge = @judge
  match judge.screen {
    _ if judge.is_asking and key == "y" => judge.new_round(round.required.text)
    _ if judge.is_asking => if key == "n" or key == escape { judge.is_asking = false }
    _ if key == new_round => if judge.has_work_to_lose() {
      judge.is_asking = true
    } else {
      judge.new_round(round.required.text)
    }
    :finished => if key == escape { judge.screen = :digging }
    :digging if key == hint => if @frame.text().contains("Try this") {
      judge.board.is_left_turn = round.crew is :left
      judge.set_line(@game.app.typed)
      expect judge.suggestions().has(judge.line)
    }
    :digging if key == "\r" => judge.enter(highlighted)
    :digging if key == "\t" => judge.switch_crew()
    :digging if key == down => judge.move_choice(1)
    :digging if key == up => judge.move_choice(-1)
    :digging if key == page_down => judge.move_choice(10)
    :digging if key == page_up => judge.move_choice(-10)
    :digging if key == backspace or key == other_backspace => judge.backspace()
    :digging if key == escape => judge.set_line("")
    :digging if key == break_through => judge.break_through()
    :digging => judge.set_line(judge.line + key)
  }

  expect_agreement(@game.app, @frame, @judge)
}

// Single keys seldom get far into a round, so some of these are several.
table Action    | keys: List<Text> {
  type_e        | ["e"]
  type_n        | ["n"]
  type_y        | ["y"]
  type_space    | [" "]
  type_comma    | [","]
  type_quote    | ["'"]
  dig_required  | ["E", "v", "e", "!", "\r"]
  dig_joined    | ["e", "v", "e", "-", "n", "\r"]
  dig_longer    | ["e", "v", "e", "n", "\r"]
  dig_two       | ["o", "n", " ", "n", "o", "\r"]
  dig_first     | [down, "\r"]
  dig_second    | [down, down, "\r"]
  dig_far       | [page_down, "\r"]
  dig_hint      | [hint, "\r"]
  press_enter   | ["\r"]
  press_tab     | ["\t"]
  press_down    | [down]
  press_up      | [up]
  press_pg_down | [page_down]
  press_pg_up   | [page_up]
  press_erase   | [backspace]
  press_ctrl_h  | [other_backspace]
  press_escape  | [escape]
  press_finish  | [break_through]
  press_restart | [new_round]
}

test "whatever is pressed, the screen shows what a plain game would" (actions: List<Action>) {
  var played = Match.new("eve")
  for action in actions {
    for key in action.keys { played.press(key) }
  }
}

test "after any two words, or a word and its mirror, the screen is as a plain game's" {
  words = listed.words().list()
  first = each(words)
  second = each(words + [spell(first.char_list().reversed())[..]])
  var played = Match.new("odd")
  for key in "{each("", "\t")}{first} {second}\r".chars { played.press("{key}") }
}

test "wherever a round has got to, Ctrl-N and the keys after it do as in a plain game" {
  var played = Match.new("eve")
  for key in each(
    "",
    " ?",
    "ne",
    "never\r{backspace}",
    "never\r",
    "noon\r",
    "noon\r\r",
    "eve\r",
    "eve\r\r",
    "eve\r\r{escape}",
  ).chars {
    played.press("{key}")
  }

  played.press(new_round)
  for _ in 0..2 { played.press(each("y", "n", escape, "\r", new_round)) }
}

test "either Backspace erases the line and the digs, all the way to an untouched tunnel" {
  var played = Match.new("odd")
  for key in "never\reven\ro".chars { played.press("{key}") }
  erase = each(backspace, other_backspace)
  for _ in 0..12 { played.press(erase) }
  expect played.game.app.round.tunnel.is_untouched() and played.game.app.typed == ""
}

test "Down reaches each fitting word once, and Enter digs the one that's highlighted" {
  (keys, fitting) = each(
    ("", listed),
    ("\t", listed),
    ("e", "even eve"),
    ("n\r", "even seven on"),
    ("\ts\r", "seven step"),
  )
  var dug = List<Text>()
  for presses in 1..=fitting.words().count() {
    var played = Match.new("odd")
    for key in keys.chars { played.press("{key}") }
    for _ in 0..presses { played.press(down) }
    word = highlighted_word(played.frame) else panic("nothing is highlighted")
    played.press("\r")
    expect played.judge.history.last() is some((_, last)) and last == word
    dug.push(word)
  }

  expect dug.sorted().join(" ") == fitting.words().list().sorted().join(" ")
}

test "the record and the counts are shown beside a long required word" {
  word = "a".repeat(each(1, 20, 45, 200))
  var game = Game.new(word, [(word, word)])
  screen = game.press("")
  expect screen.contains("Record: 1 ") and screen.contains("Collected: 1")
}
