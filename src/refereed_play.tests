// Plays the same keys in the real game and in the referee's, and compares them after each one.
import extra/tui { Frame, Run }
import ./app { App }
import ./keys {
  backspace, break_through, down, escape, hint, new_round, other_backspace, page_down, page_up, up,
}
import ./phrase { spell }
import ./referee { Referee }
import ./view { Game, is_waiting, listed, number_after, score_in }

// The suggestions take two columns here, and the whole list doesn't fit on one page.
const paged_size = (60, 16)

data Cell { word: Text, has_star: Bool, leaves: Text }

fn Cell.read(text: Str) -> Cell? {
  word = try text.words().first_where(part => part != "★" and part != "×")
  (_, leaves) = text.cut_text("→")
  Cell { word, has_star: text.starts_with("★"), leaves: (leaves else "").trim() }
}

fn panel_rows(frame: Frame) -> List<List<Run>> {
  frame.runs().filter(row => row.first() is some(run) and run.text.starts_with("│"))
}

// The suggestions on a screen of `paged_size`.
fn cells_in(frame: Frame) -> List<Cell> {
  panel_rows(frame).flat_map(runs => {
    row = runs.map(run => run.text).join("").char_list()
    row[2..row.size - 2].chunks(28).filter_map(cell => Cell.read(spell(cell)))
  })
}

fn highlighted_word(frame: Frame) -> Text? {
  lit = panel_rows(frame).flat_map(runs => runs.filter(run => run.style.reverse))
  expect lit.size <= 1
  Cell.read((try lit.first()).text)?.word
}

fn expect_suggestions(frame: Frame, judge: Referee) {
  fitting = judge.suggestions()
  expect frame.text().contains("Fitting words: {fitting.size} ")
  expect (highlighted_word(frame) is not none) == (judge.choice > 0)
  if fitting.is_empty() { return }

  cells = cells_in(frame)
  expect not cells.is_empty()
  if fitting.size <= 2 * panel_rows(frame).size {
    expect cells.map(cell => cell.word).sorted() == fitting.sorted()
  }

  for cell in cells {
    expect fitting.has(cell.word)
    next = judge.board.after(cell.word) else panic("a suggestion fits")
    expect cell.has_star == next.can_break_through()

    // With no rock to match, a word leaves just itself, which goes without saying.
    leaves = if judge.board.rock().is_empty() { "" } else { next.rock() }
    expect cell.leaves == leaves
      or cell.leaves.strip_suffix("…") is some(cut) and leaves.starts_with(cut)
  }
}

fn offer_in(screen: Str) -> Int? { number_after(screen, " scores ") }

fn expect_agreement(app: App, frame: Frame, judge: Referee) {
  (screen, board) = (frame.text(), judge.board)
  has_word = board.has(judge.required)
  expect app.round.tunnel.start == board.left.join(" ")
  expect app.round.tunnel.end == board.right.join(" ")
  expect app.typed == judge.line
  expect app.ledger.unsaved.map(find => (find.sentence, referee.plain(find.word))) == judge.wins
  expect screen.contains("Required word: {judge.required} ") and screen.contains("✓") == has_word
  expect screen.contains("Give up this tunnel?") == judge.is_asking
  expect screen.contains("The tunnels meet!") == (judge.screen is :finished)
  if judge.is_asking { return }

  match judge.screen {
    :finished => {
      expect app.stage == :through(board.sentence())
      if board.sentence().size <= 56 {
        expect screen.lines().count(line => line.trim() == board.sentence()) == 2
        expect screen.contains(is_waiting) == has_word
          and screen.contains("It lacks") == not has_word
        expect score_in(screen) == judge.score()
      }
    }
    :digging => {
      expect screen.contains("★ Breakthrough!") == (board.can_break_through() and has_word)
      expect screen.contains("☆ Breakthrough") == (board.can_break_through() and not has_word)
      expect offer_in(screen) == if board.can_break_through() { judge.score() } else { none }
      expect screen.contains(if board.is_left_turn { "Left crew ►" } else { "Right crew ◄" })
      expect screen.contains(
        if board.rock().is_empty() {
          "No leftover rock"
        } else {
          "Leftover rock: {"{board.rock()} ".first_bytes(40)}"
        }
      )
      expect_suggestions(frame, judge)
    }
  }
}

// A real game and the referee's, which get the same keys.
type Match { game: Game, judge: Referee, frame: Frame }

fn Match.new(required: Str) -> Match {
  var game = Game.new(required, size: paged_size)
  frame = game.frame_after("")
  Match { game, judge: Referee { list: listed.words().map(word => "{word}"), required }, frame }
}

fn Match.press(edit self, key: Str) {
  highlighted = highlighted_word(@frame)
  @frame = @game.frame_after(key)

  // The referee can't know which word is drawn or hinted, so it takes those from the game.
  round = @game.app.round
  edit judge = @judge
  match judge.screen {
    _ if judge.is_asking and key == "y" => judge.new_round(round.required.text)
    _ if judge.is_asking => if key == "n" or key == escape { judge.is_asking = false }
    _ if key == new_round => if judge.has_work_to_lose() {
      judge.is_asking = true
    } else {
      judge.new_round(round.required.text)
    }
    :finished => if key == escape { judge.screen = :digging }
    :digging if key == hint => if @frame.text().contains("Try this") {
      judge.board.is_left_turn = round.crew is :left
      judge.set_line(@game.app.typed)
      expect judge.suggestions().has(judge.line)
    }
    :digging if key == "\r" => judge.enter(highlighted)
    :digging if key == "\t" => judge.switch_crew()
    :digging if key == down => judge.move_choice(1)
    :digging if key == up => judge.move_choice(-1)
    :digging if key == page_down => judge.move_choice(10)
    :digging if key == page_up => judge.move_choice(-10)
    :digging if key == backspace or key == other_backspace => judge.backspace()
    :digging if key == escape => judge.set_line("")
    :digging if key == break_through => judge.break_through()
    :digging => judge.set_line(judge.line + key)
  }

  expect_agreement(@game.app, @frame, @judge)
}

// Single keys seldom get far into a round, so some of these are several.
table Action    | keys: List<Text> {
  type_e        | ["e"]
  type_n        | ["n"]
  type_y        | ["y"]
  type_space    | [" "]
  type_comma    | [","]
  type_quote    | ["'"]
  dig_required  | ["E", "v", "e", "!", "\r"]
  dig_joined    | ["e", "v", "e", "-", "n", "\r"]
  dig_longer    | ["e", "v", "e", "n", "\r"]
  dig_two       | ["o", "n", " ", "n", "o", "\r"]
  dig_first     | [down, "\r"]
  dig_second    | [down, down, "\r"]
  dig_far       | [page_down, "\r"]
  dig_hint      | [hint, "\r"]
  press_enter   | ["\r"]
  press_tab     | ["\t"]
  press_down    | [down]
  press_up      | [up]
  press_pg_down | [page_down]
  press_pg_up   | [page_up]
  press_erase   | [backspace]
  press_ctrl_h  | [other_backspace]
  press_escape  | [escape]
  press_finish  | [break_through]
  press_restart | [new_round]
}

test "whatever is pressed, the screen shows what a plain game would" (actions: List<Action>) {
  var played = Match.new("eve")
  for action in actions {
    for key in action.keys { played.press(key) }
  }
}

test "after any two words, or a word and its mirror, the screen is as a plain game's" {
  words = listed.words().list()
  first = each(words)
  second = each(words + [spell(first.char_list().reversed())[..]])
  var played = Match.new("odd")
  for key in "{each("", "\t")}{first} {second}\r".chars { played.press("{key}") }
}

test "wherever a round has got to, Ctrl-N and the keys after it do as in a plain game" {
  var played = Match.new("eve")
  for key in each(
    "",
    " ?",
    "ne",
    "never\r{backspace}",
    "never\r",
    "noon\r",
    "noon\r\r",
    "eve\r",
    "eve\r\r",
    "eve\r\r{escape}",
  ).chars {
    played.press("{key}")
  }

  played.press(new_round)
  for _ in 0..2 { played.press(each("y", "n", escape, "\r", new_round)) }
}

test "either Backspace erases the line and the digs, all the way to an untouched tunnel" {
  var played = Match.new("odd")
  for key in "never\reven\ro".chars { played.press("{key}") }
  erase = each(backspace, other_backspace)
  for _ in 0..12 { played.press(erase) }
  expect played.game.app.round.tunnel.is_untouched() and played.game.app.typed == ""
}

test "Down reaches each fitting word once, and Enter digs the one that's highlighted" {
  (keys, fitting) = each(
    ("", listed),
    ("\t", listed),
    ("e", "even eve"),
    ("n\r", "even seven on"),
    ("\ts\r", "seven step"),
  )
  var dug = List<Text>()
  for presses in 1..=fitting.words().count() {
    var played = Match.new("odd")
    for key in keys.chars { played.press("{key}") }
    for _ in 0..presses { played.press(down) }
    word = highlighted_word(played.frame) else panic("nothing is highlighted")
    played.press("\r")
    expect played.judge.history.last() is some((_, last)) and last == word
    dug.push(word)
  }

  expect dug.sorted().join(" ") == fitting.words().list().sorted().join(" ")
}
