// The page that lists the finds, and the line on which one is retouched.
import extra/term_ui as ui
import extra/tui { Run }
import ./app { App, Browser, RetouchLine }
import ./collection { Find, Refusal }
import ./phrase
import ./score_card { score_runs }
import ./scoreboard { Scoreboard }
import ./styles { accent, alarm, muted, width_of }
import ./widgets { give_up_dialog, key_line }

pub fn show(edit app: App, browser: Browser) {
  if app.is_giving_up() { give_up_dialog(edit app, "go back") }
  board = copy app.ledger.board
  (order, other_order) = match browser.order {
    :newest_first => ("newest first", "best first")
    :best_first => ("best first", "newest first")
  }

  ui.panel("Your collection, {order}", height: :fill, padding: (1, 0), () => {
    if board.finds.is_empty() {
      return ui.text("Break through with a round's required word, and the sentence is kept here.")
    }

    find_list(edit app, browser)
  })

  if browser.line is some(line) { return retouch_line(edit app, line) }

  key_line([("↑↓ PgUp PgDn", "move or scroll"), ("Tab", other_order)])
  key_line([("Enter", "play again"), ("^R", "retouch"), ("Esc", "back"), ("^Q", "quit")])
  if ui.is_pressed(:enter) { app.play_again() }
  if ui.is_pressed(:char('r'), mods: :ctrl) { app.start_retouch() }
  if ui.is_pressed(:tab) { app.switch_order() }
  if ui.is_pressed(:escape) { app.toggle_collection() }
}

fn retouch_line(edit app: App, line: RetouchLine) {
  ui.column(padding: (1, 0), () => {
    ui.row(gap: 1, () => {
      ui.label("Retouch ►", style: accent)
      var typed = copy line.typed
      is_submitted = ui.text_input("retouch", edit typed)
      if typed != line.typed { app.set_retouch_text(typed) }
      if is_submitted { app.submit_retouch() }
    })

    match line.status {
      :editing | :due(_) => ui.label("Change capitals, spaces and punctuation.", style: muted)
      :refused(reason) => ui.text("Not saved: {refusal_text(reason, line.find)}", style: alarm)
      :failed(reason) => ui.text("Not saved: {reason}. Enter tries again.", style: alarm)
    }
  })

  key_line([("Enter", "save"), ("Esc", "cancel"), ("^Q", "quit")])
  if ui.is_pressed(:escape) { app.close_retouch() }
}

fn refusal_text(reason: Refusal, find: Find) -> Text {
  match reason {
    :unreadable(:bad_character(c)) =>
      "only letters, spaces and punctuation can be used, and not “{c}”."
    :unreadable(:no_letters) | :other_letters => "the letters have to stay the same."
    :lacks_word => "“{find.word}” has to stay a word of its own."
    :repeated => "you already have that sentence for “{find.word}”."
    :find_changed => "this find has been changed or removed outside this game. Restart to see the collection as it is now."
  }
}

fn find_list(edit app: App, browser: Browser) {
  board = copy app.ledger.board
  ui.with_size((_, page_rows) => {
    takes_focus = browser.line is none
    highlighted = ui.list("finds", board.finds.size, browser.highlighted, takes_focus, row => {
      position = board.position(browser.order, row)
      find_row(board.value, position, runs => {
        if row != browser.highlighted { return ui.styled_text(runs, width: :fill) }
        scrolling_text(edit app, browser, runs, page_rows)
      })
    })

    if takes_focus and highlighted != browser.highlighted { app.move_highlight(highlighted) }
  })
}

// The score has a column of its own, which a long sentence wraps beside.
fn find_row(board: Scoreboard, position: Size, show_text: fn(List<Run>)) {
  find = board.finds[position]
  score_text = score_runs(board.scores[position])
  size = phrase.letters_in(find.sentence).size.with_noun("letter", "letters")
  ui.row(gap: 1, () => {
    ui.styled_text(score_text, wraps: false, width: :fixed(max(width_of(score_text), 10)))
    show_text([Run { text: find.sentence }, Run { text: "   {find.word} · {size}", style: muted }])
  })
}

// Shows a page of the highlighted find. It takes a key from the list only if there's more to see
// in that direction.
fn scrolling_text(edit app: App, browser: Browser, runs: [Run], page_rows: Size) {
  ui.with_size(height: :fit, (columns, _) => {
    rows = tui.wrap(runs, columns)
    hidden = max(rows.size - page_rows, 0)
    first = min(browser.scrolled, hidden)
    for row in rows[first..].first_items(page_rows) { ui.styled_text(row, wraps: false) }

    if app.is_giving_up() { return }
    ui.intercept_keys(event => {
      step = match event {
        :key(:down, :plain) => 1
        :key(:up, :plain) => -1
        :key(:page_down, :plain) => page_rows
        :key(:page_up, :plain) => -page_rows
        else => return false
      }

      scrolled = (first + step).clamp(0, hidden)
      if scrolled == first { return false }
      app.scroll_find(scrolled)
      true
    })
  })
}
