// Draws the header and whichever of the three screens is open, and takes the keys that they share.
import extra/term_ui as ui
import extra/tui { Run, Style }
import ./app { App }
import ./collection_page
import ./digging_screen
import ./finished_screen
import ./mountain
import ./styles { accent, alarm, muted, success_style }

pub fn show(edit app: App) {
  ui.with_size((columns, rows) => {
    header(app)
    if copy app.browser is some(browser) { return collection_page.show(edit app, browser) }

    picture_height = ui.Length.fixed(mountain.tunnel_rows + if rows >= 22 { 4 } else { 0 })
    match copy app.stage {
      :digging => digging_screen.show(edit app, columns, picture_height)
      :through(sentence) => finished_screen.show(edit app, sentence, picture_height)
    }
  })

  if ui.is_pressed(:char('o'), mods: :ctrl) { app.toggle_collection() }
  if ui.is_pressed(:char('q'), mods: :ctrl) { ui.quit() }
}

// Its width is fixed, so that a long required word can't cut off the number.
fn tally(name: Str, number: Int, style: Style = Style {}) {
  text = "{name}: {number}"
  ui.label(text, style, width: :fixed(text.size))
}

fn header(app: App) {
  round = app.round
  is_dug = round.has_required_word()
  ui.row(gap: 2, padding: (1, 0), () => {
    runs: List<Run> = [
      Run { text: "Required word: " },
      Run { text: round.required.text, style: if is_dug { success_style } else { accent } },
      Run { text: if is_dug { " ✓" } else { "" }, style: success_style },
    ]
    ui.styled_text(runs, wraps: false)
    if app.ledger.board.record(round.required.letters) is some(record) { tally("Record", record) }
    ui.label("Tunnels That Meet Midway", style: muted, align: :center, width: :fill)
    tally("Collected", app.ledger.board.finds.size)
    if app.ledger.save_error is not none { tally("Unsaved", app.ledger.unsaved.size, alarm) }
  })
}
