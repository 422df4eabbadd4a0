// The parts that all three screens have.
import extra/term_ui as ui
import extra/tui { Run, Style }
import ./app { App }
import ./styles { muted }

pub fn key_line(keys: [(Str, Str)]) {
  var runs = List<Run>()
  for (key, action) in keys {
    runs.push(Run { text: " {key}", style: Style { bold: true } })
    runs.push(Run { text: " {action} ", style: muted })
  }

  ui.styled_text(runs, wraps: false)
}

pub fn give_up_dialog(edit app: App, help_for_no: Str) {
  ui.dialog("give up", "Give up this tunnel?", () => {
    if ui.is_pressed(:char('y'), help: "new round") { app.answer_giving_up(true) }
    if ui.is_pressed(:char('n'), help: help_for_no) or ui.is_pressed(:escape) {
      app.answer_giving_up(false)
    }

    if ui.is_pressed(:char('q'), mods: :ctrl) { ui.quit() }
    ui.key_help()
  })
}
