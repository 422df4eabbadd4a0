// The screen after a breakthrough: the sentence, what has become of it, and its score.
import extra/term_ui as ui
import extra/tui { Run, Style }
import ./app { App }
import ./mountain
import ./phrase
import ./score
import ./score_card { score_runs }
import ./styles { accent, alarm, muted, success_style, width_of }
import ./widgets { give_up_dialog, key_line }

pub fn show(edit app: App, sentence: Str, picture_height: ui.Length) {
  if app.is_giving_up() { give_up_dialog(edit app, "go back") }
  ui.canvas(height: picture_height, (edit frame) => mountain.draw_open(edit frame, sentence))
  ui.column(height: :fill, padding: (2, 0), () => {
    ui.label("")
    ui.label("The tunnels meet!", style: success_style, align: :center)
    ui.label("")
    ui.text(sentence, style: Style { bold: true }, align: :center)
    ui.label("")
    ui.label(
      "{phrase.letters_in(sentence).size.with_noun("letter", "letters")}, the same from either end",
      style: muted,
      align: :center,
    )
    save_report(edit app)
    ui.label("")
    score_report(app, sentence)
  })

  key_line([("^N", "new round"), ("Esc", "keep digging"), ("^O", "collection"), ("^Q", "quit")])
  if ui.is_pressed(:char('n'), mods: :ctrl) { app.request_new_round(:drawn) }
  if ui.is_pressed(:escape) { app.keep_digging() }
}

fn score_report(app: App, sentence: Str) {
  var runs = [Run { text: "Score: " }] + score_runs(app.score_of(sentence))
  if app.ledger.is_new_record() {
    runs.push(Run { text: "   New record!", style: success_style })
  }

  ui.styled_text(runs, wraps: false, align: :center)
  ui.canvas((edit frame) => {
    lexicon = app.ledger.board.lexicon.value
    earnings = score.earnings(lexicon, sentence, app.round.required.letters)
    for row, words in score_card.word_rows(lexicon, earnings, frame.columns, frame.rows) {
      frame.put_row((frame.columns - width_of(words)) / 2, row, words)
    }
  })
}

fn save_report(edit app: App) {
  match app.save_status() {
    :lacks_word =>
      ui.text("It lacks “{app.round.required.text}”, so it isn't saved.", align: :center)
    // Only a test without main shows this, since main tries the save before the screen is drawn.
    :saving => ui.text("Saving…", style: accent, align: :center)
    :collected => ui.text("It's in your collection.", style: accent, align: :center)
    :replaced_by_retouch =>
      ui.text("You've retouched it in your collection.", style: accent, align: :center)
    :removed => ui.text("It's no longer in your collection.", style: alarm, align: :center)
    :failed(reason) => {
      ui.text("Not saved: {reason}. Enter tries again.", style: alarm, align: :center)
      if ui.is_pressed(:enter) { app.retry_save() }
    }
  }
}
