// What the screen shows, and what each key does.
import unicode
import extra/term_ui as ui
import extra/tui { Frame, Run, Style }
import ./app { App }
import ./collection_page
import ./mountain
import ./offers { Offer }
import ./phrase { Phrase, spell }
import ./score
import ./score_card { score_runs }
import ./styles { accent, alarm, muted, success_style, unmatched_style, width_of }
import ./tunnel { Tunnel }
import ./widgets { give_up_dialog, key_line }

const suggestion_width = 25
const page = 10

pub fn show(edit app: App) {
  ui.with_size((columns, rows) => {
    header(app)
    if copy app.browser is some(browser) { return collection_page.show(edit app, browser) }

    picture_height = ui.Length.fixed(mountain.tunnel_rows + if rows >= 22 { 4 } else { 0 })
    match copy app.stage {
      :digging => digging(edit app, columns, picture_height)
      :through(sentence) => finished(edit app, sentence, picture_height)
    }
  })

  if ui.is_pressed(:char('o'), mods: :ctrl) { app.toggle_collection() }
  if ui.is_pressed(:char('q'), mods: :ctrl) { ui.quit() }
}

// Its width is fixed, so that a long required word can't cut off the number.
fn tally(name: Str, number: Int, style: Style = Style {}) {
  text = "{name}: {number}"
  ui.label(text, style, width: :fixed(text.size))
}

fn header(app: App) {
  round = app.round
  is_dug = round.has_required_word()
  ui.row(gap: 2, padding: (1, 0), () => {
    runs: List<Run> = [
      Run { text: "Required word: " },
      Run { text: round.required.text, style: if is_dug { success_style } else { accent } },
      Run { text: if is_dug { " ✓" } else { "" }, style: success_style },
    ]
    ui.styled_text(runs, wraps: false)
    if app.board.record(round.required.letters) is some(record) { tally("Record", record) }
    ui.label("Tunnels That Meet Midway", style: muted, align: :center, width: :fill)
    tally("Collected", app.board.finds.size)
    if app.save_error is not none { tally("Unsaved", app.unsaved.size, alarm) }
  })
}

fn digging(edit app: App, columns: Size, picture_height: ui.Length) {
  if app.is_giving_up() { give_up_dialog(edit app, "keep digging") } else { digging_keys(edit app) }
  ui.canvas(height: picture_height, (edit frame) => {
    mountain.draw_digging(edit frame, app.round.tunnel, app.round.crew)
  })

  ui.column(padding: (1, 0), () => {
    if not mountain.shows_all_of(app.round.tunnel, columns) {
      overview(app.round.tunnel, max(columns - 2, 0))
    }

    rock_report(app, columns - 2)
    input_line(edit app)
    ui.label(if app.notice.is_empty() { preview(app) } else { app.notice }, style: Style {
      color: :magenta,
    })
  })

  suggestion_panel(app)
  key_line([
    ("Enter", "dig"),
    ("↑↓", "choose"),
    ("Tab", "other crew"),
    ("Backspace", "take back"),
    ("Esc", "clear"),
  ])
  key_line([
    ("^G", "hint"),
    ("^T", "break through"),
    ("^N", "new round"),
    ("^O", "collection"),
    ("^Q", "quit"),
  ])
}

fn digging_keys(edit app: App) {
  ui.intercept_keys(event => {
    match event {
      :key(:tab, _) => app.switch_crew()
      :key(:down, :plain) => app.move_choice(1)
      :key(:up, :plain) => app.move_choice(-1)
      :key(:page_down, :plain) => app.move_choice(page)
      :key(:page_up, :plain) => app.move_choice(-page)
      :key(:escape, :plain) => app.set_line("")
      // Some terminals send Backspace as Ctrl-H.
      :key(:backspace, :plain) | :key(:char('h'), :ctrl) if app.typed.is_empty() => app.take_back()
      :key(:char('g'), :ctrl) => app.hint()
      :key(:char('t'), :ctrl) => app.break_through()
      :key(:char('n'), :ctrl) => app.request_new_round(:drawn)
      else => return false
    }

    true
  })
}

// The sentence so far, or else both of its ends. It gets two rows, or fewer on a low screen.
fn overview(dug: Tunnel, columns: Size) {
  in_full = tui.wrap([Run { text: "{dug.start} … {dug.end}" }], columns)
  ui.canvas(height: :at_most(min(in_full.size, 2)), (edit frame) => {
    if in_full.size > frame.rows {
      return draw_ends(edit frame, phrase.joined(dug.start, dug.end))
    }

    for row, runs in in_full { frame.put_row(0, row, runs) }
  })
}

fn draw_ends(edit frame: Frame, sentence: Str) {
  // Wrapping wastes room, so the sentence may be shorter than the frame. The ends mustn't overlap.
  share = min(frame.columns * frame.rows, unicode.display_width(sentence)) / 2
  first = unicode.truncate(sentence, share)
  if frame.rows == 1 {
    frame.put(0, 0, first + unicode.truncate_start(sentence, share, ellipsis: ""), Style {})
  } else {
    frame.put(0, 0, first, Style {})
    frame.put(0, 1, unicode.truncate_start(sentence, share), Style {})
  }
}

fn rock_line(dug: Tunnel, columns: Int) -> List<Run> {
  leftover = dug.rock
  if leftover.letters.is_empty() {
    return [Run { text: "No leftover rock. Either crew can dig any word." }]
  }

  lead_in: List<Run> = [
    Run { text: "Leftover rock: " },
    Run { text: spell(leftover.ahead.inward(leftover.letters)), style: unmatched_style },
    Run { text: "   The {leftover.behind()} crew needs " },
  ]

  // The screen's edge cuts off a line's end, which is what the right crew has to match first.
  owed = mountain.owed_letters(dug)
  needed = match leftover.behind() {
    :left => "{owed}…"
    :right => unicode.truncate_start("…{owed}", max(columns - width_of(lead_in), 1))
  }

  lead_in + [Run { text: needed, style: unmatched_style }]
}

fn rock_report(app: App, columns: Int) {
  round = app.round
  ui.styled_text(rock_line(round.tunnel, columns), wraps: false)
  sentence = round.tunnel.breakthrough() else return ui.label("")
  points = app.score_of(sentence)
  if round.has_required_word() {
    ui.label("★ Breakthrough! It scores {points}. Press Ctrl-T to finish.", style: success_style)
  } else {
    ui.label(
      "☆ Breakthrough on Ctrl-T scores {points}, but won't be saved without “{round.required.text}”.",
      style: Style { color: :green },
    )
  }
}

fn input_line(edit app: App) {
  ui.row(gap: 1, () => {
    ui.label(if app.round.crew is :left { "Left crew ►" } else { "Right crew ◄" }, style: accent)
    var line = copy app.typed
    is_submitted =
      ui.text_input("line", edit line, placeholder: "type a word or several, or choose below")
    if line != app.typed { app.set_line(line) }
    if is_submitted { app.submit() }
  })
}

// What Enter would do with the typed line. A word that's half typed often doesn't fit yet, so
// nothing is said about that.
fn preview(app: App) -> Text {
  if app.chosen is not none { return "" }
  words = Phrase.parse(app.typed) catch _ { return "" }
  leftover = app.round.tunnel.rock_after(app.round.crew, words) else return ""
  if leftover.letters.is_empty() { return "That fits, and leaves no rock." }
  "That fits, and leaves “{spell(leftover.ahead.inward(leftover.letters))}”."
}

fn suggestion_panel(app: App) {
  shown = app.suggestions()
  title = "Fitting words: {shown.size.with_commas()}   ★ opens a breakthrough   × dead end"
  ui.panel(title, height: :fill, padding: (1, 0), () => {
    if app.round.is_digging_ahead() {
      ui.text(
        "This crew is ahead, so whatever it digs adds to the rock. Tab goes to the crew that has to match it.",
        style: muted,
      )
    } else if app.round.offers.value.is_empty() {
      ui.text(
        "No listed word fits this rock. Type one of your own, or take the last dig back.",
        style: muted,
      )
    } else if shown.is_empty() {
      ui.text(
        "No fitting word in the list begins that way, but you can dig your own.",
        style: muted,
      )
    } else {
      ui.canvas((edit frame) => draw_suggestions(edit frame, app, shown))
    }
  })
}

// Fills the frame, a column at a time, with the page that has the chosen word on it.
fn draw_suggestions(edit frame: Frame, app: App, shown: [Size]) {
  if frame.rows == 0 { return }
  columns = max(frame.columns / suggestion_width, 1)
  width = frame.columns / columns
  per_page = columns * frame.rows
  first = (app.chosen else 0) / per_page * per_page
  for cell, at in shown[first..].first_items(per_page) {
    offer = app.round.offers.value[at]
    style = Style { ..offer_style(offer, app.round.required), reverse: app.chosen == first + cell }
    frame.put(
      cell / frame.rows * width,
      cell % frame.rows,
      unicode.fit(offer_text(offer, app.round.tunnel), max(width - 1, 0)),
      style,
    )
  }
}

fn offer_style(offer: Offer, required: Phrase) -> Style {
  if offer.word.letters == required.letters { return accent }
  match offer.outlook {
    :breakthrough => Style { color: :green }
    :open => Style {}
    :dead_end => muted
  }
}

fn offer_text(offer: Offer, dug: Tunnel) -> Text {
  mark = match offer.outlook {
    :breakthrough => "★"
    :open => " "
    :dead_end => "×"
  }

  leftover = spell(offer.leaves.ahead.inward(offer.leaves.letters))

  // With no rock to match, a word would only leave itself.
  is_worth_showing = not leftover.is_empty() and not dug.rock.letters.is_empty()
  "{mark} {offer.word.text}{if is_worth_showing { " → {leftover}" } else { "" }}"
}

fn finished(edit app: App, sentence: Str, picture_height: ui.Length) {
  if app.is_giving_up() { give_up_dialog(edit app, "go back") }
  ui.canvas(height: picture_height, (edit frame) => mountain.draw_open(edit frame, sentence))
  ui.column(height: :fill, padding: (2, 0), () => {
    ui.label("")
    ui.label("The tunnels meet!", style: success_style, align: :center)
    ui.label("")
    ui.text(sentence, style: Style { bold: true }, align: :center)
    ui.label("")
    ui.label(
      "{phrase.letters_in(sentence).size.with_noun("letter", "letters")}, the same from either end",
      style: muted,
      align: :center,
    )
    save_report(edit app)
    ui.label("")
    score_report(app, sentence)
  })

  key_line([("^N", "new round"), ("Esc", "keep digging"), ("^O", "collection"), ("^Q", "quit")])
  if ui.is_pressed(:char('n'), mods: :ctrl) { app.request_new_round(:drawn) }
  if ui.is_pressed(:escape) { app.keep_digging() }
}

fn score_report(app: App, sentence: Str) {
  var runs = [Run { text: "Score: " }] + score_runs(app.score_of(sentence))
  if app.is_new_record {
    runs.push(Run { text: "   New record!", style: success_style })
  }

  ui.styled_text(runs, wraps: false, align: :center)
  ui.canvas((edit frame) => {
    lexicon = app.board.lexicon.value
    earnings = score.earnings(lexicon, sentence, app.round.required.letters)
    for row, words in score_card.word_rows(lexicon, earnings, frame.columns, frame.rows) {
      frame.put_row((frame.columns - width_of(words)) / 2, row, words)
    }
  })
}

fn save_report(edit app: App) {
  match app.save_status() {
    :lacks_word =>
      ui.text("It lacks “{app.round.required.text}”, so it isn't saved.", align: :center)
    // Only a test without main shows this, since main tries the save before the screen is drawn.
    :saving => ui.text("Saving…", style: accent, align: :center)
    :collected => ui.text("It's in your collection.", style: accent, align: :center)
    :retouched => ui.text("You've retouched it in your collection.", style: accent, align: :center)
    :removed => ui.text("It's no longer in your collection.", style: alarm, align: :center)
    :failed(reason) => {
      ui.text("Not saved: {reason}. Enter tries again.", style: alarm, align: :center)
      if ui.is_pressed(:enter) { app.save_error = none }
    }
  }
}
