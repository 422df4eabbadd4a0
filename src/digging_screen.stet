// The screen on which a round is played: the picture, the rock, the line and the suggestions.
import unicode
import extra/term_ui as ui
import extra/tui { Frame, Run, Style }
import ./app { App }
import ./mountain
import ./offers { Offer }
import ./phrase { Phrase, spell }
import ./styles { accent, muted, success_style, unmatched_style, width_of }
import ./tunnel { Tunnel }
import ./widgets { give_up_dialog, key_line }

const suggestion_width = 25
const page = 10

pub fn show(edit app: App, columns: Size, picture_height: ui.Length) {
  if app.is_giving_up() { give_up_dialog(edit app, "keep digging") } else { digging_keys(edit app) }
  ui.canvas(height: picture_height, (edit frame) => {
    mountain.draw_digging(edit frame, app.round.tunnel, app.round.crew)
  })

  ui.column(padding: (1, 0), () => {
    if not mountain.shows_all_of(app.round.tunnel, columns) {
      overview(app.round.tunnel, max(columns - 2, 0))
    }

    rock_report(app, columns - 2)
    input_line(edit app)
    ui.label(if app.notice.is_empty() { preview(app) } else { app.notice }, style: Style {
      color: :magenta,
    })
  })

  suggestion_panel(app)
  key_line([
    ("Enter", "dig"),
    ("↑↓", "choose"),
    ("Tab", "other crew"),
    ("Backspace", "take back"),
    ("Esc", "clear"),
  ])
  key_line([
    ("^G", "hint"),
    ("^T", "break through"),
    ("^N", "new round"),
    ("^O", "collection"),
    ("^Q", "quit"),
  ])
}

fn digging_keys(edit app: App) {
  ui.intercept_keys(event => {
    match event {
      :key(:tab, _) => app.switch_crew()
      :key(:down, :plain) => app.move_choice(1)
      :key(:up, :plain) => app.move_choice(-1)
      :key(:page_down, :plain) => app.move_choice(page)
      :key(:page_up, :plain) => app.move_choice(-page)
      :key(:escape, :plain) => app.set_line("")
      // Some terminals send Backspace as Ctrl-H.
      :key(:backspace, :plain) | :key(:char('h'), :ctrl) if app.typed.is_empty() => app.take_back()
      :key(:char('g'), :ctrl) => app.hint()
      :key(:char('t'), :ctrl) => app.break_through()
      :key(:char('n'), :ctrl) => app.request_new_round(:drawn)
      else => return false
    }

    true
  })
}

// The sentence so far, or else both of its ends. It gets two rows, or fewer on a low screen.
fn overview(dug: Tunnel, columns: Size) {
  in_full = tui.wrap([Run { text: "{dug.start} … {dug.end}" }], columns)
  ui.canvas(height: :at_most(min(in_full.size, 2)), (edit frame) => {
    if in_full.size > frame.rows {
      return draw_ends(edit frame, phrase.joined(dug.start, dug.end))
    }

    for row, runs in in_full { frame.put_row(0, row, runs) }
  })
}

fn draw_ends(edit frame: Frame, sentence: Str) {
  // Wrapping wastes room, so the sentence may be shorter than the frame. The ends mustn't overlap.
  share = min(frame.columns * frame.rows, unicode.display_width(sentence)) / 2
  first = unicode.truncate(sentence, share)
  if frame.rows == 1 {
    frame.put(0, 0, first + unicode.truncate_start(sentence, share, ellipsis: ""), Style {})
  } else {
    frame.put(0, 0, first, Style {})
    frame.put(0, 1, unicode.truncate_start(sentence, share), Style {})
  }
}

fn rock_line(dug: Tunnel, columns: Int) -> List<Run> {
  leftover = dug.rock
  if leftover.letters.is_empty() {
    return [Run { text: "No leftover rock. Either crew can dig any word." }]
  }

  lead_in: List<Run> = [
    Run { text: "Leftover rock: " },
    Run { text: spell(leftover.ahead.inward(leftover.letters)), style: unmatched_style },
    Run { text: "   The {leftover.behind()} crew needs " },
  ]

  // The screen's edge cuts off a line's end, which is what the right crew has to match first.
  owed = mountain.owed_letters(dug)
  needed = match leftover.behind() {
    :left => "{owed}…"
    :right => unicode.truncate_start("…{owed}", max(columns - width_of(lead_in), 1))
  }

  lead_in + [Run { text: needed, style: unmatched_style }]
}

fn rock_report(app: App, columns: Int) {
  round = app.round
  ui.styled_text(rock_line(round.tunnel, columns), wraps: false)
  sentence = round.tunnel.breakthrough() else return ui.label("")
  points = app.score_of(sentence)
  if round.has_required_word() {
    ui.label("★ Breakthrough! It scores {points}. Press Ctrl-T to finish.", style: success_style)
  } else {
    ui.label(
      "☆ Breakthrough on Ctrl-T scores {points}, but won't be saved without “{round.required.text}”.",
      style: Style { color: :green },
    )
  }
}

fn input_line(edit app: App) {
  ui.row(gap: 1, () => {
    ui.label(if app.round.crew is :left { "Left crew ►" } else { "Right crew ◄" }, style: accent)
    var line = copy app.typed
    is_submitted =
      ui.text_input("line", edit line, placeholder: "type a word or several, or choose below")
    if line != app.typed { app.set_line(line) }
    if is_submitted { app.submit() }
  })
}

// What Enter would do with the typed line. A word that's half typed often doesn't fit yet, so
// nothing is said about that.
fn preview(app: App) -> Text {
  if app.chosen is not none { return "" }
  words = Phrase.parse(app.typed) catch _ { return "" }
  leftover = app.round.tunnel.rock_after(app.round.crew, words) else return ""
  if leftover.letters.is_empty() { return "That fits, and leaves no rock." }
  "That fits, and leaves “{spell(leftover.ahead.inward(leftover.letters))}”."
}

fn suggestion_panel(app: App) {
  shown = app.suggestions()
  title = "Fitting words: {shown.size.with_commas()}   ★ opens a breakthrough   × dead end"
  ui.panel(title, height: :fill, padding: (1, 0), () => {
    if app.round.is_digging_ahead() {
      ui.text(
        "This crew is ahead, so whatever it digs adds to the rock. Tab goes to the crew that has to match it.",
        style: muted,
      )
    } else if app.round.offers.value.is_empty() {
      ui.text(
        "No listed word fits this rock. Type one of your own, or take the last dig back.",
        style: muted,
      )
    } else if shown.is_empty() {
      ui.text(
        "No fitting word in the list begins that way, but you can dig your own.",
        style: muted,
      )
    } else {
      ui.canvas((edit frame) => draw_suggestions(edit frame, app, shown))
    }
  })
}

// Fills the frame, a column at a time, with the page that has the chosen word on it.
fn draw_suggestions(edit frame: Frame, app: App, shown: [Size]) {
  if frame.rows == 0 { return }
  columns = max(frame.columns / suggestion_width, 1)
  width = frame.columns / columns
  per_page = columns * frame.rows
  first = (app.chosen else 0) / per_page * per_page
  for cell, at in shown[first..].first_items(per_page) {
    offer = app.round.offers.value[at]
    style = Style { ..offer_style(offer, app.round.required), reverse: app.chosen == first + cell }
    frame.put(
      cell / frame.rows * width,
      cell % frame.rows,
      unicode.fit(offer_text(offer, app.round.tunnel), max(width - 1, 0)),
      style,
    )
  }
}

fn offer_style(offer: Offer, required: Phrase) -> Style {
  if offer.word.letters == required.letters { return accent }
  match offer.outlook {
    :breakthrough => Style { color: :green }
    :open => Style {}
    :dead_end => muted
  }
}

fn offer_text(offer: Offer, dug: Tunnel) -> Text {
  mark = match offer.outlook {
    :breakthrough => "★"
    :open => " "
    :dead_end => "×"
  }

  leftover = spell(offer.leaves.ahead.inward(offer.leaves.letters))

  // With no rock to match, a word would only leave itself.
  is_worth_showing = not leftover.is_empty() and not dug.rock.letters.is_empty()
  "{mark} {offer.word.text}{if is_worth_showing { " → {leftover}" } else { "" }}"
}
