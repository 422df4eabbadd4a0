// The picture: a mountain in cross-section, with a tunnel coming in from each side.
import unicode
import extra/tui { Frame, Run, Style }
import ./phrase
import ./rock { Crew }
import ./styles { accent, muted, success_style, unmatched_style, width_of }
import ./tunnel { Tunnel }

const owed_style = Style { color: :yellow, bold: true, reverse: true }
const stone_style = Style { color: :numbered(95) }
const slope_style = Style { color: :numbered(65) }
const snow_style = Style { color: :numbered(253) }

// The columns between the two drills that stay rock, however long the sentence gets.
const thinnest_wall = 14

// The tunnel's ceiling, the tunnel and its floor. Any rows above those are the skyline.
pub const tunnel_rows = 3

// Each peak's position and height, in hundredths of the picture.
const peaks = [(14, 45), (33, 78), (50, 100), (71, 68), (88, 42)]
const eighths = [" ", "▁", "▂", "▃", "▄", "▅", "▆", "▇", "█"]

fn draw_skyline(edit frame: Frame, rows: Int) {
  for column in 0..frame.columns {
    across = column * 1000 / frame.columns
    percent = peaks.map(((at, top)) => top - (across - at * 10).abs() * 3 / 10).max() else 0
    height = max(percent * rows * 8 / 100, 1)
    for row in 0..rows {
      filled = (height - (rows - 1 - row) * 8).clamp(0, 8)
      frame.put(column, row, eighths[filled], if row == 0 { snow_style } else { slope_style })
    }
  }
}

fn draw_stone(edit frame: Frame, row: Int) {
  for column in 0..frame.columns {
    is_speckled = (column * column * 37 + column * row * 59 + row * 17) % 101 < 22
    frame.put(column, row, if is_speckled { "▒" } else { "▓" }, stone_style)
  }
}

fn draw_rock(edit frame: Frame) {
  skyline_rows = max(frame.rows - tunnel_rows, 0)
  draw_skyline(edit frame, skyline_rows)
  for row in skyline_rows..frame.rows { draw_stone(edit frame, row) }
}

// The columns that each crew's words can take, beside its drill and their margins.
fn room_for_words(columns: Int) -> Int { max((columns - thinnest_wall) / 2 - 4, 1) }

pub fn shows_all_of(dug: Tunnel, columns: Int) -> Bool {
  max(unicode.display_width(dug.start), unicode.display_width(dug.end)) <= room_for_words(columns)
}

// One crew's tunnel, as much of it as there's room for, with the unmatched letters lit.
fn gallery(dug: Tunnel, crew: Crew, is_active: Bool, room: Int) -> List<Run> {
  shown = match crew {
    :left => unicode.truncate_start(dug.start, room)
    :right => unicode.truncate(dug.end, room)
  }

  drill = Run {
    text: if crew is :left { " ► " } else { " ◄ " },
    style: if is_active { accent } else { muted },
  }

  // This goes from the rock face outward, since that's where the unmatched letters are.
  var runs: List<Run> = [drill]
  var unmatched = if crew == dug.rock.ahead { dug.rock.letters.size } else { 0 }
  for c in crew.other().inward(shown.char_list()) {
    is_lit = unmatched > 0 and unicode.is_letter(c)
    if is_lit { unmatched -= 1 }
    runs.push(Run { text: "{c}", style: if is_lit { unmatched_style } else { Style {} } })
  }

  runs.push(Run { text: " " })
  if crew is :left { runs.reversed() } else { runs }
}

// The unmatched letters as the crew that's behind has to write them.
pub fn owed_letters(dug: Tunnel) -> Text {
  phrase.spell(dug.rock.behind().inward(dug.rock.letters))
}

pub fn draw_digging(edit frame: Frame, dug: Tunnel, active: Crew) {
  draw_rock(edit frame)
  row = frame.rows - 2
  room = room_for_words(frame.columns)
  left = gallery(dug, :left, active is :left, room)
  right = gallery(dug, :right, active is :right, room)
  wall_start = width_of(left)
  wall_end = frame.columns - width_of(right)
  wall = max(wall_end - wall_start, 0)
  frame.put(0, row, " ".repeat(wall_start), Style {})
  frame.put(wall_end, row, " ".repeat(width_of(right)), Style {})
  frame.put_row(0, row, left)
  frame.put_row(wall_end, row, right)
  if dug.breakthrough() is not none { frame.put(wall_start, row, "░".repeat(wall), success_style) }

  // The letters that a crew owes are set in the rock in front of its drill.
  match dug.rock.behind() {
    :left => frame.put(wall_start, row, unicode.truncate(owed_letters(dug), wall), owed_style)
    :right => {
      owed = unicode.truncate_start(owed_letters(dug), wall)
      frame.put(wall_end - unicode.display_width(owed), row, owed, owed_style)
    }
  }
}

pub fn draw_open(edit frame: Frame, sentence: Str) {
  draw_rock(edit frame)
  lit = unicode.center(unicode.truncate(sentence, frame.columns), frame.columns)
  frame.put(0, frame.rows - 2, lit, success_style)
}
