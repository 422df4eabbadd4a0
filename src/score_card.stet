// How a score and its words are written on the screen.
import unicode
import extra/tui { Run, Style }
import ./score { Earning, Lexicon, Medal }
import ./styles { muted, width_of }

table medal_style(medal: Medal) -> Style {
  :bronze => Style { color: :numbered(173), bold: true }
  :silver => Style { color: :numbered(247), bold: true }
  :gold   => Style { color: :yellow, bold: true }
}

// A score, followed by its medal if it has one.
pub fn score_runs(points: Int) -> List<Run> {
  number = Run { text: "{points}", style: Style { bold: true } }
  medal = score.medal(points) else return [number]
  [number, Run { text: " {medal}", style: medal_style(medal) }]
}

// A word that's too long for a row is cut, so that its points still show.
fn entry(lexicon: Lexicon, earning: Earning, columns: Int) -> Run {
  points = " {earning.points}{if earning.word.is_listed { "" } else { " (not listed)" }}"
  word = unicode.truncate(lexicon.spelling(earning.word), max(columns - points.size, 1))
  Run { text: word + points, style: if earning.points == 0 { muted } else { Style {} } }
}

fn spaced(entries: [Run]) -> List<Run> {
  var runs = List<Run>()
  for run in entries {
    if not runs.is_empty() { runs.push(Run { text: "   " }) }
    runs.push(run)
  }

  runs
}

// As many words as fit, each with its points, and then a count of any that don't.
pub fn word_rows(
  lexicon: Lexicon,
  earnings: [Earning],
  columns: Int,
  rows: Int,
) -> List<List<Run>> {
  var filled = List<List<Run>>(), shown = 0
  while shown < earnings.size and filled.size < rows {
    var row = List<Run>()
    for earning in earnings[shown..] {
      row.push(entry(lexicon, earning, columns))
      if row.size > 1 and width_of(spaced(row)) > columns {
        _ = row.pop()
        break
      }
    }

    shown += row.size
    filled.push(row)
  }

  if shown < earnings.size and edit filled.last() is some(last) {
    last.push(more(earnings.size - shown))
    while last.size > 1 and width_of(spaced(last)) > columns {
      shown -= 1
      last.truncate(last.size - 2)
      last.push(more(earnings.size - shown))
    }
  }

  filled.map(row => spaced(row))
}

fn more(count: Int) -> Run { Run { text: "and {count} more", style: muted } }
