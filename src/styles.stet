// The styles that the screens and the picture share, and how wide styled text is.
import unicode
import extra/tui { Run, Style }

pub const muted = Style { dim: true }
pub const accent = Style { color: :cyan, bold: true }
pub const alarm = Style { color: :red, bold: true }
pub const success_style = Style { color: :green, bold: true }

// For the letters of the leftover rock.
pub const unmatched_style = Style { color: :yellow, bold: true }

pub fn width_of(runs: [Run]) -> Int { runs.sum(run => unicode.display_width(run.text)) }
