// What a terminal sends for each key, for the tests that type into the game. Enter and Tab are
// written as \r and \t.

pub const down = "\x1b[B"
pub const up = "\x1b[A"
pub const left = "\x1b[D"
pub const home = "\x1b[H"
pub const end = "\x1b[F"
pub const page_down = "\x1b[6~"
pub const page_up = "\x1b[5~"
pub const escape = "\x1b"
pub const backspace = "\x7f"
pub const other_backspace = "\x08"  // Ctrl-H

pub const hint = "\x07"           // Ctrl-G
pub const break_through = "\x14"  // Ctrl-T
pub const new_round = "\x0e"      // Ctrl-N
pub const browse = "\x0f"         // Ctrl-O
pub const start_retouch = "\x12"  // Ctrl-R
pub const clear_line = "\x15"     // Ctrl-U
pub const quit = "\x11"           // Ctrl-Q
pub const interrupt = "\x03"      // Ctrl-C
