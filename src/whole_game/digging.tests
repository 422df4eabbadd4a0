// What the game says while the player digs, and how it reads keys from a real terminal.
import server/scenarios { HostProcess, write_file }
import ../keys { backspace, break_through, clear_line, escape, hint }
import ../main { press, screen, start, with_game }

fn start_with_small_list(word: Str) -> HostProcess {
  write_file("small", "step on no pets zebra")
  start("--words small --word {word}")
}

test "a line that fits says what rock it would leave" with scenarios {
  with_game(() => {
    game = start_with_small_list("step")
    press(game, "step\rpets", "That fits, and leaves no rock.")
    press(game, "{clear_line}no pets", "That fits, and leaves “no”.")
    press(game, "{clear_line}cats", "Right crew ◄ cats\n")
    expect not screen(game).contains("That fits")
    expect screen(game)
      .contains("No fitting word in the list begins that way, but you can dig your own.")
  })
}

test "breaking through before any dig says so, and the round goes on" with scenarios {
  key = each(break_through, "\r")
  with_game(() => {
    game = start_with_small_list("step")
    press(game, key, "Dig a word first.")
    press(game, "step\r", "Leftover rock: step")
  })
}

test "the hint and the panel say when the list is no help" with scenarios {
  with_game(() => {
    game = start_with_small_list("zebra")
    press(game, hint, "The list can't win this round, so you'll need words of your own.")
    expect screen(game).contains("Left crew ► type a word or several, or choose below\n")
    press(game, "zebra\r", "No listed word fits this rock.")
  })
}

test "an Alt key is Esc and then a key" with scenarios {
  with_game(() => {
    game = start("--word drawer")
    press(game, "a drawer", "Left crew ► a drawer\n")
    press(game, "{escape}b", "Left crew ► b\n")
  })
}

test "Esc and a quick Backspace are two keys" with scenarios {
  with_game(() => press(start("--words words"), "live\rxyz{escape}{backspace}", "Left crew ► live"))
}
