// Changing how a find is written.
import extra/term_ui as ui
import server/scenarios { HostProcess, becomes_true, main_host }
import ../keys { backspace, browse, clear_line, down, escape, interrupt, quit, start_retouch }
import ../main {
  bare_finds, bare_spot, find_rows, frame, is_kept, is_line_open, loud_spot, noon, press,
  read_collection, saved_sentences, screen, start, start_with_bare_finds, with_game,
  write_collection, write_finds,
}
import ../samples { file_of, finds_in }

// Opens the collection, and a line for "top spot".
fn start_retouching() -> HostProcess {
  game = start_with_bare_finds()
  press(game, browse + down.repeat(3) + start_retouch, "Retouch ► top spot\n")
  game
}

fn highlighted(game: HostProcess) -> Text {
  ui.highlighted_text(frame(game)).words().list().join(" ")
}

test "a retouch takes its find's place, and is there after a kill" with scenarios {
  with_game(() => {
    game = start_with_bare_finds()
    press(game, browse + down, "^R retouch")
    press(game, start_retouch, "Retouch ► madam im adam\n")
    expect screen(game).contains("Enter save  Esc cancel")
    press(game, "{clear_line}  Madam,  I'm Adam. \r", "11 bronze  Madam, I'm Adam.")
    rows = find_rows(game)
    expect rows.size == 4 and rows[1] == "11 bronze Madam, I'm Adam. Adam · 11 letters"
    expect highlighted(game) == rows[1] and not is_line_open(game)
    game.signal(:kill)

    next = start("")
    press(next, browse, "Your collection")
    expect find_rows(next) == rows
    expect finds_in(read_collection() else "")
      == finds_in(bare_finds.replace("madam im adam", "Madam, I'm Adam."))
  })
}

test "a find's score, its place in best first and the record follow a retouch" with scenarios {
  with_game(() => {
    game = start_with_bare_finds("--word jar")
    expect screen(game).contains("Record: 9 ")
    press(game, "{browse}\t{down}{start_retouch}", "Retouch ► murder for a jar of redrum\n")
    press(game, "{clear_line}Murder for a jar of red rum.\r", "Record: 21 ")
    row = "21 silver Murder for a jar of red rum. jar · 21 letters"
    expect find_rows(game)[0] == row and highlighted(game) == row
    expect not screen(game).contains("New record")
    press(game, "\t", "Your collection, newest first")
    expect find_rows(game)[2] == row

    press(game, "{down}{down}{start_retouch}{clear_line}Murder for a jar of redrum\r", "Record: 9 ")
  })
}

test "a retouch leaves the round as it was" with scenarios {
  with_game(() => {
    game = start_with_bare_finds("--word drawer")
    press(game, "Reward\rdra", "Right crew ◄ dra\n")
    before = screen(game)
    press(game, "{browse}{start_retouch}{backspace.repeat(20)}TOP SPOT!\r", "TOP SPOT!   spot")
    press(game, escape, before)
    expect before.contains(" Reward ► ")
  })
}

test "in an empty collection, Ctrl-R does nothing" with scenarios {
  with_game(() => {
    game = start("")
    press(game, browse + start_retouch + "\t", "Your collection, best first")
    expect not is_line_open(game)
    game.type_text(quit)
    expect game.wait_for_exit(1s) == 0 and read_collection() is none
  })
}

test "a retouch is saved whatever key follows Enter in the same instant" with scenarios {
  keys = each(quit, interrupt, "{escape}{quit}", "{browse}{quit}")
  with_game(() => {
    game = start_retouching()
    game.type_text(".\r{keys}")
    expect game.wait_for_exit(1s) is not none and saved_sentences()[0] == "top spot."
  })
}

// Retouches that are refused or fail

test "a retouch that's refused stays on the line, with the reason" with scenarios {
  (typed, reason) = each(
    ("Tops, spot", "the letters have to stay the same."),
    ("Tóp spót", "the letters have to stay the same."),
    ("Top spot 2", "only letters, spaces and punctuation can be used, and not “2”."),
    ("", "the letters have to stay the same."),
    ("Tops pot", "“spot” has to stay a word of its own."),
  )
  with_game(() => {
    game = start_retouching()
    rows = find_rows(game)
    press(game, "{clear_line}{typed}\r", "Not saved: {reason}")
    expect screen(game).contains("Retouch ► {typed}".trim_end() + "\n")
    press(game, escape, "^R retouch")
    expect not is_line_open(game) and find_rows(game) == rows and highlighted(game) == rows[3]
    expect read_collection() == bare_finds
  })
}

test "a retouch can't repeat a find, and unchanged text just closes the line" with scenarios {
  with_game(() => {
    game = start_retouching()
    press(game, "{clear_line}Top spot!\r", "you already have that sentence for “spot”.")
    expect read_collection() == bare_finds
    press(game, "{backspace}?\r", "Top spot?   spot")
    expect saved_sentences()[0] == "Top spot?"

    // Nothing is saved, or this would be complained of.
    write_collection("\{")
    before = screen(game)
    press(game, start_retouch, "Retouch ► Top spot?")
    press(game, each("\r", "  \r"), before)
    expect read_collection() == "\{"
  })
}

test "a retouch neither repeats nor saves a win that's waiting" with scenarios {
  with_game(() => {
    game = start_with_bare_finds("--word spot")
    main_host().edit_disk(disk => disk.free_bytes = 0)
    press(game, "Top spot!!\r\r", "Not saved")
    main_host().edit_disk(disk => disk.free_bytes = 1 << 20)
    press(game, "{browse}{start_retouch}!\r", "you already have that sentence")
    press(game, "!\r", "Top spot!!!   spot")
    expect screen(game).contains("Unsaved: 1") and saved_sentences().size == 4
    press(game, "{escape}\r", is_kept)
    expect saved_sentences()[3..] == ["Top spot!!!", "Top spot!!"]
  })
}

test "a retouch that can't be saved says why, and Enter tries again" with scenarios {
  (contents, free_bytes, reason) = each(
    ("\{", 1 << 20, "can't read collection.json in data: "),
    (bare_finds[..], 0, "full"),
    (file_of([]), 1 << 20, "this find has been changed or removed"),
  )
  with_game(() => {
    game = start_retouching()
    write_collection(contents)
    main_host().edit_disk(disk => disk.free_bytes = free_bytes)
    press(game, "{clear_line}Top spot.\r", "Not saved: ")
    expect screen(game).contains(reason) and screen(game).contains("Retouch ► Top spot.\n")
    expect highlighted(game) == "7 top spot spot · 7 letters"
    expect read_collection() == contents

    main_host().edit_disk(disk => disk.free_bytes = 1 << 20)
    write_collection(bare_finds)
    press(game, "\r", "Top spot.   spot")
    expect saved_sentences()[0] == "Top spot."
  })
}

test "a retouch can be tried again after a failure that came too late to stop it" with scenarios {
  keys = each("\r", "!{backspace}\r", "{escape}{start_retouch}.\r")
  with_game(() => {
    game = start_retouching()

    // The new file is synced and takes the old one's place, and then its folder can't be synced.
    main_host().edit_disk(disk => disk.syncs_before_failure = 1)
    press(game, ".\r", "the system reported an error")
    expect saved_sentences()[0] == "top spot."
    main_host().edit_disk(disk => disk.syncs_before_failure = none)
    press(game, keys, "top spot.   spot")
    expect not is_line_open(game) and saved_sentences().size == 4
  })
}

// Files that change meanwhile

test "a retouch keeps what another game has saved, and the highlight stays on its find"
    with scenarios {
  with_game(() => {
    game = start_retouching()
    press(start("--word spot"), "top spot?\r\r", "Collected: 5")
    press(game, "?\r", "you already have that sentence")
    press(game, "{backspace}.\r", "Collected: 5")
    expect highlighted(game) == "7 top spot. spot · 7 letters"
    expect saved_sentences()
      == ["top spot.", "murder for a jar of redrum", "madam im adam", "Top spot!", "top spot?"]
  })
}

test "of two games that retouch one find at once, the one that shows its retouch has saved it"
    with scenarios {
  marks = [".", "?"]
  with_game(() => {
    games = [start_retouching(), start_retouching()]
    for at, game in games { game.type_text("{marks[at]}\r") }
    expect becomes_true(5s, () => {
      games.count(game => is_line_open(game)) == 1
        and games.any(game => screen(game).contains("changed or removed outside this game"))
    })

    winner = games.find_where(game => not is_line_open(game)) else panic("one has closed")
    expect saved_sentences()[0] == "top spot{marks[winner]}" and saved_sentences().size == 4
  })
}

test "a retouch can't repeat a find that has moved to its place" with scenarios {
  with_game(() => {
    write_finds([bare_spot, loud_spot])
    game = start("")
    write_finds([loud_spot, bare_spot])
    press(
      game,
      "{browse}{down}{start_retouch}{clear_line}Top spot!\r",
      "you already have that sentence",
    )
    expect screen(game).contains("Retouch ► Top spot!\n")
    press(game, "{backspace}?\r", "^R retouch")
    expect highlighted(game) == "7 Top spot? spot · 7 letters"
    expect saved_sentences() == ["Top spot!", "Top spot?"]
  })
}

test "a find that's gone can't be retouched, even to the text that's in its place" with scenarios {
  typed = each("Top spot!", "Top spot?")
  has_failed_first = each(false, true)
  with_game(() => {
    write_finds([bare_spot, loud_spot])
    game = start("")
    press(game, "{browse}{down}{start_retouch}{clear_line}{typed}", "Retouch ► {typed}\n")
    if has_failed_first {
      write_collection("\{")
      press(game, "\r", "can't read collection.json")
    }

    write_finds([loud_spot])
    press(game, "\r", "this find has been changed or removed")
    expect screen(game).contains("Retouch ► {typed}\n")
    expect read_collection() == file_of([loud_spot])
  })
}

test "a find is retouched after an earlier one has been deleted" with scenarios {
  with_game(() => {
    write_finds([noon, bare_spot, loud_spot])
    game = start("")
    write_finds([bare_spot, loud_spot])
    press(game, "{browse}{down}{start_retouch}.\r", "Collected: 2")
    expect find_rows(game) == ["7 Top spot! spot · 7 letters", "7 top spot. spot · 7 letters"]
    expect highlighted(game) == find_rows(game)[1] and not is_line_open(game)
    expect saved_sentences() == ["top spot.", "Top spot!"]
  })
}

test "a find whose word an editor has respelled is another find" with scenarios {
  respelled = file_of([("top spot", "Spot")])
  with_game(() => {
    write_finds([bare_spot])
    game = start("")
    write_collection(respelled)
    press(game, "{browse}{start_retouch}.\r", "changed or removed outside this game")
    expect screen(game).contains("Retouch ► top spot.\n") and read_collection() == respelled
  })
}
