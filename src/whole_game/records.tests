// A word's record, and when a win is called a new one.
import server/scenarios { main_host }
import ../keys { backspace, break_through, browse, escape }
import ../main {
  collection_file, is_kept, press, saved_sentences, screen, start, with_game, write_collection,
  write_finds,
}

test "a win that scores 0 is collected, and is its word's record until it's beaten" with scenarios {
  with_game(() => {
    first = start("--word cider")
    press(first, "cider redic\r{break_through}", is_kept)
    expect screen(first).contains("Score: 0\n")
    expect screen(first).contains(" cider 0   redic 0 (not listed)\n")

    second = start("--word cider")
    expect screen(second).contains("Record: 0 ")
    press(second, "red I cider\r{break_through}", is_kept)
    expect screen(second).contains("Score: 9   New record!\n")
    press(second, escape, "Record: 9 ")
  })
}

test "a better find for another word doesn't stand in a record's way" with scenarios {
  with_game(() => {
    write_finds([("Top, top spot, pot", "top")])
    press(start("--word spot"), "Top spot\r\r", "Score: 7   New record!")
  })
}

test "a record is new until the player leaves its screen, and not a second time" with scenarios {
  with_game(() => {
    game = start("--word spot")
    press(game, "Top spot\r\r", "New record")
    press(game, browse, "Your collection")
    press(game, escape, "New record")
    press(game, escape, "Leftover rock")
    press(game, "\r", is_kept)
    expect not screen(game).contains("New record")
  })
}

test "a sentence that lacks the word is no record after one that was, even if it's typed ahead"
    with scenarios {
  is_typed_ahead = each(false, true)
  with_game(() => {
    game = start("--word spot")
    press(game, "Top spot\r\r", if is_typed_ahead { "" } else { "New record" })
    press(game, "{escape}{backspace}{escape}notes set on\r\r", "It lacks")
    press(game, "", "Collected: 1")
    expect screen(game).contains("Score: 10 bronze\n")
  })
}

test "a sentence that isn't saved sets no record" with scenarios {
  with_game(() => {
    game = start("--word spot")
    main_host().edit_disk(disk => disk.free_bytes = 0)
    press(game, "Top spot\r\r", "Not saved")
    expect screen(game).contains("Score: 7\n") and not screen(game).contains("ecord")
    press(game, escape, "Leftover rock")
    expect not screen(game).contains("ecord")

    press(game, "\r", "Not saved")
    main_host().edit_disk(disk => disk.free_bytes = 1 << 20)
    press(game, "\r", "Score: 7   New record!")
  })
}

test "a new record has to beat a win that's saved along with it" with scenarios {
  (first, second, record, score_line) = each(
    ("Top, top spot, pot", "Top spot", 8, "Score: 7\n"),
    ("Top spot", "Top, top spot, pot", 8, "Score: 8   New record!\n"),
    ("Top spot", "Top spot!", 7, "Score: 7\n"),
  )
  is_disk_full = each(false, true)
  with_game(() => {
    game = start("--word spot")
    if is_disk_full {
      main_host().edit_disk(disk => disk.free_bytes = 0)
    } else {
      write_collection("\{")
    }

    press(game, "{first}\r\r", "Not saved")
    main_host().edit_disk(disk => {
      disk.free_bytes = 1 << 20
      _ = disk.files.swap_remove(collection_file)
    })

    press(game, "{escape}{backspace}{escape}{second}\r\r", "Collected: 2")
    expect screen(game).contains(score_line) and screen(game).contains("Record: {record} ")
    expect saved_sentences() == [first, second]
  })
}

test "a new record has to beat what another game has saved meanwhile" with scenarios {
  (sentence, points) = each(("Top spot", 7), ("Top, top spot, pot", 8), ("Top top spot pot", 8))
  with_game(() => {
    (first, second) = (start("--word spot"), start("--word Spot"))
    press(first, "Top, top spot, pot\r{break_through}", "Score: 8   New record!")
    press(second, "{sentence}\r{break_through}", is_kept)
    expect screen(second).contains("Score: {points}\n") and saved_sentences().last() == sentence
    press(second, escape, "Leftover rock")
    expect screen(second).contains("Record: 8 ")
  })
}

test "of two games that win with the same score at once, just one sets the record" with scenarios {
  with_game(() => {
    games = [start("--word spot"), start("--word spot")]
    games[0].type_text("Top spot\r\r")
    games[1].type_text("Top spot{each("", "!")}\r\r")
    for game in games { press(game, "", is_kept) }
    expect games.count(game => screen(game).contains("New record")) == 1
  })
}
