// The collection's page, and playing a find's word again.
import server/scenarios { HostProcess, write_file }
import ../keys { break_through, browse, down, escape, hint, page_down, page_up, quit }
import ../main {
  evil_round, find_rows, press, read_collection, saved_sentences, screen, start, with_game,
  write_collection, write_finds,
}
import ../samples { file_of }

const four_finds = file_of([
  ("Top spot", "spot"),
  ("Murder for a jar of red rum", "jar"),
  ("we I view", "view"),
  ("Step on no pets", "pets"),
])

fn find_scores(game: HostProcess) -> List<Int> {
  find_rows(game).filter_map(row => row.cut(' ').0.to_int())
}

test "the collection page lists every find, with the newest first" with scenarios {
  with_game(() => {
    write_finds([("Noon!", "noon")])
    game = start(evil_round)
    press(game, "live\revil\r\r", "Collected: 2")
    press(game, browse, "Your collection")
    expect find_rows(game) == ["2 live evil evil · 8 letters", "1 Noon! noon · 4 letters"]
  })
}

test "old finds have scores by the list in use, and sorting them leaves the file alone"
    with scenarios {
  with_game(() => {
    write_collection(four_finds)
    game = start("")
    press(game, browse, "Your collection, newest first")
    newest_first = find_rows(game)
    expect newest_first == [
      "4 Step on no pets pets · 12 letters",
      "7 we I view view · 7 letters",
      "21 silver Murder for a jar of red rum jar · 21 letters",
      "7 Top spot spot · 7 letters",
    ]
    press(game, "\t", "Your collection, best first")
    expect find_rows(game) == [2, 1, 3, 0].map(row => newest_first[row])

    write_file("one", "top")
    other = start("--words one")
    press(other, browse, "Your collection")
    expect find_scores(other) == [0, 0, 0, 7]

    for each_game in [game, other] {
      each_game.type_text(quit)
      expect each_game.wait_for_exit(1s) == 0
    }

    expect read_collection() == four_finds
  })
}

test "the keys that are shown reach the start, the middle and the end of a tall find"
    with scenarios {
  tall = "top spot ".repeat(200) + "noon" + " top spot".repeat(200)
  with_game(() => {
    write_finds([(tall, "spot")])
    game = start("")
    press(game, browse, "↑↓ PgUp PgDn")
    first_page = screen(game)
    expect not first_page.contains("noon")
    press(game, page_down, "noon")
    press(game, page_down.repeat(2), "spot · 2,804 letters")
    press(game, page_up.repeat(3), first_page)
  })
}

test "a find's word can be played again, once the player has agreed to drop the tunnel"
    with scenarios {
  with_game(() => {
    write_collection(four_finds)
    game = start("--word drawer")
    press(game, "Reward\r{browse}\t\r", "Give up this tunnel?")
    press(game, "n", "Your collection, best first")
    press(game, escape, " Reward ► ")
    press(game, "{browse}\t\r", "Give up this tunnel?")
    press(game, "y", "Required word: jar  Record: 21 ")
    expect screen(game).contains("No leftover rock") and not screen(game).contains("Reward")
    expect read_collection() == four_finds

    press(game, "Murder for a jar of red rum!\r{break_through}", "Collected: 5")
    expect screen(game).contains("Score: 21 silver\n") and saved_sentences().size == 5
    press(game, "{browse}\r", "No leftover rock")
    expect screen(game).contains("Required word: jar ")
  })
}

test "a word that the list lacks joins it for hints, and only counts for its own finds"
    with scenarios {
  with_game(() => {
    write_finds([("Lonely Tylenol", "Tylenol"), ("Lonely Tylenol", "lonely")])
    game = start("--word drawer")
    press(game, browse, "Your collection")
    expect find_scores(game) == [0, 13]
    press(game, "{down}\r", "Required word: Tylenol  Record: 13 ")
    suggestions = screen(game).lines().first_where(line => line.starts_with("│"))
    expect suggestions is some(row) and row.starts_with("│ × Tylenol ")
    press(game, hint, "You can win in 2 words.")
    press(game, "\r{hint}\r", "★ Breakthrough! It scores 13.")

    for each_game in [game, start("--word Tylenol")] {
      press(each_game, browse, "Your collection")
      expect find_scores(each_game) == [0, 13]
    }

    press(game, "\ry", "Required word: lonely  Record: 0 ")
    press(game, "Lonely Tylenol!\r", "It scores 0.")
  })
}
