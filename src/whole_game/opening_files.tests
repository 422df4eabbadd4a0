// Collection files that the game has to open, and damaged ones that it has to leave alone.
import server/scenarios
import ../keys { break_through, quit }
import ../main {
  evil_round, expect_refusal, press, read_collection, saved_sentences, screen, start, with_game,
  write_collection, write_finds,
}
import ../samples { file_of }

const second_find_slipped = file_of([("Reward a drawer.", "drawer"), ("Step on no pet", "step")])

const what_slipped =
  "collection.json in data: find 2, “Step on no pet”, doesn't read the same both ways"

test "a collection whose words have punctuation inside them opens, and grows" with scenarios {
  with_game(() => {
    write_finds([("Reward a dra,wer", "drawer"), ("We'll, Lew", "well")])
    game = start("--words words --word drawer")
    expect screen(game).contains("Collected: 2")
    press(game, "Reward,a,drawer\r{break_through}", "Collected: 3")
    expect saved_sentences() == ["Reward a dra,wer", "We'll, Lew", "Reward,a,drawer"]
  })
}

test "a damaged collection stops the game from starting, and is left alone" with scenarios {
  damaged = each("oops", file_of([("noon", "zebra")]))
  with_game(() => {
    write_collection(damaged)
    expect_refusal("--words words", 2, "can't read collection.json")
    expect read_collection() == damaged
  })
}

test "a damaged collection's message says which find to mend, and why" with scenarios {
  (damaged, message) = each(
    (second_find_slipped[..], what_slipped),
    (
      file_of([("Reward a drawer.", "pets")]),
      "collection.json in data: find 1, “Reward a drawer.”, lacks “pets”",
    ),
  )
  with_game(() => {
    write_collection(damaged)
    expect_refusal("--words words", 2, message)
    expect read_collection() == damaged
  })
}

test "a collection that's damaged during a game is left alone" with scenarios {
  with_game(() => {
    game = start(evil_round)
    write_collection("oops")
    press(game, "live\revil\r\r", "Not saved")
    game.type_text(quit)
    expect game.wait_for_exit(1s) == 1 and screen(game).contains("live evil")
    expect screen(game).contains("collection.json")
    expect read_collection() == "oops"
  })
}

test "a save that meets a damaged find names the file, and at exit says what to mend"
    with scenarios {
  with_game(() => {
    game = start("--words words --word drawer")
    write_collection(second_find_slipped)
    press(game, "Reward a drawer!\r{break_through}", "Not saved")
    expect screen(game).contains("collection.json")
    game.type_text(quit)
    expect game.wait_for_exit(1s) == 1 and screen(game).contains("Reward a drawer!")
    expect game.terminal_output().contains(what_slipped)
    expect read_collection() == second_find_slipped
  })
}
