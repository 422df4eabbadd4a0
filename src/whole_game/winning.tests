// Which breakthroughs win, and what they score.
import server/scenarios { write_file }
import ../keys { break_through, hint, quit }
import ../main {
  evil_round, is_kept, press, read_collection, saved_sentences, screen, start, with_game,
}

test "the first round in README.md goes as it says" with scenarios {
  with_game(() => {
    game = start("--word drawer")
    press(game, "Reward a\r", "Leftover rock: rewarda ")
    expect screen(game).contains("Right crew ◄")
    press(game, "drawer.\r", "Leftover rock: a ")
    press(game, break_through, is_kept)
    expect screen(game).contains("Score: 3 ") and saved_sentences() == ["Reward a drawer."]
  })
}

test "a required word that follows a dash gets its ✓, and wins" with scenarios {
  sentence = "A man, a plan, a canal{each("—", "-")}Panama!"
  with_game(() => {
    game = start("--word Panama")
    press(game, "{sentence}\r", "Panama ✓")
    press(game, hint, "You're there.")
    press(game, break_through, is_kept)
    expect saved_sentences() == [sentence]
    expect screen(start("--word Panama")).contains("Collected: 1")
  })
}

test "a word that punctuation sets apart is saved" with scenarios {
  (sentence, word) = each(
    ("Reward,a,drawer", "drawer"),
    ("Live...evil", "live"),
    ("Oy,oy—yo-yo!", "yo-yo"),
    ("Dog's god", "god"),
  )
  with_game(() => {
    game = start("--words words --word {word}")
    press(game, "{sentence}\r{break_through}", is_kept)
    expect saved_sentences() == [sentence]
  })
}

test "a word that isn't set apart, or has a space in it, isn't saved" with scenarios {
  (sentence, word) = each(
    ("Dog's god", "dog"),
    ("Dog’s god", "dog"),
    ("Reward,a,drawer", "raw"),
    ("Oy, oy, yo yo", "yo-yo"),
  )
  with_game(() => {
    game = start("--words words --word {word}")
    press(game, "{sentence}\r{break_through}", "It lacks “{word}”")
    game.type_text(quit)
    expect game.wait_for_exit(1s) == 0 and read_collection() is none
  })
}

test "a breakthrough without the required word saves nothing" with scenarios {
  with_game(() => {
    game = start(evil_round)
    press(game, "lived\rdevil\r\r", "It lacks “evil”")
    game.type_text(quit)
    expect game.wait_for_exit(1s) == 0 and read_collection() is none
  })
}

test "a sentence is collected once, however its required word was spelled" with scenarios {
  with_game(() => {
    press(start(evil_round), "live\revil\r\r", is_kept)
    press(start("--words words --word Evil"), "live\revil\r\r", is_kept)
    expect saved_sentences() == ["live evil"]
  })
}

test "a win is offered with its score, and finished with its medal and its words" with scenarios {
  with_game(() => {
    game = start("--word Panama")
    expect not screen(game).contains("Record")
    press(game, "A man, a plan, a canal—Panama!\r", "It scores 19.")
    press(game, break_through, is_kept)
    expect screen(game).contains("Score: 19 bronze   New record!")
    expect screen(game).contains(" a 1   man 3   plan 4   canal 5   Panama 6\n")
    expect screen(start("--word PANAMA")).contains("Record: 19 ")
    expect not screen(start("--word canal")).contains("Record")
  })
}

test "a sentence that lacks the word has a score too, and isn't saved" with scenarios {
  (sentence, points, medal, words) = each(
    ("Step on no pets", 4, "", "step 1   on 1   no 1   pets 1\n"),
    ("Step on no pets, step on no pets", 4, "", "step 1   on 1   no 1   pets 1\n"),
    ("Top, top spot, pot", 8, "", "top 3   spot 4   pot 1\n"),
    ("notes set on", 10, " bronze", "notes 5   set 3   on 2\n"),
    ("Madam, I'm Adam", 11, " bronze", "madam 5   I'm 2   Adam 4\n"),
    (
      "Eva, can I see bees in a cave?",
      14,
      " bronze",
      "Eva 3   can 3   I 1   see 0   bees 0 (not listed)   in 2   a 1   cave 4\n",
    ),
    ("Never odd or even. Murder for a jar of red rum? Never odd or even.", 35, " gold", "rum 3\n"),
  )
  with_game(() => {
    game = start("--word drawer")
    press(game, "{sentence}\r", "scores {points}, but won't be saved without “drawer”.")
    press(game, break_through, "It lacks “drawer”")
    expect screen(game).contains("Score: {points}{medal}\n") and screen(game).contains(words)
    game.type_text(quit)
    expect game.wait_for_exit(1s) == 0 and read_collection() is none
  })
}

test "scores go by a loaded list" with scenarios {
  (sentence, points, words) =
    each(("Oy, oy, yo-yo", 6, " oy 2   yo-yo 4\n"), ("Oy,oy—yo-yo", 2, " oy 1   yo 1\n"))
  with_game(() => {
    write_file("toys", "oy yo yo-yo")
    game = start("--words toys --word oy")
    press(game, "{sentence}\r{break_through}", "Score: {points}")
    expect screen(game).contains(words)
  })
}
