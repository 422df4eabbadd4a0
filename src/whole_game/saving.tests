// That a win reaches the file, whatever is typed next and whatever fails.
import tasks
import unix { SignalKind }
import server/scenarios { main_host }
import ../keys { break_through, browse, escape, hint, interrupt, new_round, quit, start_retouch }
import ../main {
  bare_spot, collection_file, evil_round, is_kept, loud_spot, press, saved_sentences, screen, start,
  start_with_bare_finds, with_game, write_finds,
}

test "a win is in the collection of the next game, even after a kill" with scenarios {
  with_game(() => {
    first = start(evil_round)
    press(first, "Live\revil!\r\r", is_kept)
    first.signal(:kill)

    second = start(evil_round)
    expect screen(second).contains("Collected: 1")
    press(second, browse, "Live evil!   evil · 8 letters")
  })
}

test "two games that win at once both keep their finds" with scenarios {
  with_game(() => {
    games = [start(evil_round), start(evil_round)]
    games[0].type_text("live\revil\r\r{quit}")
    games[1].type_text("evil\rlive\r\r{quit}")
    expect games.all(game => game.wait_for_exit(5s) == 0)
    expect saved_sentences().sorted() == ["evil live", "live evil"]
  })
}

test "a collection that's deleted during a game counts as empty" with scenarios {
  with_game(() => {
    write_finds([bare_spot, loud_spot])
    game = start("--word noon")
    main_host().edit_disk(disk => _ = disk.files.swap_remove(collection_file))
    press(game, "noon\r\r", is_kept)
    expect screen(game).contains("Collected: 1\n") and saved_sentences() == ["noon"]
  })
}

// Keys that are typed ahead

test "a win is saved if the player quits in the same instant" with scenarios {
  key = each(quit, interrupt)
  with_game(() => {
    game = start(evil_round)
    game.type_text("live\revil\r\r{key}")
    expect game.wait_for_exit(1s) is not none and saved_sentences() == ["live evil"]
  })
}

test "a win is in the collection for keys that are typed in the same instant" with scenarios {
  with_game(() => {
    game = start_with_bare_finds("--word noon")
    press(game, "Noon\r\r{browse}{start_retouch}", "Retouch ► Noon\n")
    press(game, "?\r", "Noon?   noon")
    expect saved_sentences()[3..] == ["Top spot!", "Noon?"]
  })
}

table LaterKeys | keys: List<Text> {
  restart       | [new_round]
  play_again    | [browse, "\r"]
  retouch_top   | [browse, start_retouch, "!", "\r"]
  win_again     | [escape, "a", "\r", "\r"]
  press_enter   | ["\r"]
  press_escape  | [escape]
  press_hint    | [hint]
  press_browse  | [browse]
}

type FewLaterKeys = List<LaterKeys> where it.size <= 4

// The screen and the saved sentences after a win and these keys.
fn outcome_after_win(bursts: [Text]) -> (Text, List<Text>) {
  game = start_with_bare_finds("{evil_round} --seed 1")
  game.type_text("live\revil\r")
  for burst in bursts {
    game.type_text(burst)
    _ = tasks.sleep(200ms)
  }

  (screen(game), saved_sentences())
}

test "keys that are typed ahead of a win's save do just what they'd do one at a time" (
  later: FewLaterKeys,
) with scenarios {
  keys = [break_through] + later.flat_map(each_one => each_one.keys)
  with_game(() => expect outcome_after_win([keys.join("")]) == outcome_after_win(keys))
}

// Saves that fail

test "a save that fails can be tried again" with scenarios {
  with_game(() => {
    game = start(evil_round)
    main_host().edit_disk(disk => disk.free_bytes = 0)
    press(game, "live\revil\r\r", "Not saved")
    main_host().edit_disk(disk => disk.free_bytes = 1 << 20)
    press(game, "\r", is_kept)
    expect saved_sentences() == ["live evil"]
  })
}

test "the next win also saves a find whose save failed" with scenarios {
  with_game(() => {
    game = start(evil_round)
    main_host().edit_disk(disk => disk.free_bytes = 0)
    press(game, "live\revil\r\r", "Not saved")
    main_host().edit_disk(disk => disk.free_bytes = 1 << 20)
    press(game, escape, "No leftover rock")
    press(game, "a\r\r", is_kept)
    expect saved_sentences() == ["live evil", "live a evil"]
  })
}

test "breaking through again doesn't make a second unsaved find" with scenarios {
  with_game(() => {
    game = start(evil_round)
    main_host().edit_disk(disk => disk.free_bytes = 0)
    press(game, "live\revil\r\r", "Not saved")
    press(game, escape, "No leftover rock")
    press(game, "\r", "Not saved")
    expect screen(game).contains("Unsaved: 1")
    game.type_text(quit)
    expect game.wait_for_exit(1s) == 1 and screen(game).count("live evil") == 1
  })
}

test "a find that's still unsaved is saved when a signal stops the game" with scenarios {
  signal = each(SignalKind.term, :hup)
  with_game(() => {
    game = start(evil_round)
    main_host().edit_disk(disk => disk.free_bytes = 0)
    press(game, "live\revil\r\r", "Not saved")
    main_host().edit_disk(disk => disk.free_bytes = 1 << 20)
    game.signal(signal)
    expect game.wait_for_exit(10s) == 128 + signal.number and saved_sentences() == ["live evil"]
  })
}

test "a find that can't be saved is printed at the end" with scenarios {
  with_game(() => {
    game = start(evil_round)
    main_host().edit_disk(disk => disk.free_bytes = 0)
    press(game, "live\revil\r\r", "Not saved")
    press(game, new_round, "Unsaved: 1")
    game.type_text(quit)
    expect game.wait_for_exit(1s) == 1 and screen(game).contains("live evil")
  })
}
