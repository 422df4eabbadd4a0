// What the finished screen says of its win once the collection has been retouched or edited.
import tasks
import server/scenarios { HostProcess, main_host }
import ../keys { browse, clear_line, down, escape, start_retouch }
import ../main {
  bare_finds, bare_spot, find_rows, is_gone, is_kept, is_line_open, is_retouched, loud_spot, noon,
  press, read_collection, saved_sentences, screen, start, start_with_bare_finds, with_game,
  write_collection, write_finds,
}
import ../samples { dug, finds_in }

test "after a retouch, the finished screen keeps its sentence, and its new record if that stands"
    with scenarios {
  (keys, status, record, is_still_new) = each(
    ("{clear_line}Top, top spot, pot.", is_retouched, 8, true),
    ("{clear_line}Toptop spot pot", is_retouched, 7, false),
    ("{escape}{down}{start_retouch}{clear_line}Top spot.", is_kept, 8, true),
    ("{escape}{down}{down}{start_retouch}{clear_line}top top spot pot", is_kept, 8, false),
  )
  with_game(() => {
    write_finds([("toptop spot pot", "spot"), ("top spot", "spot")])
    game = start("--word spot")
    press(game, "Top, top spot, pot\r\r", "Score: 8   New record!")
    press(game, "{browse}{start_retouch}{keys}\r", "^R retouch")
    press(game, escape, status)
    expect screen(game).contains("Record: {record} ")
    expect screen(game).count(" Top, top spot, pot\n") == 2
    expect screen(game).contains(if is_still_new { "Score: 8   New record!" } else { "Score: 8\n" })
  })
}

test "a win that's retouched to a higher score isn't called a record, and can be collected again"
    with scenarios {
  with_game(() => {
    game = start("--word jar")
    press(game, "murder for a jar of redrum\r\r", "Score: 9   New record!")
    press(game, "{browse}{start_retouch}{clear_line}Murder for a jar of red rum.\r", "Record: 21 ")
    press(game, escape, "Score: 9\n")
    press(game, "{escape}\r", "Collected: 2")
    expect saved_sentences() == ["Murder for a jar of red rum.", "murder for a jar of redrum"]
  })
}

test "the finished screen says when its sentence has been retouched, and when it's back"
    with scenarios {
  dug = "murder for a jar of redrum"
  with_game(() => {
    game = start("--word jar")
    press(game, "{dug}\r\r", "Score: 9   New record!")
    press(game, "{browse}{start_retouch}{clear_line}Murder for a jar of red rum.\r", "Record: 21 ")
    press(game, escape, is_retouched)
    expect screen(game).count(" {dug}\n") == 2 and screen(game).contains("Score: 9\n")
    expect screen(game).contains("Record: 21 ") and not screen(game).contains("New record")
    press(game, "{browse}{start_retouch}{clear_line}{dug}\r{escape}", is_kept)
  })
}

test "the finished screen follows its own find when another takes the sentence that was dug"
    with scenarios {
  with_game(() => {
    write_finds([loud_spot, noon])
    game = start("--word spot")
    press(game, "top spot\r\r{browse}{start_retouch}.\r{escape}", is_retouched)
    press(game, "{browse}{down}{down}{start_retouch}{clear_line}top spot\r{escape}", is_kept)
    press(game, "{browse}{down}{down}{start_retouch}?\r{escape}", is_retouched)
    expect saved_sentences() == ["top spot?", "noon", "top spot."]
    write_finds([("top spot?", "spot"), noon])
    press(game, "{browse}{down}{start_retouch}!\r{escape}", is_gone)
  })
}

test "a win that's collected again isn't the find that was retouched before" with scenarios {
  with_game(() => {
    game = start("--word spot")
    press(game, "top spot\r\r{browse}{start_retouch}.\r{escape}", is_retouched)
    press(game, "{escape}\r", is_kept)
    write_finds([("top spot.", "spot")])
    press(game, "{browse}{start_retouch}!\r{browse}", is_gone)
  })
}

test "the finished screen says so if a retouch shows that its win has left the file"
    with scenarios {
  with_game(() => {
    game = start_with_bare_finds("--word noon")
    press(game, "Noon\r\r", "New record")
    write_collection(bare_finds)
    press(game, "{browse}{down}{start_retouch}!\r", "Collected: 4")
    press(game, escape, is_gone)
    expect not screen(game).contains("ecord")
    press(game, "{escape}\r", is_kept)
  })
}

test "another find with the same letters doesn't stand in for a win that's gone" with scenarios {
  with_game(() => {
    write_finds([loud_spot, noon])
    game = start("--word spot")
    press(game, "top spot\r\r", is_kept)
    write_finds([loud_spot, noon])
    press(game, "{browse}{down}{start_retouch}!\r", "noon!   noon")
    press(game, escape, is_gone)
  })
}

test "the finished screen says so if a retouch is refused because the win is gone" with scenarios {
  with_game(() => {
    game = start("--word spot")
    press(game, "top spot\r\r", "New record")
    write_finds([])
    press(game, "{browse}{start_retouch}!\r", "this find has been changed or removed")
    press(game, browse, is_gone)
    expect screen(game).contains("Score: 7\n")
  })
}

test "a refused retouch can show that the win is back, and leaves the page and the record alone"
    with scenarios {
  dug = "murder for a jar of redrum"
  with_game(() => {
    game = start("--word jar")
    press(game, "{dug}\r\r", is_kept)
    press(game, "{browse}{start_retouch}{clear_line}Murder for a jar of red rum.\r", "Record: 21 ")
    write_finds([(dug, "jar")])
    press(game, "{start_retouch}!\r", "changed or removed outside this game")
    expect find_rows(game) == ["21 silver Murder for a jar of red rum. jar · 21 letters"]
    press(game, browse, is_kept)
    expect screen(game).contains("Score: 9\n") and screen(game).contains("Record: 21 ")
    expect not screen(game).contains("New record")
  })
}

test "after a retouch has failed, the finished screen says whether it reached the file"
    with scenarios {
  (syncs, status) = each((0, is_kept), (1, is_retouched))
  with_game(() => {
    game = start("--word spot")
    press(game, "top spot\r\r", is_kept)
    main_host().edit_disk(disk => disk.syncs_before_failure = syncs)
    press(game, "{browse}{start_retouch}.\r", "Not saved")
    press(game, browse, status)
  })
}

type Row = first | second | third
type Meddling = add_mark(Row) | drop_marks(Row) | delete_win | restore_file | reverse_file
type Meddlings = List<Meddling> where it.size <= 6

fn edit_finds(change: fn(List<(Text, Text)>) -> List<(Text, Text)>) {
  finds = finds_in(read_collection() else "")
  write_finds(change(finds.map(find => (find.sentence, find.word))))
}

// Puts the find on this row on the line, and returns its sentence.
fn open_row(game: HostProcess, row: Row) -> Text {
  press(game, browse + down.repeat(Int(row)) + start_retouch, "Retouch ► ")
  (screen(game).cut_text("Retouch ► ").1 else panic("it's shown")).cut('\n').0
}

// Only the win begins with a small t, however it's retouched.
test "whatever is retouched or edited, the finished screen goes by the file as last read" (
  steps: Meddlings,
) with scenarios {
  set_time_limit(120s)
  with_game(() => {
    write_finds([loud_spot, noon])
    game = start("--words words --word spot")
    press(game, "top spot\r\r", is_kept)
    var last_read = saved_sentences(), retouched_to: Text? = none
    for step in steps {
      match step {
        :delete_win => edit_finds(finds => finds.filter(find => not find.0.starts_with("t")))
        :restore_file => write_finds([loud_spot, noon, bare_spot])
        :reverse_file => edit_finds(finds => finds.reversed())
        :add_mark(row) | :drop_marks(row) => {
          chosen = open_row(game, row)
          typed = if step is :add_mark(_) { "{chosen}." } else { chosen.replace(".", "") }
          game.type_text("{clear_line}{typed}\r")
          _ = tasks.sleep(200ms)
          if typed != chosen { last_read = saved_sentences() }
          if typed != chosen and chosen.starts_with("t") and not is_line_open(game) {
            retouched_to = typed
          }

          press(game, browse, "The tunnels meet!")
        }
      }

      has_retouch = retouched_to is some(text) and last_read.has(text)
      expect screen(game).contains(
        if last_read.has("top spot") {
          is_kept
        } else if has_retouch {
          is_retouched
        } else {
          is_gone
        }
      )
    }
  })
}
