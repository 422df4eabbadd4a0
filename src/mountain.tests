import ./samples { dug }

fn picture(tunnel: Tunnel, columns: Int) -> Frame {
  var frame = Frame.new((columns, 3))
  draw_digging(edit frame, tunnel, tunnel.rock.behind())
  frame
}

// The tunnel's row, with a # for each cell of solid rock.
fn tunnel_row(frame: Frame) -> Text { frame.text().lines()[1].replace("▓", "#").replace("▒", "#") }

fn lit_letters(frame: Frame) -> Text {
  frame.runs()[1].filter(run => run.style == unmatched_style).map(run => run.text).join("")
}

test "the unmatched letters are lit, and mirrored in front of the other crew" {
  frame = picture(dug([(:left, "Step on,"), (:right, "pets")]), 40)
  expect tunnel_row(frame) == " Step on, ► ##################no ◄ pets"
  expect lit_letters(frame) == "on"

  mirrored = picture(dug([(:left, "Step"), (:right, "no pets")]), 40)
  expect tunnel_row(mirrored) == " Step ► on################### ◄ no pets"
  expect lit_letters(mirrored) == "no"
}

test "the wall cracks when the crews can break through" {
  expect tunnel_row(picture(dug([(:left, "never"), (:right, "even")]), 36))
    == " never ► ░░░░░░░░░░░░░░░░░░r ◄ even"
}

test "a long sentence shows the words nearest the rock" {
  long = dug([(:left, "A man, a plan,"), (:right, "a canal: Panama")])
  expect tunnel_row(picture(long, 40)) == " … a plan, ► aca░░░░░░░░░░░ ◄ a canal:…"
  expect not shows_all_of(long, 40) and shows_all_of(long, 80)
}

test "a picture of any size can be drawn" (columns: u8, rows: u8) {
  var frame = Frame.new((Int(columns), Int(rows) % 12))
  draw_digging(edit frame, dug([(:left, "山 A man, a plan,"), (:right, "Panama 山")]), :left)
  draw_open(edit frame, "A man, a plan, a canal: Panama")
}
