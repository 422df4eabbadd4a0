import ./samples { dug }

fn leftover(tunnel: Tunnel) -> Text {
  "{tunnel.rock.behind()} owes {phrase.spell(tunnel.rock.letters)}"
}

test "the rock passes from one crew to the other" {
  expect leftover(dug([(:left, "A man,")])) == "right owes aman"
  expect leftover(dug([(:left, "A man,"), (:right, "Panama!")])) == "left owes ap"
  expect leftover(dug([(:left, "A man,"), (:right, "Panama!"), (:left, "a")])) == "left owes p"
}

test "the crew that's ahead can dig further ahead" {
  tunnel = dug([(:right, "even"), (:right, "or"), (:left, "never")])
  expect tunnel.end == "or even" and leftover(tunnel) == "left owes o"
}

test "a word that clashes with the rock is refused" {
  expect dug([(:left, "star")]).after(:right, Phrase.parse(each("star", "cats", "a"))) is none
}

test "the crews can meet inside a word, or between two" {
  expect dug([(:left, "A man, a plan,"), (:right, "a canal: Panama!")]).breakthrough()
    == "A man, a plan, a canal: Panama!"
  expect dug([(:left, "step on"), (:right, "no pets")]).breakthrough() == "step on no pets"
  expect dug([(:right, "level")]).breakthrough() == "level"
}

test "there's no breakthrough through solid rock, or before any digging" {
  expect dug([(:left, "step on"), (:right, "pets")]).breakthrough() is none
  expect Tunnel.new().breakthrough() is none
}

// With so few letters, generated words often fit.
type Piece = a | b | ab | ba | aab | bab

test "digging agrees with reading the sentence from both ends" (moves: List<(Crew, Piece)>) {
  var tunnel = Tunnel.new(), start = List<Str>(), end = List<Str>()
  for (crew, piece) in moves {
    front = start.join("") + if crew is :left { piece.name } else { "" }
    back = (if crew is :right { piece.name } else { "" }) + end.join("")
    is_fitting =
      front.bytes.starts_with(back.bytes.reversed()) or back.bytes.ends_with(front.bytes.reversed())
    next = tunnel.after(crew, Phrase.parse(piece.name))
    expect (next is not none) == is_fitting

    tunnel = next else continue
    if crew is :left { start.push(piece.name) } else { end.insert(0, piece.name) }
    whole = front + back
    expect tunnel.breakthrough()
      == if whole.bytes == whole.bytes.reversed() { (start + end).join(" ") } else { none }
  }
}
