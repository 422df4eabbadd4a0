import ./referee
import ./samples { finds_of }
import ./word_list

const listed = "top spot pot step on no pets"

table Win   | sentence: Str        | word: Str {
  short     | "Top spot"           | "spot"
  respelled | "Top spot!"          | "S-POT"
  longer    | "Top, top spot, pot" | "spot"
  for_top   | "Top spot"           | "top"
  easy      | "Step on no pets"    | "pets"
  worthless | "spot tops"          | "spot"
  unlisted  | "spot tops"          | "tops"
}

fn Win.find(self) -> (Text, Text) { (@sentence, @word) }

fn board_of(wins: [Win]) -> Scoreboard {
  Scoreboard.new(
    Frozen.of(Lexicon.new(word_list.parse(listed).words)),
    finds_of(wins.map(win => win.find())),
  )
}

fn Win.score(self) -> Int {
  referee.score(@sentence, listed.words().map(word => "{word}"), @word)
}

test "whatever the file held before, the scores and records are those of what it holds now" (
  before: List<Win>,
  after: List<Win>,
) {
  wins = each(after, before + after)
  board = board_of(before).with_finds(finds_of(wins.map(win => win.find())))
  expect board.scores == wins.map(win => win.score())
  for word in ["spot", "top", "tops", "pets", "pot"] {
    expect board.record(word.char_list())
      == wins.filter(win => referee.plain(win.word) == word).map(win => win.score()).max()
  }
}

test "each order has every find once, and best first has the newer first in a tie" (
  wins: List<Win>,
) {
  board = board_of(wins)
  newest_first = List.filled_by(wins.size, row => Int(board.position(:newest_first, row)))
  expect newest_first == List.filled_by(wins.size, at => Int(at)).reversed()
  expect List.filled_by(wins.size, row => Int(board.position(:best_first, row)))
    == newest_first.sorted_by(at => (-wins[at].score(), -at))
}
