// A slow, plain game to judge the real one by. It's written from SPEC.md and NOTES.md, for ASCII
// text, and must call none of the game's code, or one slip would change both.

pub fn plain(text: Str) -> Text {
  var letters = ""
  for c in text.lower_ascii().chars {
    if c is 'a'..='z' { letters.push_char(c) }
  }

  letters
}

fn backward(letters: Str) -> Text {
  letters.bytes.reversed().into_text() else panic("the letters are ASCII")
}

// The words that each crew has dug, in reading order, and whose turn it is.
pub data Board { left: List<Text> = [], right: List<Text> = [], is_left_turn: Bool = true }

fn Board.from_left(self) -> Text { plain(@left.join("")) }

fn Board.from_right(self) -> Text { backward(plain(@right.join(""))) }

pub fn Board.sentence(self) -> Text { (@left + @right).join(" ") }

// The unmatched letters, in the order that the sentence has them.
pub fn Board.rock(self) -> Text {
  whole = plain(@sentence())
  matched = min(@from_left().size, @from_right().size)
  whole[matched..whole.size - matched]
}

pub fn Board.can_break_through(self) -> Bool {
  not @sentence().is_empty() and @rock() == backward(@rock())
}

// `beyond` is what lies on one side of a word, starting from the word.
fn is_set_apart(beyond: [u8]) -> Bool {
  next_letter = beyond.find_where(c => c.is_letter()) else return true
  beyond[..next_letter].any(c => c != '\'')
}

pub fn has_word(sentence: Str, word: Str) -> Bool {
  for first in 0..sentence.size {
    for last in first..sentence.size {
      stretch = sentence[first..=last]
      if sentence[first].is_letter()
          and sentence[last].is_letter()
          and plain(stretch) == plain(word)
          and not stretch.has(' ')
          and is_set_apart(sentence.bytes[..first].reversed())
          and is_set_apart(sentence.bytes[last + 1..]) {
        return true
      }
    }
  }

  false
}

pub fn Board.has(self, word: Str) -> Bool { has_word(@sentence(), word) }

pub fn Board.after(self, line: Str) -> Board? {
  words: List<Text> = line.words().map(word => "{word}")
  var next = copy self
  if @is_left_turn { next.left = @left + words } else { next.right = words + @right }
  (left, right) = (next.from_left(), next.from_right())
  if plain(line).is_empty() or not (left.starts_with(right) or right.starts_with(left)) {
    return none
  }

  next.is_left_turn = left.size <= right.size
  next
}

fn Board.is_ahead(self) -> Bool {
  (left, right) = (@from_left().size, @from_right().size)
  if @is_left_turn { left > right } else { right > left }
}

pub type Screen = digging | finished

pub data Referee {
  list: List<Text>,
  required: Text,
  board: Board = Board {},
  // The board before each dig, and what was dug.
  history: List<(Board, Text)> = [],
  line: Text = "",
  // How far down the suggestions the player has moved. 0 is the line itself.
  choice: Int = 0,
  screen: Screen = :digging,
  // Whether the question of giving up is open, over that screen.
  is_asking: Bool = false,
  // Each sentence that has won, with the letters of its required word.
  wins: List<(Text, Text)> = [],
}

pub fn Referee.suggestions(self) -> List<Text> {
  if @board.is_ahead() { return [] }
  @list.filter(word => @board.after(word) is not none and plain(word).starts_with(plain(@line)))
}

pub fn Referee.set_line(edit self, take line: Text) { (@line, @choice) = (line, 0) }

pub fn Referee.move_choice(edit self, rows: Int) {
  @choice = (@choice + rows).clamp(0, @suggestions().size)
}

pub fn Referee.switch_crew(edit self) {
  (@board.is_left_turn, @choice) = (not @board.is_left_turn, 0)
}

pub fn Referee.enter(edit self, highlighted: Text?) {
  words = (highlighted else @line).words().list().join(" ")
  if words.is_empty() { return @break_through() }
  next = @board.after(words) else return
  @history.push((replace(edit @board, next), words))
  @set_line("")
}

pub fn Referee.backspace(edit self) {
  if not @line.is_empty() { return @set_line(@line[..@line.size - 1]) }
  (before, words) = @history.pop() else return
  @board = before
  @set_line(words)
}

pub fn Referee.break_through(edit self) {
  if not @board.can_break_through() { return }
  if @board.has(@required) { @wins.push_unique((@board.sentence(), plain(@required))) }
  @screen = :finished
  @set_line("")
}

// Whether a new round would lose something that was dug or typed, and didn't win.
pub fn Referee.has_work_to_lose(self) -> Bool {
  has_won = @screen is :finished and @board.has(@required)
  not has_won and not (@history.is_empty() and plain(@line).is_empty())
}

pub fn Referee.new_round(edit self, take required: Text) {
  self = Referee { list: @list, required, wins: @wins }
}

// A sentence's words for scoring, as plain letters. `listed` has plain letters too.
fn scoring_words(sentence: Str, listed: [Text]) -> List<Text> {
  var divided = ""
  for part in sentence.split(' ') {
    for c in part.bytes {
      divided.push(if listed.has(plain(part)) or c.is_letter() or c == '\'' { c } else { ' ' })
    }

    divided.push(' ')
  }

  divided.words().map(word => plain(word)).filter(word => not word.is_empty())
}

// Each different word of a sentence, with its points and whether it's listed.
pub fn score_card(sentence: Str, list: [Text], required: Str) -> List<(Text, Int, Bool)> {
  listed = list.map(word => plain(word)) + [plain(required)]
  words = scoring_words(sentence, listed)

  // For each letter of the sentence, the position of the word that it's in.
  var owners = List<Int>()
  for at, word in words { owners.append(List.filled(word.size, at)) }

  var card = List<(Text, Int, Bool)>()
  for at, word in words {
    var mirror = List<Int>()
    for place, owner in owners {
      if owner == at { mirror.push(owners[owners.size - 1 - place]) }
    }

    points = if not (mirror + [at]).all(owner => listed.has(words[owner])) {
      0
    } else if mirror.all(owner => owner == mirror[0]) and words[mirror[0]].size == word.size {
      1
    } else {
      word.size
    }

    match card.find_where(entry => entry.0 == word) {
      some(earlier) => card[earlier].1 = max(card[earlier].1, points)
      none => card.push((word, points, listed.has(word)))
    }
  }

  card
}

pub fn score(sentence: Str, list: [Text], required: Str) -> Int {
  score_card(sentence, list, required).sum(entry => entry.1)
}

pub fn Referee.score(self) -> Int { score(@board.sentence(), @list, @required) }
