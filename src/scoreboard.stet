// The collection with its scores. They're worked out when it's read, and never saved.
import ./collection { Find }
import ./phrase { letters, letters_in }
import ./score { Lexicon }

pub type Order = newest_first | best_first

pub type Scoreboard {
  pub readonly lexicon: Frozen<Lexicon>,
  // The oldest comes first, and each has its score at the same position.
  pub readonly finds: List<Find>,
  pub readonly scores: List<Int>,
  // The finds' positions, with the highest score first, and the newer find first in a tie.
  ranking: List<Size>,
  // By the letters of a required word.
  records: Map<List<Char>, Int>,
}
  // No score, record or place in the ranking is out of date.
  claim @scores.size == @finds.size
  claim every at, find in @finds { @scores[at] == score_of(@lexicon.value, find) }
  claim are_records(@records, @finds, @scores, @finds.size)
  claim @ranking == ranked(@scores)
  claim @ranking.size == @finds.size and every at in 0..@finds.size { @ranking.has(at) }

pub fn score_of(lexicon: Lexicon, find: Find) -> Int {
  score.total(lexicon, find.sentence, letters_in(find.word))
}

fn ranked(scores: [Int]) -> List<Size> {
  claim result.size == scores.size and every at in result { at < scores.size }
  claim every at in 0..scores.size { result.has(at) }
  claim every row in 1..result.size {
    (above, below) = (result[row - 1], result[row])
    scores[above] > scores[below] or (scores[above] == scores[below] and above >= below)
  }

  var positions = List<Size>.filled_by(scores.size, at => scores.size - 1 - at)
  prove every at in 0..scores.size { positions[scores.size - 1 - at] == at and positions.has(at) }
  positions.sort_by(at => (-scores[at], -at))
  positions
}

// Whether these are the highest scores for each word among the oldest `count` finds.
spec fn are_records(
  records: Map<List<Char>, Int>,
  finds: [Find],
  scores: [Int],
  count: Int,
) -> Bool {
  0 <= count <= min(finds.size, scores.size)
    and (every at in 0..count {
      records.get(letters_in(finds[at].word)) is some(best) and scores[at] <= best
    })
    and every word, best in records {
      any at in 0..count { letters_in(finds[at].word) == word and scores[at] == best }
    }
}

fn records_of(finds: [Find], scores: [Int]) -> Map<List<Char>, Int> {
  proved require scores.size == finds.size
  claim are_records(result, finds, scores, finds.size)

  var records = Map<List<Char>, Int>()
  for at, find in finds {
    invariant are_records(records, finds, scores, at)

    edit record = records.get_or_insert(letters_in(find.word), scores[at])
    record = max(record, scores[at])
  }

  records
}

pub fn Scoreboard.new(lexicon: Frozen<Lexicon>, take finds: List<Find>) -> Scoreboard {
  claim result.finds == old finds and identical(result.lexicon, lexicon)

  Scoreboard { lexicon, finds: [], scores: [], ranking: [], records: Map() }.with_finds(finds)
}

// A save usually only adds to the end of the file, so most of the scores are known already.
pub fn Scoreboard.with_finds(self, take finds: List<Find>) -> Scoreboard {
  claim result.finds == old finds and identical(result.lexicon, @lexicon)

  scores = List.filled_by(finds.size, at => {
    is_known = at < @finds.size and @finds[at] == finds[at]
    if is_known { @scores[at] } else { score_of(@lexicon.value, finds[at]) }
  })

  Scoreboard {
    lexicon: @lexicon,
    ranking: ranked(scores),
    records: records_of(finds, scores),
    finds,
    scores,
  }
}

// The position of the find that's on this row of the collection.
pub fn Scoreboard.position(self, order: Order, row: Size) -> Size {
  require row < @finds.size

  match order {
    :newest_first => @finds.size - 1 - row
    :best_first => @ranking[row]
  }
}

// The row of the collection that the find at this position is on, if there is one.
pub fn Scoreboard.row(self, order: Order, position: Size) -> Size? {
  claim (result is not none) == (position < @finds.size)
  claim if result is some(row) { row < @finds.size and @position(order, row) == position }

  match order {
    :newest_first => Size.of(@finds.size - 1 - position)
    :best_first => @ranking.find(position)
  }
}

// The highest score among the finds for this required word, if it has any.
pub fn Scoreboard.record(self, word: [Char]) -> Int? {
  claim every at, find in @finds {
    if letters_in(find.word) == word { result is some(best) and @scores[at] <= best }
  }

  claim if result is some(best) {
    any at, find in @finds { letters_in(find.word) == word and @scores[at] == best }
  }

  @records.get(word)
}

// Whether a win that's just been saved scores above 0, and above every other find for its word. If
// it was among the `old_count` finds from before the save, it only ties with itself.
pub fn Scoreboard.is_new_record(
  self,
  sentence: Str,
  points: Int,
  word: [Char],
  old_count: Size,
) -> Bool {
  claim result
    == (points > 0 and every at, find in @finds {
      is_other = at < old_count or find.sentence != sentence
      if is_other and letters(find.word) == word { @scores[at] < points }
    })

  points > 0 and every at, find in @finds {
    @scores[at] < points
      or (at >= old_count and find.sentence == sentence)
      or letters_in(find.word) != word
  }
}

// Whether this score is the word's record, and just one find has it.
pub fn Scoreboard.is_sole_record(self, points: Int, word: [Char]) -> Bool {
  claim if result {
    every at, find in @finds {
      if letters(find.word) == word { @scores[at] <= points }
    }
  }

  var holders = 0
  for at, find in @finds {
    if @scores[at] == points and letters_in(find.word) == word { holders += 1 }
  }

  @record(word) == points and holders == 1
}
