// What a palindrome scores. That depends only on its text, its required word and the lexicon.
import unicode
import ./phrase { Phrase, is_divider, letters_in }

// The list that the game was started with. Unlike a round's list, no word ever joins it.
pub type Lexicon { spellings: Map<List<Char>, Text> }

pub fn Lexicon.new(words: [Phrase]) -> Lexicon {
  claim every word in words { result.spellings.has(word.letters) }
  claim every letters, _ in result.spellings {
    any word in words { word.letters == letters }
  }

  var spellings = Map<List<Char>, Text>()
  for word in words {
    edit kept = spellings.get_or_insert(word.letters, word.text)
    if word.text.size < kept.size { kept = word.text }
  }

  Lexicon { spellings }
}

fn Lexicon.lists(self, letters: [Char], required: [Char]) -> Bool {
  letters == required or @spellings.has(letters)
}

// A word of a sentence. `start` is how many of the sentence's letters come before it.
pub data Word { written: Str, letters: List<Char>, start: Size, is_listed: Bool }

fn Word.end(self) -> Int { @start + @letters.size }

// The list's spelling if it has one, and otherwise the sentence's.
pub fn Lexicon.spelling(self, word: Word) -> Text {
  if @spellings.get(word.letters) is some(listed) { return listed }
  unicode.trim_where(word.written, c => not unicode.is_letter(c))
}

// Whether each word has letters, and begins where the one before it ends.
spec fn are_in_a_row(words: [Word]) -> Bool {
  (every at, word in words {
    word.letters.size > 0
      and word.start == if at == 0 { 0 } else { words[at - 1].start + words[at - 1].letters.size }
  })
    and every later in 0..words.size {
      every at in 0..later {
        words[at].start + words[at].letters.size <= words[later].start
      }
    }
}

fn push_word(edit words: List<Word>, written: Str, take letters: List<Char>, is_listed: Bool) {
  proved require are_in_a_row(words)
  claim are_in_a_row(words)

  from written

  if letters.is_empty() { return }
  words.push(Word { written, letters, start: words.last()?.end() else 0, is_listed })
}

fn words_in(lexicon: Lexicon, sentence: Str, required: [Char]) -> List<Word> {
  claim are_in_a_row(result)
  claim every word in result {
    word.is_listed == (word.letters == required or lexicon.spellings.has(word.letters))
  }

  var words = List<Word>()
  for part in sentence.split(' ') {
    whole = letters_in(part)
    if lexicon.lists(whole, required) {
      push_word(edit words, part, whole, true)
      continue
    }

    for piece in unicode.split_where(part, c => is_divider(c)) {
      letters = letters_in(piece)
      push_word(edit words, piece, letters, lexicon.lists(letters, required))
    }
  }

  words
}

// The rule for a word's points, in a slow form that looks at every word of the sentence.
spec fn rightful_points(words: [Word], word: Word) -> Int {
  last = words.last() else return 0
  mirror_end = last.start + last.letters.size - word.start
  mirror_start = mirror_end - word.letters.size
  faces_unlisted = any other in words {
    not other.is_listed
      and other.start < mirror_end
      and mirror_start < other.start + other.letters.size
  }

  faces_one_word = any other in words {
    other.start == mirror_start and other.letters.size == word.letters.size
  }

  if not word.is_listed or faces_unlisted {
    0
  } else if faces_one_word {
    1
  } else {
    word.letters.size
  }
}

// What the word at this position earns there.
fn points_at(words: [Word], at: Size) -> Size {
  proved require are_in_a_row(words) and at < words.size
  claim result == rightful_points(words, words[at])

  word = words[at]
  size = words[words.size - 1].end()
  (start, end) = (size - word.end(), size - word.start)

  // The words that any of its mirror lies in.
  first = words.partition_point(other => other.end() <= start)
  facing = words[first..words.partition_point(other => other.start < end)]
  if not word.is_listed or facing.any(other => not other.is_listed) { return 0 }
  if facing[0].start == start and facing[0].end() == end { 1 } else { word.letters.size }
}

pub data Earning { word: Word, points: Size }

// Each different word, in the order that they first come, with the most that it earns anywhere.
pub fn earnings(lexicon: Lexicon, sentence: Str, required: [Char]) -> List<Earning> {
  // Nonsense earns nothing, and no word earns more than its letters.
  claim every earning in result {
    is_listed = earning.word.letters == required or lexicon.spellings.has(earning.word.letters)
    earning.points <= if is_listed { earning.word.letters.size } else { 0 }
  }

  words = words_in(lexicon, sentence, required)
  var best = Map<List<Char>, Earning>()
  for at, word in words {
    invariant every letters, earning in best {
      is_listed = letters == required or lexicon.spellings.has(letters)
      earning.word.letters == letters and earning.points <= if is_listed { letters.size } else { 0 }
    }

    edit earning = best.get_or_insert(word.letters, Earning { word, points: 0 })
    earning.points = max(earning.points, points_at(words, at))
  }

  best.values()
}

pub fn total(lexicon: Lexicon, sentence: Str, required: [Char]) -> Int {
  earnings(lexicon, sentence, required).sum(earning => earning.points)
}

pub type Medal = bronze | silver | gold

pub table medal(score: Int) -> Medal? {
  30..    => :gold
  20..=29 => :silver
  10..=19 => :bronze
  else    => none
}
