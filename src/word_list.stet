// The words that the game suggests, indexed from both ends.
import unicode
import ./phrase { Phrase }
import ./rock { Crew }

const built_in_text: [u8] = embed "words.txt"

// A word's letters in the order that one crew digs them, and its position in the list.
type Entry { inward: List<Char>, position: Size }

pub type WordList {
  // In order of their letters. No two have the same ones.
  pub readonly words: List<Phrase>,
  from_left: List<Entry>,
  from_right: List<Entry>,
}

// `skipped` counts the entries that aren't words, such as "3rd".
pub data Parsed { words: List<Phrase>, skipped: Size }

fn entries_in(text: Str) -> List<Str> { unicode.words(text.trim_prefix("\u{feff}")) }

// Reads words that are separated by spaces or line breaks.
pub fn parse(text: Str) -> Parsed {
  claim every entry in entries_in(text) {
    if Phrase.parse(entry) returns word { result.words.has(word) }
  }

  claim result.words.size + result.skipped == entries_in(text).size

  var words = List<Phrase>()
  entries = entries_in(text)
  for entry in entries {
    words.push(Phrase.parse(entry) catch _ { continue })
  }

  Parsed { skipped: entries.size - words.size, words }
}

pub fn built_in() -> List<Phrase> {
  parse(built_in_text.utf8() else panic("words.txt is UTF-8")).words
}

fn index(words: [Phrase], crew: Crew) -> List<Entry> {
  var entries =
    List.filled_by(words.size, at => Entry { inward: crew.inward(words[at].letters), position: at })
  entries.sort_with((a, b) => a.inward < b.inward)
  entries
}

// Whether these have the word, or one with the same letters that's spelled at least as briefly.
pub spec fn covers(words: [Phrase], word: Phrase) -> Bool {
  any kept in words {
    kept.letters == word.letters and kept.text.size <= word.text.size
  }
}

pub fn WordList.new(take words: List<Phrase>) -> WordList {
  // No word is lost, and none is made up.
  claim every word in old words { covers(result.words, word) }
  claim every kept in result.words { (old words).has(kept) }

  // Of "cats" and "cat's", the plainer spelling is kept.
  words.sort_with((a, b) => (a.letters[..], a.text.size) < (b.letters[..], b.text.size))
  proof dedup_keeps_shortest(words)
  words.dedup_by(word => word.letters[..])
  WordList { from_left: index(words, :left), from_right: index(words, :right), words }
}

// The list with this word too, unless it has one with the same letters.
pub fn joined_by(take list: Frozen<WordList>, word: Phrase) -> Frozen<WordList> {
  claim any kept in result.words { kept.letters == word.letters }
  claim every listed in (old list).words { covers(result.words, listed) }

  if list.words.any(listed => listed.letters == word.letters) { return list }
  Frozen.of(WordList.new(list.words + [word]))
}

proof fn dedup_keeps_shortest(words: [Phrase]) {
  require every at in 1..words.size {
    if words[at - 1].letters == words[at].letters { words[at - 1].text.size <= words[at].text.size }
  }

  claim every word in words { covers(words.deduped_by(each => each.letters[..]), word) }

  if words.size > 0 { dedup_keeps_shortest(words[..words.size - 1]) }
}

// The positions of the words with which this crew would use up part of the rock, all of it, or all
// of it and more.
pub fn WordList.matching(self, crew: Crew, rock: [Char]) -> List<Size> {
  var found = List<Size>()
  var entries = if crew is :left { @from_left[..] } else { @from_right[..] }
  for depth, letter in rock {
    // The rock may be far longer than any word.
    if entries.is_empty() { break }

    // These entries all begin with rock[..depth], so one that ends there comes first.
    if entries.first() is some(first) and first.inward.size == depth {
      found.push(first.position)
      entries = entries[1..]
    }

    entries = entries[entries.partition_point(entry => entry.inward[depth] < letter)..]
    entries = entries[..entries.partition_point(entry => entry.inward[depth] == letter)]
  }

  for entry in entries { found.push(entry.position) }
  found
}
