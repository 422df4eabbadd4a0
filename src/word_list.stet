// The words that the game suggests, indexed from both ends.
import unicode
import ./phrase { Phrase }
import ./rock { Crew }

const built_in_text: [u8] = embed "words.txt"

// A word's letters in the order that one crew digs them, and its position in the list.
type Entry { inward: List<Char>, position: Size }

pub type WordList {
  // In order of their letters. No two have the same ones.
  pub readonly words: List<Phrase>,
  from_left: List<Entry>,
  from_right: List<Entry>,
}

// `skipped` counts the entries that aren't words, such as "3rd".
pub data Parsed { words: List<Phrase>, skipped: Size }

// Reads words that are separated by spaces or line breaks.
pub fn parse(text: Str) -> Parsed {
  var words = List<Phrase>()
  entries = unicode.words(text.trim_prefix("\u{feff}"))
  for entry in entries {
    words.push(Phrase.parse(entry) catch _ { continue })
  }

  Parsed { skipped: entries.size - words.size, words }
}

pub fn built_in() -> List<Phrase> {
  parse(built_in_text.utf8() else panic("words.txt is UTF-8")).words
}

fn index(words: [Phrase], crew: Crew) -> List<Entry> {
  var entries =
    List.filled_by(words.size, at => Entry { inward: crew.inward(words[at].letters), position: at })
  entries.sort_with((a, b) => a.inward < b.inward)
  entries
}

pub fn WordList.new(take words: List<Phrase>) -> WordList {
  // Of "cats" and "cat's", the plainer spelling is kept.
  words.sort_by(word => (word.letters[..], word.text.size))
  words.dedup_by(word => word.letters[..])
  WordList { from_left: index(words, :left), from_right: index(words, :right), words }
}

// The positions of the words with which this crew would use up part of the rock, all of it, or all
// of it and more.
pub fn WordList.matching(self, crew: Crew, rock: [Char]) -> List<Size> {
  var found = List<Size>()
  var entries = if crew is :left { @from_left[..] } else { @from_right[..] }
  for depth, letter in rock {
    // These entries all begin with rock[..depth], so one that ends there comes first.
    if entries.first() is some(first) and first.inward.size == depth {
      found.push(first.position)
      entries = entries[1..]
    }

    entries = entries[entries.partition_point(entry => entry.inward[depth] < letter)..]
    entries = entries[..entries.partition_point(entry => entry.inward[depth] == letter)]
  }

  for entry in entries { found.push(entry.position) }
  found
}
