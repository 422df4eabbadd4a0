// Text that a player can dig with, and the letters in it that count.
import unicode

// The letters of a text, without its capitals, spaces and punctuation. This is the definition that
// claims go by. It takes characters, so that a proof can apply it to any part of a text.
pub spec fn letters_of(text: [Char]) -> [Char] {
  text.filter(c => unicode.is_letter(c)).map(c => unicode.fold_char(unicode.lower_char(c)))
}

// `letters_of` a whole text, which is what most claims want.
pub spec fn letters(text: Str) -> [Char] { letters_of(text.char_list()) }

// The one of the three that running code calls. It's proved to agree with them, and is written out
// separately so that one slip can't change both the code and its claims.
pub fn letters_in(text: Str) -> List<Char> {
  claim result == letters_of(text.char_list())

  // Folding alone would leave Turkish İ as it is, and lowering alone would keep Greek ς from σ.
  text.char_list()
    .filter(c => unicode.is_letter(c))
    .map(c => unicode.fold_char(unicode.lower_char(c)))
}

// Whether all that `letters_of` leaves out of this text is spaces and punctuation.
pub spec fn is_plain_writing(text: Str) -> Bool {
  every c in text.char_list() {
    unicode.is_letter(c) or c == ' ' or unicode.is_punctuation_or_symbol(c)
  }
}

pub fn spell(letters: [Char]) -> Text {
  claim result.char_list() == letters

  var text = ""
  for letter in letters { text.push_char(letter) }
  text
}

pub spec fn reads_both_ways(sentence: Str) -> Bool {
  letters(sentence) == letters(sentence).reversed()
}

pub fn is_palindrome(letters: [Char]) -> Bool {
  claim result == (letters == letters.reversed())

  every at in 0..letters.size { letters[at] == letters[letters.size - 1 - at] }
}

// One or more words, as they're written.
pub type Phrase { pub readonly text: Text, pub readonly letters: List<Char> }
  claim @letters == letters_of(@text.char_list()) and @letters.size > 0
  claim is_plain_writing(@text)

pub type Unreadable = no_letters | bad_character(Char)

// A digit is neither a letter to mirror nor punctuation to ignore, so it's refused.
fn is_allowed(c: Char) -> Bool {
  c == ' ' or unicode.is_letter(c) or unicode.is_punctuation_or_symbol(c)
}

// The letters of a text that can be dug just as it's written. It fails for any other.
pub fn diggable_letters(text: Str) -> List<Char> {
  for c in text.chars {
    if not is_allowed(c) { fail Unreadable.bad_character(c) }
  }

  letters = letters_in(text)
  if letters.is_empty() { fail Unreadable.no_letters }
  letters
}

pub fn Phrase.parse(typed: Str) -> Phrase {
  // Whatever can be a phrase is accepted, and only its spacing and encoding change.
  spec tidied = unicode.words(unicode.nfc(typed)).join(" ")
  claim succeeds == (is_plain_writing(tidied) and letters_of(tidied.char_list()).size > 0)
  claim if succeeds { result.text == tidied }

  // Composing joins an accent to its letter, however the keyboard or the file encoded them.
  text = unicode.words(unicode.nfc(typed)).join(" ")
  letters = diggable_letters(text)
  Phrase { text, letters }
}

// A saved word as a required one. A file that was edited by hand may have spaces in it, which would
// keep it from counting. It isn't parsed, since composing it could change its letters.
pub fn Phrase.of_saved_word(written: Str) -> Phrase {
  proved require is_plain_writing(written) and letters_of(written.char_list()).size > 0
  claim result.letters == letters_of(written.char_list())

  proof spaces_are_no_letters(written.char_list())
  text = spell(written.char_list().filter(c => c != ' '))
  Phrase { text, letters: letters_in(text) }
}

proof fn spaces_are_no_letters(text: [Char]) {
  claim letters_of(text.filter(c => c != ' ')) == letters_of(text)

  if text.size > 0 { spaces_are_no_letters(text[..text.size - 1]) }
}

// Whether this divides two words, as a space does. The claims spell it out for themselves.
pub fn is_divider(c: Char) -> Bool { unicode.is_punctuation_or_symbol(c) and c is not '\'' | '’' }

// Whether a symbol, or punctuation other than an apostrophe, comes after this many letters.
spec fn has_divider(text: [Char], count: Int) -> Bool {
  opaque

  any at in 0..text.size {
    letters_of(text[..at]).size == count
      and unicode.is_punctuation_or_symbol(text[at])
      and text[at] is not '\'' | '’'
  }
}

// Whether a word can begin or end after this many letters of a text that has no spaces.
spec fn is_word_edge(text: [Char], count: Int) -> Bool {
  count == 0 or count == letters_of(text).size or has_divider(text, count)
}

// Whether a text that has no spaces has the word's letters in a row, set apart on both sides.
spec fn part_holds_word(text: [Char], word: [Char]) -> Bool {
  letters = letters_of(text)
  any first in 0..=letters.size - word.size {
    letters[first..first + word.size] == word
      and is_word_edge(text, first)
      and is_word_edge(text, first + word.size)
  }
}

// Whether the text has this word set apart on both sides, and not just inside a longer one.
pub spec fn holds_word(text: Str, word: [Char]) -> Bool {
  text.split(' ').any(part => part_holds_word(part.char_list(), word))
}

pub fn has_word(text: Str, word: [Char]) -> Bool {
  claim result == holds_word(text, word)

  // A word that's alone between spaces counts, whatever punctuation is inside it. Saved finds
  // rely on that.
  claim if text.split(' ').any(part => letters_in(part) == word) { result }

  // The prover can follow `part_has_word` through a List's `any`, but not an iterator's.
  text.split(' ').list().any(part => part_has_word(part, word))
}

fn part_has_word(part: Str, word: [Char]) -> Bool {
  claim result == part_holds_word(part.char_list(), word)
  claim if letters_in(part) == word { result }

  letters = letters_in(part)
  if letters.size <= word.size { return letters == word }

  can_begin = word_beginnings(part.char_list())
  any first in 0..=letters.size - word.size {
    letters[first..first + word.size] == word
      and (first == letters.size or can_begin[first])
      and (first + word.size == letters.size or can_begin[first + word.size])
  }
}

// Says of each letter whether it's set apart from the one before it.
fn word_beginnings(text: [Char]) -> List<Bool> {
  claim result.size == letters_of(text).size
  claim every count, can_begin in result { can_begin == is_word_edge(text, count) }

  var found = List<Bool>(), is_apart = true
  for at, c in text {
    invariant found.size == letters_of(text[..at]).size
    invariant is_apart == (found.size == 0 or has_divider(text[..at], found.size))

    proof one_more_char(text[..at], c, text[..at + 1])
    if is_divider(c) { is_apart = true }
    if unicode.is_letter(c) {
      found.push(is_apart)
      is_apart = false
    }
  }

  found
}

// A character adds a divider only after the last letter so far, and only if it is one.
proof fn one_more_char(text: [Char], c: Char, longer: [Char]) {
  require longer == text + [c]
  claim every count: Int {
    if count > letters_of(text).size { not has_divider(text, count) }
  }

  claim every count: Int {
    has_divider(longer, count)
      == (has_divider(text, count)
        or (count == letters_of(text).size
          and unicode.is_punctuation_or_symbol(c)
          and c is not '\'' | '’'))
  }
}

// A word is on one side of a space or the other, and never across it.
pub proof fn spaces_separate_words(text: Str, first: Str, second: Str, word: [Char]) {
  require text == first + " " + second
  claim holds_word(text, word) == (holds_word(first, word) or holds_word(second, word))
}

// Puts a space between two texts, unless one is empty.
pub fn joined(first: Str, second: Str) -> Text {
  claim letters_of(result.char_list())
    == letters_of(first.char_list()) + letters_of(second.char_list())
  claim result
    == if first.is_empty() or second.is_empty() { first + second } else { first + " " + second }
  claim if is_plain_writing(first) and is_plain_writing(second) { is_plain_writing(result) }
  claim every word: Phrase {
    holds_word(result, word.letters)
      == (holds_word(first, word.letters) or holds_word(second, word.letters))
  }

  if first.is_empty() { return second }
  if second.is_empty() { return first }
  "{first} {second}"
}
