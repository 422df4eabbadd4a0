import ./referee
import ./samples { Mark, ascii_of, text_of }

fn parsed_letters(text: Str) -> Text { spell(Phrase.parse(text).letters) }

test "capitals, spaces and punctuation don't count" {
  expect parsed_letters("Madam, I'm Adam!") == "madamimadam"
  expect parsed_letters("«Été» — à+") == "étéà"
}

fn all_letters() -> List<Char> {
  var found = List<Char>()
  for code in 0..=0x10ffff {
    if Char.of(u32(code)) is some(c) and unicode.is_letter(c) { found.push(c) }
  }

  found
}

test "in every alphabet, a letter is the same as its capital and its small form" {
  for c in all_letters() {
    expect letters_in("{unicode.lower_char(c)}") == letters_in("{c}")

    // The capital of Turkish ı is I, which is taken: see NOTES.md.
    expect (letters_in("{unicode.upper_char(c)}") == letters_in("{c}")) == (c != 'ı')
  }
}

// A collection file may come from a version that only folded its letters.
test "letters that fold alike are the same, so a saved palindrome is still one" {
  for c in all_letters() {
    expect letters_in("{unicode.fold_char(c)}") == letters_in("{c}")
  }
}

test "a phrase keeps its spelling, with its spaces tidied" {
  expect Phrase.parse("  A man,\t a  plan ").text == "A man, a plan"
}

test "an accent is part of its letter, however it's encoded" {
  expect parsed_letters("e\u{301}") == "é"
}

test "a phrase needs a letter, and can't have digits or control characters" {
  expect Phrase.parse("") fails :no_letters
  expect Phrase.parse(" ?! ") fails :no_letters
  expect Phrase.parse("r2d2") fails :bad_character('2')
  expect Phrase.parse("a\x1b[m") fails :bad_character('\x1b')
}

test "palindromes of odd, even and no length" {
  expect is_palindrome(letters_in(each("", "a", "noon", "Level")))
  expect not is_palindrome(letters_in(each("ab", "abca", "éte")))
}

test "a word has to stand by itself" {
  star = letters_in("star")
  expect has_word(each("star", "rats, Star!", "a star rats a"), star)
  expect not has_word(each("", "start", "st ar", "rats"), star)
}

fn expect_words_as_the_referee_finds(marks: [Mark]) {
  (text, in_ascii) = (text_of(marks), ascii_of(marks))
  for word in ["a", "é", "aa", "aé", "éa"] {
    expect has_word(text, word.char_list()) == referee.has_word(in_ascii, word.replace("é", "e"))
  }
}

test "a word is found where it's set apart on both sides" (marks: List<Mark>) {
  expect_words_as_the_referee_finds(marks)
}

test "in every short text, a word is found where it's set apart on both sides" {
  var texts: List<List<Mark>> = [[]]
  for _ in 0..5 {
    texts = texts.flat_map(marks => Mark.all.map(mark => marks + [mark]))
    for marks in texts { expect_words_as_the_referee_finds(marks) }
  }
}

test "punctuation separates words, apart from apostrophes, and may also be inside one" {
  expect has_word(each("don't", "“Don't!”", "I do-n-t", "I-do-n-t-go"), letters_in("dont"))
  expect has_word(each("rats,star", "star-rats", "'star'", "rats'-'star"), letters_in("star"))
  expect not has_word(each("star's", "star’s", "l'star", "st-art"), letters_in("star"))
}
