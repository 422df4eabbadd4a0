import ./rock { Rock }
import ./samples { Letter, list_of, spelled }

fn matches(list: WordList, crew: Crew, letters: Str) -> Text {
  list.matching(crew, letters.char_list()).map(at => list.words[at].text).join(" ")
}

test "entries that aren't words are skipped and counted" {
  parsed = parse("\u{feff}one 2nd\r\n\r\n--\tdon't\n")
  expect parsed.words.map(word => word.text) == ["one", "don't"] and parsed.skipped == 2
}

test "words with the same letters are listed once" {
  expect list_of("dog cat's cats Dog").words.map(word => word.text) == ["cats", "dog"]
}

test "every built-in word is readable and is listed once" {
  parsed = parse(built_in_text.utf8_lossy())
  expect parsed.skipped == 0 and WordList.new(parsed.words).words.size == built_in().size
}

test "a match may be shorter than the rock, as long, or longer" {
  list = list_of("a star start stop st rats brats cats")
  expect matches(list, :left, "star") == "st star start"
  expect matches(list, :right, "star") == "rats brats"
  expect matches(list, :right, "xyz") == ""
}

test "the index finds the same words as trying each one" (
  words: List<List<Letter>>,
  letters: List<Letter>,
  crew: Crew,
) {
  list = list_of(words.map(word => spelled(word)).join(" "))
  leftover = Rock { ahead: crew.other(), letters: spelled(letters).char_list() }
  found = list.matching(crew, leftover.letters)
  for at, word in list.words {
    expect found.count(each => each == at)
      == if leftover.after(crew, word.letters) is none { 0 } else { 1 }
  }
}

type Spelling = ab | a_b | a_b_ | ba | b_a | a

test "a list has each set of letters once, in its shortest spelling" (spellings: List<Spelling>) {
  listed = list_of(spellings.map(spelling => spelling.name).join(" ")).words.map(word => word.text)
  by_length: List<List<Spelling>> = [[:a], [:ab, :a_b, :a_b_], [:ba, :b_a]]
  expect listed
    == by_length.filter_map(same => same.first_where(one => spellings.has(one)).map(one => "{one}"))
}
