import ./referee
import ./samples { Letter, list_of, spelled }
import ./tunnel { Tunnel }

// The sentence that the shortest route through this word makes, when it's really dug.
fn solution(list: WordList, word: Phrase) -> Text? {
  var dug = Tunnel.new()
  for move in try shortest(list, dug.rock, word) {
    dug = dug.after(move.crew, list.words[move.position]) else panic("the route doesn't fit")
  }

  sentence = dug.breakthrough() else panic("the route doesn't break through")
  expect phrase.has_word(sentence, word.letters)
  sentence
}

test "a route may have the word in its middle" {
  expect solution(list_of("never odd or even zebra"), Phrase.parse("odd")) == "never odd or even"
}

test "a route may have the word as part of a listed one, if it's set apart there" {
  expect solution(list_of("live-evil"), Phrase.parse("evil")) == "live-evil"
  expect solution(list_of("live'evil"), Phrase.parse("evil")) is none
}

test "there's no route through a word that nothing mirrors" {
  list = list_of("never odd or even zebra")
  expect solution(list, Phrase.parse("zebra")) is none
  expect is_dead_end(list, Rock { ahead: :left, letters: "zebra".char_list() })
  expect not is_dead_end(list, Rock { ahead: :left, letters: "never".char_list() })
}

test "the search ends when words could be added for ever" {
  expect is_dead_end(list_of("abc bca cba"), Rock { ahead: :left, letters: "xy".char_list() })
  expect solution(list_of("evil live zebra"), Phrase.parse("zebra")) is none
}

test "the built-in list can win with the words that are drawn from it" {
  list = WordList.new(word_list.built_in())
  var rng = random.new(1)
  for _ in 0..40 {
    word = draw_word(list, edit rng)
    expect word.letters.size >= 4
    expect solution(list, word) is some(sentence) and sentence.words().count() >= 3
  }
}

test "a poor list still gives a word" {
  var rng = random.new(each(1..6))
  expect draw_word(list_of("zebra noon quartz"), edit rng).text == "noon"
  expect draw_word(list_of("zebra"), edit rng).text == "zebra"
}

type FewWords = List<(Letter, List<Letter>)> where 1 <= it.size <= 5

fn list_of_few(words: FewWords) -> WordList {
  list_of(words.map(((first, rest)) => first.name + spelled(rest)).join(" "))
}

test "a route is as short as the best that trying every sentence finds" (words: FewWords) {
  list = list_of_few(words)
  word = list.words[0]
  found = solution(list, word).map(sentence => sentence.words().count())

  var sentences: List<List<Text>> = [[]]
  for size in 1..=4 {
    sentences = sentences.flat_map(sentence => list.words.map(next => sentence + [next.text]))
    can_win = sentences.any(sentence => {
      whole = sentence.join("")
      sentence.has(word.text) and whole.bytes == whole.bytes.reversed()
    })

    expect can_win == (found == size)
    if can_win { return }
  }
}

test "a route counts the required word in a listed one just when the referee does" {
  marks = ["", "-", "'"]
  entry = "a{each(marks)}b{each(marks)}b{each(marks)}a"
  word = each("a", "b", "ab", "bb", "abb", "abba")
  expect solution(list_of(entry), Phrase.parse(word))
    == if referee.has_word(entry, word) { entry } else { none }
}

// The fewest words that leave a palindrome, found by trying each word on each rock.
fn plain_words_to_break(list: WordList, from: Rock) -> Int? {
  var rocks = Set.of([from]), count = 0
  while not rocks.any(rock => rock.is_breakable()) {
    next = rocks.keys()
      .flat_map(rock => list.words.filter_map(word => rock.after(rock.behind(), word.letters)))
    if next.all(rock => rocks.has(rock)) { return none }
    rocks.extend(next)
    count += 1
  }

  count
}

test "from any rock, a route fits, breaks through and is as short as a plain search's" (
  words: FewWords,
  letters: List<Letter>,
  ahead: Crew,
) {
  list = list_of_few(words)
  var rock = Rock { ahead, letters: spelled(letters).char_list() }
  moves = shortest(list, rock, none)
  expect moves?.size == plain_words_to_break(list, rock)
  found = moves else return
  for move in found {
    rock = rock.after(move.crew, list.words[move.position].letters) else panic("it doesn't fit")
  }

  expect rock.is_breakable()
}

test "a route goes all the way through a long rock" {
  list = list_of("step pets")
  dug = "pets".repeat(2000) + each("noon", "none")
  moves = shortest(list, Rock { ahead: :right, letters: dug.char_list() }, none)
  expect moves?.size == if dug.ends_with("noon") { 2000 } else { none }
}
