// Searching the word list for a way to a breakthrough.
import random { Rng }
import ./phrase { Phrase, has_word, is_palindrome }
import ./rock { Crew, Rock }
import ./word_list { WordList }

// A word, by its position in the list, and the crew that digs it.
pub data Move { crew: Crew, position: Size }

// The rock at some point of a search. The one that it starts from may be of any length, so that's
// never copied. Once it's used up, the rock is no longer than a word.
type Leftover = of_start(matched: Size) | short(Rock)

fn Leftover.letters(self, start: Rock) -> [Char] {
  match self {
    :of_start(matched) => start.letters[matched..]
    :short(rock) => rock.letters[..]
  }
}

fn Leftover.behind(self, start: Rock) -> Crew {
  if self is :short(rock) { rock.behind() } else { start.behind() }
}

// What's left once the crew that's behind has dug a word that matches.
fn Leftover.after(self, start: Rock, word: [Char]) -> Leftover {
  crew = @behind(start)
  next = match self {
    :of_start(matched) if matched + word.size < start.letters.size =>
      return :of_start(matched + word.size)
    :of_start(_) => Rock { ahead: start.ahead, letters: @letters(start) }.after(crew, word)
    :short(rock) => rock.after(crew, word)
  }

  :short(next else panic("a matching word fits"))
}

// All that matters about a tunnel for how it can be finished.
type Place { rock: Leftover, needs_word: Bool }

fn Place.is_goal(self, start: Rock) -> Bool {
  not @needs_word and is_palindrome(@rock.letters(start))
}

// A place, with the earlier visit and the move that led to it.
type Visit { place: Place, came_by: (Size, Move)? }

fn moves_to_last(visits: [Visit]) -> List<Move> {
  var moves = List<Move>(), at = visits.size - 1
  while visits[at].came_by is some((earlier, move)) {
    moves.push(move)
    at = earlier
  }

  moves.reversed()
}

// The letters alone rule out nearly every entry of a large list, and are quicker to look through.
fn supplies(entry: Phrase, wanted: Phrase) -> Bool {
  (any at in 0..entry.letters.size { entry.letters[at..].starts_with(wanted.letters) })
    and has_word(entry.text, wanted.letters)
}

// The fewest listed words that lead from this rock to a breakthrough, and include `needed` if it's
// given. It's none if there's no way.
//
// Only the crew that's behind digs. Any palindrome can be built in that order, and it keeps the
// rock from outgrowing a word, so the search ends.
pub fn shortest(list: WordList, from: Rock, needed: Phrase?) -> List<Move>? {
  start = Place { rock: :of_start(0), needs_word: needed is not none }
  if start.is_goal(from) { return [] }

  var visits: List<Visit> = [Visit { place: start, came_by: none }], seen = Set.of([start]), at = 0
  while at < visits.size {
    here = visits[at].place
    crew = here.rock.behind(from)
    for position in list.matching(crew, here.rock.letters(from)) {
      word = list.words[position]
      next = Place {
        rock: here.rock.after(from, word.letters),
        needs_word: here.needs_word and needed is some(wanted) and not supplies(word, wanted),
      }

      if seen.has(next) { continue }

      visits.push(Visit { place: next, came_by: (at, Move { crew, position }) })
      if next.is_goal(from) { return moves_to_last(visits) }
      seen.add(next)
    }

    at += 1
  }

  none
}

pub fn is_dead_end(list: WordList, from: Rock) -> Bool { shortest(list, from, none) is none }

// The fewest other words that finish a palindrome that starts or ends with this one.
fn words_to_win(list: WordList, word: Phrase) -> Size? {
  Crew.all
    .filter_map(crew => {
      moves = try shortest(list, Rock { ahead: crew, letters: crew.inward(word.letters) }, none)
      moves.size
    })
    .min()
}

// A round is dull if its word is very short, or one more word wins it, as with "gums mug".
fn is_a_challenge(list: WordList, word: Phrase) -> Bool {
  word.letters.size >= 4 and words_to_win(list, word) is some(count) and count >= 2
}

// Draws a round's required word. It prefers one that the list can win with, and then a challenge.
pub fn draw_word(list: WordList, edit rng: Rng) -> Phrase {
  require not list.words.is_empty()

  var order = List.filled_by(list.words.size, at => at)
  rng.shuffle(edit order)
  position = order.first_where(at => is_a_challenge(list, list.words[at]))
    else order.first_where(at => words_to_win(list, list.words[at]) is not none)
    else order[0]
  list.words[position]
}
