// The collections, word lists, tunnels and texts that the tests of several modules start from.
import json
import ./collection { Find }
import ./phrase { Phrase }
import ./rock { Crew }
import ./tunnel { Tunnel }
import ./word_list { WordList }

// A collection file with these entries, which may be damaged. It's spelled out here, so that a
// change to the game's own format can't change it too.
pub fn file_with_entries(entries: [Text]) -> Text { `{"finds":[` + entries.join(",") + "]}" }

// Each find is a sentence and its word, and the oldest comes first.
pub fn file_of(finds: [(Text, Text)]) -> Text {
  file_with_entries(finds.map(((sentence, word)) => {
    `{"sentence":` + json.quote(sentence) + `,"word":` + json.quote(word) + "}"
  }))
}

pub fn finds_in(file: Str) -> List<Find> { json.parse(file).at("finds").decode<List<Find>>() }

pub fn finds_of(finds: [(Text, Text)]) -> List<Find> { finds_in(file_of(finds)) }

pub fn list_of(text: Str) -> WordList { WordList.new(word_list.parse(text).words) }

pub fn dug(moves: [(Crew, Str)]) -> Tunnel {
  var tunnel = Tunnel.new()
  for (crew, text) in moves {
    tunnel = tunnel.after(crew, Phrase.parse(text)) else panic("{text} doesn't fit")
  }

  tunnel
}

// With so few letters, generated words often mirror each other.
pub type Letter = a | b | c

pub fn spelled(letters: [Letter]) -> Text { letters.map(letter => letter.name).join("") }

// The referee only reads ASCII, so it gets a stand-in for each of these.
pub table Mark | text: Str | in_ascii: Str {
  a            | "a"       | "a"
  big_a        | "A"       | "a"
  accented     | "É"       | "e"
  comma        | ","       | ","
  dash         | "—"       | "-"
  symbol       | "€"       | "$"
  apostrophe   | "'"       | "'"
  curly        | "’"       | "'"
  space        | " "       | " "
}

pub fn text_of(marks: [Mark]) -> Text { marks.map(mark => mark.text).join("") }

pub fn ascii_of(marks: [Mark]) -> Text { marks.map(mark => mark.in_ascii).join("") }
