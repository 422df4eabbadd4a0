// The collections, word lists and texts that the tests of several modules start from.
import json
import ./collection { Find }

// A collection file with these entries, which may be damaged. It's spelled out here, so that a
// change to the game's own format can't change it too.
pub fn file_with_entries(entries: [Text]) -> Text { `{"finds":[` + entries.join(",") + "]}" }

// Each find is a sentence and its word, and the oldest comes first.
pub fn file_of(finds: [(Text, Text)]) -> Text {
  file_with_entries(finds.map(((sentence, word)) => {
    `{"sentence":` + json.quote(sentence) + `,"word":` + json.quote(word) + "}"
  }))
}

pub fn finds_in(file: Str) -> List<Find> { json.parse(file).at("finds").decode<List<Find>>() }

pub fn finds_of(finds: [(Text, Text)]) -> List<Find> { finds_in(file_of(finds)) }
