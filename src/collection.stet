// The player's finished palindromes, and the file that keeps them.
import io
import json { Json }
import ./phrase { Phrase, has_word, is_plain_writing, letters_in }
import ./tunnel { Tunnel, letters, reads_both_ways }

// A palindrome that won a round, and that round's required word.
pub type Find { pub readonly sentence: Text, pub readonly word: Text }
  // These are also tested as the file is read.
  claim reads_both_ways(@sentence)
  claim is_plain_writing(@sentence) and is_plain_writing(@word)
  claim letters(@word).size > 0 and letters(@sentence).size > 0
  claim has_word(@sentence, letters_in(@word))

pub Find is Json

// What breaking through now would add to the collection, if anything.
pub fn Find.of(dug: Tunnel, required: Phrase) -> Find? {
  claim if dug.breakthrough() is some(sentence) and has_word(sentence, required.letters) {
    result is some(find) and find.sentence == sentence and find.word == required.text
  } else {
    result is none
  }

  sentence = try dug.breakthrough()
  if not has_word(sentence, required.letters) { return none }
  Find { sentence, word: required.text }
}

// The oldest comes first.
data Saved { finds: List<Find> }

Saved is Json { is_saved = true }

// The screen freezes while this game waits for another to finish saving.
const longest_wait = 3s

fn Saved.add(edit self, new_finds: [Find]) {
  claim @finds.starts_with(old @finds)
  claim every find in new_finds { @finds.has(find) }

  for find in new_finds { @finds.push_unique(find) }
}

pub fn load(folder: Path) -> List<Find> {
  bytes = io.read("{folder}/collection.json") catch io.Error { reason: :missing, .. } { return [] }
  json.decode_saved<Saved>(bytes).finds
}

// Adds to whatever the file holds by now, and returns the whole collection. A file that can't be
// read is left as it is.
pub fn add(folder: Path, new_finds: [Find]) -> List<Find> {
  io.make_folders(folder)
  var saved = Saved { finds: [] }
  io.update("{folder}/collection.json", wait: longest_wait, f: contents => {
    saved = if contents is some(bytes) {
      json.decode_saved<Saved>(bytes)
    } else {
      Saved { finds: [] }
    }

    saved.add(new_finds)
    (json.pretty(json.encode(saved)) + "\n").into_bytes()
  })

  saved.finds
}
