// The player's finished palindromes, and the file that keeps them.
import io
import json { Json }
import unicode
import ./damage { Damage }
import ./phrase {
  Phrase, Unreadable, has_word, is_plain_writing, letters, letters_in, reads_both_ways,
}
import ./tunnel { Tunnel }

// A palindrome that won a round, and that round's required word.
pub type Find { pub readonly sentence: Text, pub readonly word: Text }
  // These are also tested as the file is read.
  claim reads_both_ways(@sentence)
  claim is_plain_writing(@sentence) and is_plain_writing(@word)
  claim letters(@word).size > 0 and letters(@sentence).size > 0
  claim has_word(@sentence, letters_in(@word))

pub Find is Json

// What breaking through now would add to the collection, if anything.
pub fn Find.of(dug: Tunnel, required: Phrase) -> Find? {
  claim if dug.breakthrough() is some(sentence) and has_word(sentence, required.letters) {
    result is some(find) and find.sentence == sentence and find.word == required.text
  } else {
    result is none
  }

  sentence = try dug.breakthrough()
  if not has_word(sentence, required.letters) { return none }
  Find { sentence, word: required.text }
}

// Whether these have this sentence for this required word, however the word is spelled.
pub spec fn has_win(finds: [Find], find: Find) -> Bool {
  any kept in finds {
    kept.sentence == find.sentence and letters(kept.word) == letters(find.word)
  }
}

// Whether each find from this position on is a win that no earlier one has.
pub spec fn has_no_repeats(finds: [Find], first: Size) -> Bool {
  every at in first..finds.size { not has_win(finds[..at], finds[at]) }
}

pub fn is_among(finds: [Find], find: Find) -> Bool {
  claim result == has_win(finds, find)

  word = letters_in(find.word)
  finds.any(kept => kept.sentence == find.sentence and letters_in(kept.word) == word)
}

pub fn push_if_new(edit finds: List<Find>, find: Find) {
  claim finds == if has_win(old finds, find) { old finds } else { old finds + [find] }

  if not is_among(finds, find) { finds.push(find) }
}

// A find, where it was when the player chose it, and what it's to become.
pub type Retouch {
  pub readonly position: Size,
  pub readonly before: Find,
  pub readonly after: Find,
}
  claim @after.word == @before.word and letters(@after.sentence) == letters(@before.sentence)

// Why a retouch isn't made.
pub type Refusal = unreadable(Unreadable) | other_letters | lacks_word | repeated | find_changed

pub fn Retouch.new(position: Size, find: Find, typed: Str) -> Retouch {
  // Any way of writing the same letters is accepted, so long as it has the word.
  spec tidied = unicode.words(unicode.nfc(typed)).join(" ")
  claim succeeds
    == (is_plain_writing(tidied)
      and letters(tidied) == letters(find.sentence)
      and phrase.holds_word(tidied, letters(find.word)))
  claim if succeeds {
    result.position == position and result.before == find and result.after.sentence == tidied
  }

  words = Phrase.parse(typed) catch e { fail Refusal.unreadable(e) }
  if words.letters != letters_in(find.sentence) { fail Refusal.other_letters }
  if not has_word(words.text, letters_in(find.word)) { fail Refusal.lacks_word }
  Retouch { position, before: find, after: Find { sentence: words.text, word: find.word } }
}

// Returns the position of the find that it changed. An editor may have moved it.
fn Retouch.make_in(self, edit finds: List<Find>) -> Size {
  position = if finds.get(@position) == @before {
    @position
  } else {
    finds.find(@before) else fail Refusal.find_changed
  }

  if is_among(finds, @after) { fail Refusal.repeated }
  finds[position] = @after
  position
}

// A retouch that got as far as being written. If its save was then reported as failed, it may have
// reached the file all the same.
pub type Attempt {
  change: Retouch,
  position: Size,
  // How many other finds had the chosen one's sentence and word, as they may in an edited file.
  // The new text in its place doesn't show that the attempt got there, since an editor may have
  // put it there. The chosen find has to be gone too, and only a count tells it from its twins.
  twins: Int,
}

// Where this very retouch already is, if the attempt did reach the file.
pub fn made_at(attempt: Attempt?, change: Retouch, finds: [Find]) -> Size? {
  claim if result is some(position) {
    attempt?.change == change and finds.get(position) == change.after
  }

  tried = try attempt
  has_reached = tried.change == change
    and finds.get(tried.position) == change.after
    and finds.count(find => find == change.before) <= tried.twins
  if has_reached { tried.position } else { none }
}

// The oldest comes first.
data Saved { finds: List<Find> }

Saved is Json { is_saved = true }

fn Saved.contents(self) -> List<u8> { (json.pretty(json.encode(self)) + "\n").into_bytes() }

fn Saved.add(edit self, new_finds: [Find]) {
  claim @finds.starts_with(old @finds)
  claim every find in new_finds { has_win(@finds, find) }
  claim every find in @finds[(old @finds).size..] { new_finds.has(find) }
  claim has_no_repeats(@finds, (old @finds).size)

  for find in new_finds { push_if_new(edit @finds, find) }
}

fn finds_in(contents: [u8]?) -> List<Find> {
  // Only a missing file counts as empty. A damaged one fails, or the next save would replace it.
  claim match contents {
    none => succeeds and result.is_empty()
    some(bytes) => if json.decode_saved<Saved>(bytes) returns saved {
      succeeds and result == saved.finds
    } else {
      fails
    }
  }

  bytes = contents else return []
  saved = json.decode_saved<Saved>(bytes) catch e { fail Damage.of(bytes, e) }
  saved.finds
}

// The whole collection after a save. The file held the first `old_count` finds just before it.
pub data AfterAdding { finds: List<Find>, old_count: Size } where old_count <= finds.size

// The collection once these finds are added, and the file's new contents.
fn file_after_adding(contents: [u8]?, new_finds: [Find]) -> (AfterAdding, List<u8>) {
  // What's written reads back as the whole collection. What was there stays, in its order.
  claim if succeeds {
    json.means_as_saved(result.1, Saved { finds: result.0.finds })
  }

  claim if succeeds { result.0.finds[..result.0.old_count] == finds_in(contents) }
  claim if succeeds {
    every find in new_finds { has_win(result.0.finds, find) }
  }

  claim if succeeds {
    every find in result.0.finds { new_finds.has(find) or finds_in(contents).has(find) }
  }

  claim if succeeds { has_no_repeats(result.0.finds, finds_in(contents).size) }
  claim succeeds == (finds_in(contents) returns _)

  var saved = Saved { finds: finds_in(contents) }
  old_count = saved.finds.size
  saved.add(new_finds)
  bytes = saved.contents()
  (AfterAdding { finds: saved.finds, old_count }, bytes)
}

// The whole collection after a retouch, and where the retouched find is in it.
pub data AfterRetouch { finds: List<Find>, position: Size }

// The collection once this retouch is made, and the file's new contents.
fn file_after_retouch(
  contents: [u8]?,
  change: Retouch,
  earlier: Attempt?,
) -> (AfterRetouch, List<u8>) {
  claim if succeeds {
    json.means_as_saved(result.1, Saved { finds: result.0.finds })
  }

  // One find is replaced, and the others stay in their places.
  claim if succeeds {
    (was, now, position) = (finds_in(contents), result.0.finds, result.0.position)
    now.size == was.size
      and position < now.size
      and now[position] == change.after
      and every at in 0..was.size { at == position or now[at] == was[at] }
  }

  // Unless an earlier attempt has made the change, it's the find with the chosen sentence and word.
  // If the file has that twice, it's the one at its old place, or else the first.
  claim if succeeds {
    (was, position) = (finds_in(contents), result.0.position)
    if made_at(earlier, change, was) is some(made) {
      position == made and result.0.finds == was
    } else if was.get(change.position) == change.before {
      position == change.position
    } else {
      was[position] == change.before and not was[..position].has(change.before)
    }
  }

  // No find loses its word or a letter, and none becomes a repeat.
  claim if succeeds {
    every at, find in finds_in(contents) {
      now = result.0.finds[at]
      now.word == find.word
        and letters(now.sentence) == letters(find.sentence)
        and (now == find or not has_win(finds_in(contents), now))
    }
  }

  // A damaged file is never rewritten, and a fair retouch is never refused.
  claim if finds_in(contents) returns was {
    if was.has(change.before) and not has_win(was, change.after) { succeeds }
  } else {
    fails
  }

  var saved = Saved { finds: finds_in(contents) }
  position = made_at(earlier, change, saved.finds) else change.make_in(edit saved.finds)
  bytes = saved.contents()
  (AfterRetouch { finds: saved.finds, position }, bytes)
}

fn file_in(folder: Path) -> Path { "{folder}/collection.json" }

pub fn load(folder: Path) -> List<Find> {
  bytes = io.read(file_in(folder)) catch io.Error { reason: :missing, .. } { return [] }
  finds_in(bytes)
}

// The screen freezes while this game waits for another to finish saving.
const longest_wait = 3s

// Replaces the file with the contents that `prepare` makes from it, and returns the collection that
// came with those. If writing them fails, they may have reached the file all the same, so
// `on_failed_write` is given that collection.
inline fn update<T: Owned, E>(
  folder: Path,
  prepare: readonly fn([u8]?) -> (T, List<u8>) fails E,
  on_failed_write: fn(T),
) -> T {
  var prepared: T? = none
  io.update(file_in(folder), wait: longest_wait, f: contents => {
    // If the file changes meanwhile, this runs again, and what it returned before isn't written.
    prepared = none
    (collection, bytes) = prepare(contents)
    prepared = collection
    bytes
  }) catch e {
    if prepared is some(collection) { on_failed_write(collection) }
    fail e
  }

  prepared else panic("an update that succeeds has prepared its contents")
}

// Adds to whatever the file holds by now, and returns the whole collection. A file that can't be
// read is left as it is.
pub fn add(folder: Path, new_finds: [Find]) -> AfterAdding {
  claim if succeeds { io.update returned _ }
  claim if succeeds {
    every find in new_finds { has_win(result.finds, find) }
  }

  claim never uses files except [io.make_folders, io.update]

  io.make_folders(folder)
  update(folder, contents => file_after_adding(contents, new_finds), _ => {})
}

// Makes a retouch in whatever the file holds by now, and returns the whole collection. If writing
// fails, `attempt` keeps what a retry needs.
pub fn make_retouch(folder: Path, change: Retouch, edit attempt: Attempt?) -> AfterRetouch {
  claim if succeeds { io.update returned _ }
  claim if succeeds { result.finds.get(result.position) == change.after }
  claim never uses files except [io.update]

  earlier = copy attempt
  saved = update(
    folder,
    contents => file_after_retouch(contents, change, earlier),
    written => {
      twins = written.finds.count(find => find == change.before)
      attempt = Attempt { change, position: written.position, twins }
    },
  )

  attempt = none
  saved
}
