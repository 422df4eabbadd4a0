import sim
import system { FakeDisk }
import tasks
import unicode
import ./samples { dug, file_of, file_with_entries }

with Fs, Disk, FileInfo, FileControl = FakeDisk.new()

fn find_for(start: Str, required: Str) -> Find? {
  Find.of(dug([(:left, start)]), Phrase.parse(required))
}

fn won(word: Str) -> Find { find_for(word, word) else panic("{word} is a palindrome") }

fn spot(sentence: Str) -> Find { find_for(sentence, "spot") else panic("{sentence} wins") }

fn write_collection(contents: Str) {
  io.make_folders("data")
  io.save("data/collection.json", contents)
}

fn write_finds(finds: [Find]) {
  write_collection(file_of(finds.map(find => (find.sentence, find.word))))
}

fn first_try(change: Retouch) -> AfterRetouch {
  var attempt: Attempt? = none
  make_retouch("data", change, edit attempt)
}

// Every file of up to three of these finds.
fn each_small_file() -> List<Find> {
  var finds = List<Find>()
  for _ in 0..each(0..=3) {
    finds.push(each(spot("top spot"), spot("Top spot."), spot("TOP SPOT"), won("noon")))
  }

  finds
}

// Has a retouch fail before its file takes the old one's place, or just after.
fn failed_attempt(change: Retouch, has_reached: Bool) -> Attempt? {
  var attempt: Attempt? = none
  Fs.syncs_before_failure = if has_reached { 1 } else { 0 }
  expect make_retouch("data", change, edit attempt) fails io.Error(_)
  Fs.syncs_before_failure = none
  expect load("data").has(change.after) == has_reached
  attempt
}

// Adding wins

test "a find needs both a breakthrough and the required word" {
  expect find_for("Step on no pets!", "pets")?.sentence == "Step on no pets!"
  expect find_for("Step on no pets!", "pet") is none
  expect find_for("Step on pets!", "pets") is none
}

test "a Turkish capital İ is an i, in the sentence and in the required word" {
  expect find_for("İki", "iki")?.sentence == "İki"
  expect find_for("iki", "İki")?.sentence == "iki"
}

test "finds are kept in order, and each only once" {
  expect load("data").is_empty()
  _ = add("data", [won("noon"), won("Été!")])
  expect add("data", [won("level"), won("noon")])
    == AfterAdding { finds: [won("noon"), won("Été!"), won("level")], old_count: 2 }
  expect load("data") == [won("noon"), won("Été!"), won("level")]
}

test "a sentence is kept again for another required word, and for no other reason" {
  finds = ["live", "evil", "Evil!"].filter_map(word => find_for("Live evil", word))
  expect add("data", finds).finds.map(find => find.word) == ["live", "evil"]
}

test "a saved word may be written differently from how its sentence has it" {
  write_collection(file_of([("Step on no “pets”!", "Pet's")]))
  expect load("data").map(find => find.word) == ["Pet's"]
}

test "a file that already has a win twice keeps both" {
  write_collection(file_of([("noon", "noon"), ("noon", "Noon")]))
  expect add("data", [won("noon"), won("eye")]).finds.map(find => find.word)
    == ["noon", "Noon", "eye"]
}

test "games that save at the same time keep each other's finds" {
  finds = [won("noon"), won("level"), won("kayak")]
  _ = tasks.map(finds, find => add("data", [find]))
  expect load("data").size == 3 and finds.all(find => load("data").has(find))
}

test "no crash, disk fault or power cut loses a find that was saved" {
  _ = add("data", [won("noon")])
  is_saved = simulate(() => sim.with_crashes(() => {
    _ = add("data", [won("level")]) catch _ { return false }
    true
  }))

  Disk.restart(Sim.below(9))
  expect load("data") == [won("noon"), won("level")]
    or (not is_saved and load("data") == [won("noon")])
}

// Damaged files

test "a file that isn't a collection of palindromes is left alone" {
  damaged = each(
    "",
    "\{}",
    "shopping list",
    file_of([("moon", "moon")]),
    file_of([("noon", "zebra")]),
    file_of([("noon", "no")]),
    file_of([("?!", "?!")]),
    file_of([("", "")]),
    file_of([("noon !", "?")]),
    file_of([("12 noon", "noon")]),
    file_of([("noon", "noon2")]),
  )
  write_collection(damaged)
  expect load("data") fails Damage(_)
  expect add("data", [won("noon")]) fails Damage(_)
  expect io.read_text("data/collection.json") == damaged
}

// What the player is told of this file. Loading and saving have to say the same, and not change it.
fn complaint_about(contents: Str) -> Text? {
  write_collection(contents)
  _ = load("data") catch e {
    var on_saving = ""
    _ = add("data", [won("noon")]) catch again { on_saving = "{again}" }
    expect on_saving == "{e}" and io.read_text("data/collection.json") == contents
    return on_saving
  }

  none
}

const misshapen = `should have one "sentence" and one "word", both in quotes, and nothing else`

// A find as a file might have it, and what's then said after its number.
table Entry  | written: Str                              | complaint: Str? {
  sound      | `{"sentence":"Live—evil!","word":"evil"}` | none
  lopsided   | `{"sentence":"moon","word":"moon"}`       | ", “moon”, doesn't read the same both ways"
  empty      | `{"sentence":"","word":""}`               | ", “”, has no letters"
  marks      | `{"sentence":"?!","word":"a"}`            | ", “?!”, has no letters"
  wordless   | `{"sentence":"Dog's god","word":"dog"}`   | ", “Dog's god”, lacks “dog”"
  digit      | `{"sentence":"noon 2","word":"noon"}`     | ", “noon 2”, has a character that can't be dug: “2”"
  control    | `{"sentence":"a\u001b\na","word":"a"}`    | ", “a��a”, has a character that can't be dug: U+001B"
  accent     | `{"sentence":"e\u0301","word":"e"}`       | ", “e\u{301}”, has a character that can't be dug: U+0301"
  word_marks | `{"sentence":"noon","word":"?"}`          | ", “noon”, is for the word “?”, which has no letters"
  word_digit | `{"sentence":"a","word":"a2"}`            | ", “a”, is for the word “a2”, which has a character that can't be dug: “2”"
  no_word    | `{"sentence":"noon"}`                     | ", “noon”, {misshapen}"
  extra      | `{"sentence":"a","word":"a","note":""}`   | ", “a”, {misshapen}"
  twice      | `{"sentence":"a","word":"a","word":"a"}`  | ", “a”, {misshapen}"
  number     | `7`                                       | " {misshapen}"
}

test "of any finds in a file, the first bad one is told by number, sentence and fault" {
  entries = List.filled(each(0, 1, 11), Entry.sound) + [each(Entry.all), each(Entry.all)]
  expected = entries
    .find_where(entry => entry.complaint is not none)
    .map(at => "find {at + 1}{entries[at].complaint else ""}")
  expect complaint_about(file_with_entries(entries.map(entry => "{entry.written}"))) == expected
}

fn expect_safe_complaint(sentence: Str, word: Str) {
  complaint = complaint_about(file_of([(sentence, word)])) else return
  expect complaint.starts_with("find 1, “") and complaint.char_count() < 300
  expect complaint.char_list().all(c => unicode.is_printable(c) and not c.is_unsafe_to_print())
}

test "whatever a bad find holds, what's said of it is short and safe to print" (
  sentence: Text,
  word: Text,
) {
  expect_safe_complaint(sentence, word)
}

test "a huge find, or one with terminal codes, is told briefly and safely" {
  text = each("ab", "\x1b[2J", "\u{9b}", "\u{202e}", "\u{2028}", "\r\n", "\u{301}")
    .repeat(each(1, 10_000))
  (sentence, word) = each((text[..], "a"), ("a", text[..]))
  expect_safe_complaint(sentence, word)
}

// Retouching

test "a retouch is tidied as a dig is, and has to keep the letters and the word" {
  find = spot("top spot")
  expect Retouch.new(0, find, "  TOP,  spot. ").after == spot("TOP, spot.")
  expect Retouch.new(0, won("été"), "E\u{301}te\u{301}").after.sentence == "Été"
  expect Retouch.new(0, find, each("Tops, spot", "Tóp spót", "spot tops")) fails :other_letters
  expect Retouch.new(0, find, "Top spot 2") fails :unreadable(:bad_character('2'))
  expect Retouch.new(0, find, each("", " ?")) fails :unreadable(:no_letters)
  expect Retouch.new(
    0,
    find,
    each("topspot", "tops pot", "top'spot", "top sp ot"),
  ) fails :lacks_word
}

test "a retouch changes only the chosen find, even if the file has it twice" {
  var finds: List<Find> = [spot("top spot"), won("noon"), spot("top spot")]
  write_finds(finds)
  position = each(0, 2)
  saved = first_try(Retouch.new(position, finds[position], "Top spot."))
  finds[position] = spot("Top spot.")
  expect saved == AfterRetouch { finds, position } and load("data") == finds
}

test "a retouch can't repeat a sentence for its own word, but can for another" {
  word = each("spot", "S-POT", "top")
  finds: List<Find> = [spot("top spot"), find_for("Top spot!", word) else panic("it wins")]
  write_finds(finds)
  change = Retouch.new(0, finds[0], "Top spot!")
  if word == "top" {
    expect first_try(change).finds == [spot("Top spot!"), finds[1]]
  } else {
    expect first_try(change) fails Refusal(:repeated)
    expect load("data") == finds
  }
}

test "a retouch follows a find that an editor has moved" {
  write_finds([won("noon"), spot("top spot")])
  expect first_try(Retouch.new(each(0, 2), spot("top spot"), "Top spot."))
    == AfterRetouch { finds: [won("noon"), spot("Top spot.")], position: 1 }
}

test "a retouch is refused if its find is gone or has changed" {
  respelled = find_for("top spot", "Spot") else panic("it wins")
  finds = each(List<Find>(), [won("noon")], [spot("TOP SPOT")], [respelled])
  write_finds(finds)
  expect first_try(Retouch.new(0, spot("top spot"), "Top spot.")) fails Refusal(:find_changed)
  expect load("data") == finds
}

test "wherever the finds are by now, a retouch changes the chosen one or is refused" {
  (chosen, wanted) = (spot("top spot"), spot("Top spot."))
  old_place = each(0..3)
  var finds = each_small_file()
  write_finds(finds)
  change = Retouch.new(old_place, chosen, wanted.sentence)
  match if finds.get(old_place) == chosen { old_place } else { finds.find(chosen) } {
    none => expect first_try(change) fails Refusal(:find_changed)
    some(_) if finds.has(wanted) => expect first_try(change) fails Refusal(:repeated)
    some(position) => {
      finds[position] = wanted
      expect first_try(change) == AfterRetouch { finds, position }
    }
  }

  expect load("data") == finds
}

test "games that retouch and add at the same time keep each other's work" {
  write_finds([won("noon"), won("eye")])
  jobs: List<(Size, Text, Text)> = [
    (0, "noon", "Noon!"),
    (0, "noon", "NOON"),
    (1, "eye", "Eye."),
    (2, "kayak", ""),
  ]
  are_saved = tasks.map(jobs, ((position, word, typed)) => {
    if typed.is_empty() { return add("data", [won(word)]).finds.size == 3 }
    _ = first_try(Retouch.new(position, won(word), typed)) catch Refusal(_) { return false }
    true
  })

  expect are_saved[0] != are_saved[1] and are_saved[2] and are_saved[3]
  expect load("data").map(find => find.sentence)
    == [if are_saved[0] { "Noon!" } else { "NOON" }, "Eye.", "kayak"]
}

test "no crash, disk fault or power cut loses a retouch that was saved, or any find" {
  _ = add("data", [spot("top spot"), won("noon")])
  change = Retouch.new(0, spot("top spot"), "Top spot.")
  is_saved = simulate(() => sim.with_crashes(() => {
    _ = first_try(change) catch e {
      // A crash may have come after the change was made, and the next game knows nothing of it.
      expect e is io.Error(_) or e is Refusal(:find_changed)
      return false
    }

    true
  }))

  Disk.restart(Sim.below(9))
  expect load("data") == [change.after, won("noon")]
    or (not is_saved and load("data") == [change.before, won("noon")])
}

test "after any disk fault, trying again works, whether or not the first try got there" {
  _ = add("data", [spot("top spot"), won("noon")])
  change = Retouch.new(0, spot("top spot"), "Top spot.")
  (is_saved, left) = simulate(() => {
    var attempt: Attempt? = none
    _ = make_retouch("data", change, edit attempt) catch io.Error(_) { return (false, attempt) }
    (true, attempt)
  })

  Disk.restart(Sim.below(9))
  if not is_saved {
    var attempt = copy left
    expect make_retouch("data", change, edit attempt).position == 0
  }

  expect load("data") == [change.after, won("noon")]
}

test "trying again changes just one find, even if the file has it twice or it had moved" {
  var finds = each_small_file()
  change = Retouch.new(each(0, 2), spot("top spot"), "Top spot?")
  if not finds.has(change.before) { return }
  write_finds(finds)
  expected = first_try(change)

  write_finds(finds)
  var attempt = failed_attempt(change, each(false, true))
  expect make_retouch("data", change, edit attempt) == expected and load("data") == expected.finds
}

test "a failed attempt doesn't excuse a repeat, or another retouch" {
  (chosen, wanted) = (spot("top spot"), spot("Top spot."))
  change = Retouch.new(0, chosen, wanted.sentence)
  write_finds([chosen])
  var attempt = failed_attempt(change, false)
  write_finds([wanted, chosen])
  expect make_retouch("data", change, edit attempt) fails Refusal(:repeated)

  write_finds([chosen, chosen])
  attempt = failed_attempt(change, true)
  twin_change = Retouch.new(1, chosen, wanted.sentence)
  expect make_retouch("data", twin_change, edit attempt) fails Refusal(:repeated)
  expect load("data") == [wanted, chosen]
}
