import sim
import system { FakeDisk }
import tasks

with Fs, Disk, FileInfo, FileControl = FakeDisk.new()

fn find_for(start: Str, required: Str) -> Find? {
  dug = Tunnel.new().after(:left, Phrase.parse(start)) else panic("anything fits at first")
  Find.of(dug, Phrase.parse(required))
}

fn won(word: Str) -> Find { find_for(word, word) else panic("{word} is a palindrome") }

test "a find needs both a breakthrough and the required word" {
  expect find_for("Step on no pets!", "pets")?.sentence == "Step on no pets!"
  expect find_for("Step on no pets!", "pet") is none
  expect find_for("Step on pets!", "pets") is none
}

test "a Turkish capital İ is an i, in the sentence and in the required word" {
  expect find_for("İki", "iki")?.sentence == "İki"
  expect find_for("iki", "İki")?.sentence == "iki"
}

test "finds are kept in order, and each only once" {
  expect load("data").is_empty()
  _ = add("data", [won("noon"), won("Été!")])
  expect add("data", [won("level"), won("noon")]) == [won("noon"), won("Été!"), won("level")]
  expect load("data") == [won("noon"), won("Été!"), won("level")]
}

test "a sentence is kept again for another required word, and for no other reason" {
  finds = ["live", "evil", "Evil!"].filter_map(word => find_for("Live evil", word))
  expect add("data", finds).map(find => find.word) == ["live", "evil"]
}

fn file_with(sentence: Str, word: Str) -> Text {
  `{"finds":[{"sentence":"` + sentence + `","word":"` + word + `"}]}`
}

test "a saved word may be written differently from how its sentence has it" {
  io.make_folders("data")
  io.save("data/collection.json", file_with("Step on no “pets”!", "Pet's"))
  expect load("data").map(find => find.word) == ["Pet's"]
}

test "a file that already has a win twice keeps both" {
  io.make_folders("data")
  io.save(
    "data/collection.json",
    `{"finds":[{"sentence":"noon","word":"noon"},{"sentence":"noon","word":"Noon"}]}`,
  )
  expect add("data", [won("noon"), won("eye")]).map(find => find.word) == ["noon", "Noon", "eye"]
}

test "a file that isn't a collection of palindromes is left alone" {
  damaged = each(
    "",
    "\{}",
    "shopping list",
    file_with("moon", "moon"),
    file_with("noon", "zebra"),
    file_with("noon", "no"),
    file_with("?!", "?!"),
    file_with("", ""),
    file_with("noon !", "?"),
    file_with("12 noon", "noon"),
    file_with("noon", "noon2"),
  )
  io.make_folders("data")
  io.save("data/collection.json", damaged)
  expect load("data") fails json.Error { .. }
  expect add("data", [won("noon")]) fails json.Error { .. }
  expect io.read_text("data/collection.json") == damaged
}

test "games that save at the same time keep each other's finds" {
  finds = [won("noon"), won("level"), won("kayak")]
  _ = tasks.map(finds, find => add("data", [find]))
  expect load("data").size == 3 and finds.all(find => load("data").has(find))
}

test "no crash, disk fault or power cut loses a find that was saved" {
  _ = add("data", [won("noon")])
  is_saved = simulate(() => sim.with_crashes(() => {
    _ = add("data", [won("level")]) catch _ { return false }
    true
  }))

  Disk.restart(Sim.below(9))
  expect load("data") == [won("noon"), won("level")]
    or (not is_saved and load("data") == [won("noon")])
}
