import ./referee
import ./samples { Mark, ascii_of, text_of }
import ./word_list

fn lexicon_of(list: Str) -> Lexicon { Lexicon.new(word_list.parse(list).words) }

// The score and then each word's points, with ? after a word that isn't listed.
fn card(lexicon: Lexicon, sentence: Str, required: Str) -> Text {
  words = earnings(lexicon, sentence, letters_in(required)).map(earning => {
    "{lexicon.spelling(earning.word)}{if earning.word.is_listed { "" } else { "?" }} {earning.points}"
  })

  "{total(lexicon, sentence, letters_in(required))}: {words.join(", ")}"
}

fn built_in_card(sentence: Str, required: Str) -> Text {
  card(Lexicon.new(word_list.built_in()), sentence, required)
}

test built_in_card {
  "A man, a plan, a canal—Panama!", "PANAMA"   => "19: a 1, man 3, plan 4, canal 5, Panama 6"
  "cider redic", "cider"                       => "0: cider 0, redic? 0"
  "red I cider", "cider"                       => "9: red 3, I 1, cider 5"
  "Step on no pets", "drawer"                  => "4: step 1, on 1, no 1, pets 1"
  "Step on no pets, step on no pets", "drawer" => "4: step 1, on 1, no 1, pets 1"
  "Top, top spot, pot", "drawer"               => "8: top 3, spot 4, pot 1"
  "notes set on", "drawer"                     => "10: notes 5, set 3, on 2"
  "Madam, I'm Adam", "drawer"                  => "11: madam 5, I'm 2, Adam 4"
  "Eva, can I see bees in a cave?", "drawer"   => "14: Eva 3, can 3, I 1, see 0, bees? 0, in 2, a 1, cave 4"
  "Lonely Tylenol!", "Tylenol"                 => "13: lonely 6, Tylenol 7"
  "Lonely Tylenol!", "lonely"                  => "0: lonely 0, Tylenol? 0"
  "Noon", "drawer"                             => "1: noon 1"
}

test "a word that comes twice counts once" {
  sentence = "Never odd or even. Murder for a jar of red rum? Never odd or even."
  expect built_in_card(sentence, "drawer").starts_with("35: ")
}

test "a part that's a listed word stays whole, and any other is divided at its punctuation" {
  lexicon = lexicon_of("oy yo yo-yo")
  expect card(lexicon, "Oy, oy, yo-yo", "oy") == "6: oy 2, yo-yo 4"
  expect card(lexicon, "Oy,oy—yo-yo", "oy") == "2: oy 1, yo 1"
  expect card(lexicon, "Oy'oy yo’yo", "oy") == "0: Oy'oy? 0, yo-yo 0"
  expect card(lexicon, " oy  — ' yo ", "oy") == "2: oy 1, yo 1"
}

test "points go by letters and not by bytes, and a word has its shortest spelling" {
  expect card(lexicon_of("é-té été ét"), "Été ét é", "é") == "6: été 3, ét 2, é 1"
}

test medal {
  0   => none
  9   => none
  10  => :bronze
  19  => :bronze
  20  => :silver
  29  => :silver
  30  => :gold
  999 => :gold
}

const small_list = "a aé éa é-é aéa"

fn expect_card_as_the_referees(lexicon: Lexicon, marks: [Mark]) {
  (text, in_ascii) = (text_of(marks), ascii_of(marks))
  list = small_list.words().map(word => word.replace("é", "e"))
  for required in ["a", "aa"] {
    found = earnings(lexicon, text, letters_in(required)).map(earning => {
      letters = phrase.spell(earning.word.letters).replace("é", "e")
      (letters, Int(earning.points), earning.word.is_listed)
    })

    expect found == referee.score_card(in_ascii, list, required)
    expect total(lexicon, text, letters_in(required)) == referee.score(in_ascii, list, required)
  }
}

test "a sentence scores as the referee says" (marks: List<Mark>) {
  expect_card_as_the_referees(lexicon_of(small_list), marks)
}

test "every short sentence scores as the referee says" {
  lexicon = lexicon_of(small_list)
  var texts: List<List<Mark>> = [[]]
  for _ in 0..7 {
    texts = texts.flat_map(marks => [Mark.a, :accented, :space, :dash].map(mark => marks + [mark]))
    for marks in texts { expect_card_as_the_referees(lexicon, marks) }
  }
}

test "writing words backward earns a point a word at most, even if they're all listed" (
  marks: List<Mark>,
) {
  half = marks.map(mark => if mark is :comma | :dash | :symbol { " " } else { mark.text }).join("")
  sentence = "{half} {phrase.spell(half.char_list().reversed())}"
  expect earnings(lexicon_of(sentence), sentence, ['a']).all(earning => earning.points == 1)
}
