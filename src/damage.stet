// Telling the player what to mend in a collection file that was refused. `Find`'s claims decide
// what's refused, and this only explains it.
import json
import system
import unicode
import ./phrase {
  Unreadable, diggable_letters, has_word, holds_word, is_palindrome, is_plain_writing, letters,
  reads_both_ways,
}

type Flaw =
  | misshapen
  | bad_sentence(Unreadable)
  | not_a_palindrome
  | bad_word(word: Text, Unreadable)
  | lacks_word(word: Text)

// A find's number counts from 1. The JSON reader's error is for damage that's in no one find.
pub type Damage = bad_find(number: Int, sentence: Text?, Flaw) | bad_json(json.Error)

pub Damage is Shown {
  fn text(self) -> LogLine {
    match self {
      :bad_find(number, some(sentence), flaw) =>
        system.unquoted_line("find {number}, {excerpt(sentence)}, {flaw.in_words()}")
      :bad_find(number, none, flaw) => system.unquoted_line("find {number} {flaw.in_words()}")
      :bad_json(error) => "{error}"
    }
  }
}

// `refusal` is what the JSON reader said of these contents.
pub fn Damage.of(contents: [u8], take refusal: json.Error) -> Damage {
  options = json.Options { allow_duplicates: true, keep_deeper_raw: true }
  file = json.parse_with(contents, options) catch _ { return :bad_json(refusal) }
  var number = 0
  for find in file.at("finds").as_list() else json.no_items {
    number += 1
    flaw = flaw_in_json(find) else continue
    return :bad_find(number, find.at("sentence").as_text(), flaw)
  }

  :bad_json(refusal)
}

fn flaw_in_json(find: json.Node) -> Flaw? {
  sentence = find.at("sentence").as_text() else return :misshapen
  word = find.at("word").as_text() else return :misshapen
  if find.as_object()?.count() != 2 { return :misshapen }
  flaw_in(sentence, word)
}

spec fn can_be_dug(text: Str) -> Bool { is_plain_writing(text) and letters(text).size > 0 }

spec fn is_true_of(reason: Unreadable, text: Str) -> Bool {
  match reason {
    :no_letters => letters(text).size == 0
    :bad_character(c) => text.char_list().has(c)
      and not (unicode.is_letter(c) or c == ' ' or unicode.is_punctuation_or_symbol(c))
  }
}

fn flaw_in(sentence: Str, word: Str) -> Flaw? {
  // What it says is true, and it only says nothing of a sound find.
  claim match result {
    none => can_be_dug(sentence)
      and reads_both_ways(sentence)
      and can_be_dug(word)
      and holds_word(sentence, letters(word))
    some(:bad_sentence(reason)) => is_true_of(reason, sentence)
    some(:not_a_palindrome) => not reads_both_ways(sentence)
    some(:bad_word(named, reason)) => named == word and is_true_of(reason, word)
    some(:lacks_word(named)) => named == word and not holds_word(sentence, letters(word))
    some(:misshapen) => false
  }

  in_sentence = diggable_letters(sentence) catch reason { return :bad_sentence(reason) }
  if not is_palindrome(in_sentence) { return :not_a_palindrome }
  in_word = diggable_letters(word) catch reason { return :bad_word(word, reason) }
  if has_word(sentence, in_word) { none } else { :lacks_word(word) }
}

fn Flaw.in_words(self) -> Text {
  match self {
    :misshapen => `should have one "sentence" and one "word", both in quotes, and nothing else`
    :bad_sentence(reason) => why_undiggable(reason)
    :not_a_palindrome => "doesn't read the same both ways"
    :bad_word(word, reason) => "is for the word {excerpt(word)}, which {why_undiggable(reason)}"
    :lacks_word(word) => "lacks {excerpt(word)}"
  }
}

fn why_undiggable(reason: Unreadable) -> Text {
  :bad_character(c) = reason else return "has no letters"

  // Most of what can't be dug is invisible, or would join the quotation mark.
  name = if unicode.is_digit(c) { "“{c}”" } else { "U+{Int(c).hex(4).upper_ascii()}" }
  "has a character that can't be dug: {name}"
}

// This counts characters and not columns, since any number of marks can share a column.
const longest_excerpt = 80

// The start of a text from the file, in quotes, and safe to print.
fn excerpt(text: Str) -> Text {
  chars = text.char_list()
  safe = chars.first_items(longest_excerpt)
    .map(c => if unicode.is_printable(c) { c } else { '\u{fffd}' })
  "“{phrase.spell(safe)}{if chars.size > longest_excerpt { "…" } else { "" }}”"
}
