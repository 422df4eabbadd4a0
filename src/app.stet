// The state of the interface, and what the player can do to it. There are no ports here.
import random { Rng }
import ./collection { Find }
import ./phrase { Phrase, Unreadable }
import ./round { Round }
import ./route
import ./word_list { WordList, covers }

pub type Stage = digging | giving_up | through(sentence: Text)

pub data App {
  round: Round,
  rng: Rng,
  stage: Stage = :digging,
  typed: Text = "",
  // A position in `suggestions()`, if the player has moved into them.
  chosen: Size? = none,
  notice: Text = "",
  // The collection as it was last read or saved, and the finds that have yet to reach it.
  finds: Frozen<List<Find>>,
  unsaved: List<Find> = [],
  // Why the last save failed. It's cleared to have the save tried again.
  save_error: Text? = none,
  is_browsing: Bool = false,
}

// The first round's word is drawn from the list, unless it's given.
pub fn App.new(
  take words: List<Phrase>,
  first_word: Phrase?,
  seed: Int,
  take finds: List<Find>,
) -> App {
  require not words.is_empty()
  claim every word in old words { covers(result.round.list.words, word) }
  claim if first_word is some(word) {
    result.round.required == word and covers(result.round.list.words, word)
  }

  if first_word is some(word) { words.push(word) }
  list = Frozen.of(WordList.new(words))
  var rng = random.new(seed)
  required = first_word else route.draw_word(list.value, edit rng)
  App { round: Round.new(list, required), rng, finds: Frozen.of(finds) }
}

pub fn App.next_round(edit self) {
  claim @round.list == old @round.list and @round.tunnel.is_untouched()

  @round = Round.new(@round.list, route.draw_word(@round.list.value, edit @rng))
  @stage = :digging
  @set_line("")
}

pub fn App.give_up(edit self) {
  if @round.tunnel.is_untouched() { @next_round() } else { @stage = :giving_up }
}

// The positions of the round's offers that begin with what's been typed.
pub fn App.suggestions(self) -> List<Size> {
  claim result == range_list(0, @round.offers.value.size).filter(at => {
    @round.offers.value[at].word.letters.starts_with(phrase.letters_in(@typed))
  })

  prefix = phrase.letters_in(@typed)
  var found = List<Size>()
  for at, offer in @round.offers.value {
    if offer.word.letters.starts_with(prefix) { found.push(at) }
  }

  found
}

pub fn App.set_line(edit self, take text: Text) { (@typed, @chosen, @notice) = (text, none, "") }

// Moving up from the first suggestion goes back to the typed line.
pub fn App.move_choice(edit self, rows: Int) {
  @chosen = Size.of(min((@chosen else -1) + rows, @suggestions().size - 1))
}

pub fn App.switch_crew(edit self) {
  @round.give_turn(@round.crew.other())
  @set_line(@typed)
}

// Digs the chosen suggestion or the typed line. With neither, it breaks through.
pub fn App.submit(edit self) {
  if @chosen is some(row) {
    return @dig(copy @round.offers.value[@suggestions()[row]].word)
  }

  if @typed.is_blank() { return @break_through() }

  words = Phrase.parse(@typed) catch e {
    @notice = match e {
      :no_letters => "A dig needs at least one letter."
      :bad_character(c) => "Only letters, spaces and punctuation can be dug, and not “{c}”."
    }

    return
  }

  @dig(words)
}

fn App.dig(edit self, words: Phrase) {
  if @round.dig(words) { return @set_line("") }
  @notice = "“{words.text}” doesn't fit the rock."
}

// The words go back on the line, to be changed or punctuated.
pub fn App.take_back(edit self) {
  if @round.take_back() is some(text) { @set_line(text) }
}

pub fn App.break_through(edit self) {
  claim if (old self).round.tunnel.breakthrough() is some(sentence) { @stage == :through(sentence) }
  claim match Find.of((old self).round.tunnel, (old self).round.required) {
    some(find) => @unsaved == old @unsaved + [find]
    none => @unsaved == old @unsaved
  }

  sentence = @round.tunnel.breakthrough() else {
    @notice = if @round.tunnel.is_untouched() {
      "Dig a word first."
    } else {
      "The rock won't break until its letters form a palindrome."
    }

    return
  }

  if Find.of(@round.tunnel, @round.required) is some(find) {
    @unsaved.push(find)
    @save_error = none
  }

  @stage = :through(sentence)
  @set_line("")
}

pub fn App.is_save_due(self) -> Bool { not @unsaved.is_empty() and @save_error is none }

pub fn App.keep_digging(edit self) { @stage = :digging }

// Puts the next word of the shortest win on the line.
pub fn App.hint(edit self) {
  moves = @round.route_to_win() else {
    @notice = if @round.tunnel.is_untouched() {
      "The list can't win this round, so you'll need words of your own."
    } else {
      "The list can't win from here. Take a word back, or use one of your own."
    }

    return
  }

  first = moves.first() else {
    @notice = "You're there. Break through!"
    return
  }

  @round.give_turn(first.crew)
  @set_line(@round.list.words[first.position].text)
  @notice = "Try this. You can win in {moves.size.with_noun("word", "words")}."
}
