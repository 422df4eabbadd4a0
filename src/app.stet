// The state of the interface, and what the player can do to it. There are no ports here.
import random { Rng }
import unicode
import ./collection {
  AfterAdding, AfterRetouch, Attempt, Find, Refusal, Retouch, has_win, is_among,
}
import ./ledger { Ledger, SaveStatus }
import ./phrase { Phrase, letters, reads_both_ways }
import ./round { Round }
import ./route
import ./score { Lexicon }
import ./scoreboard { Order, Scoreboard }
import ./word_list { WordList, covers }

pub type Stage = digging | through(sentence: Text)

// Where a new round's required word comes from.
pub type NextWord = drawn | again(Phrase)

// A retouch is due from Enter until main has tried to save it, which is before the next key.
pub type RetouchStatus = editing | due(Retouch) | refused(Refusal) | failed(reason: Text)

// The line on which a find is being retouched. `position` is the find's, and not its row.
pub data RetouchLine { position: Size, find: Find, typed: Text, status: RetouchStatus = :editing }

pub data Browser {
  order: Order = :newest_first,
  highlighted: Size = 0,
  // How many rows of the highlighted find are above the page, if it's too tall to fit.
  scrolled: Size = 0,
  line: RetouchLine? = none,
}

pub type App {
  pub readonly round: Round,
  rng: Rng,
  pub readonly stage: Stage = :digging,
  // What a yes would start, if the player is being asked about dropping the tunnel. The stage stays
  // as it was.
  pub readonly giving_up_for: NextWord? = none,
  pub readonly typed: Text = "",
  // A position in `suggestions()`, if the player has moved into them.
  pub readonly chosen: Size? = none,
  pub notice: Text = "",
  // All that's known of the collection's file.
  pub readonly ledger: Ledger,
  // The collection's page, if it's open.
  pub readonly browser: Browser? = none,
}
  // A finished sentence is a palindrome, and is the one that was dug.
  claim if @stage is :through(sentence) {
    reads_both_ways(sentence) and @round.tunnel.breakthrough() == sentence
  }
  // The ledger follows the finished screen's win, and no other.
  claim match @stage {
    :through(sentence) if phrase.holds_word(sentence, @round.required.letters) =>
      @ledger.followed_win() is some(win)
        and win.sentence == sentence
        and win.word == @round.required.text
    else => @ledger.followed_win() is none
  }
  // Only a save or a read of the file changes what's known of it.
  claim every method except [record_save, record_retouch, record_read] {
    identical(@ledger.board, old @ledger.board) and @ledger.last_read == old @ledger.last_read
  }
  // Scores go by the same list for the whole game, whichever words join the rounds' list.
  claim every method { identical(@ledger.board.lexicon, old @ledger.board.lexicon) }
  // A find waits until it's in the collection, and only a winning breakthrough adds one.
  claim every method {
    every find in old @ledger.unsaved {
      @ledger.unsaved.has(find) or has_win(@ledger.board.finds, find)
    }
  }
  claim every method {
    every find in @ledger.unsaved {
      (old @ledger.unsaved).has(find)
        or (@stage is :through(_) and Find.of(@round.tunnel, @round.required) == find)
    }
  }

// The first round's word is drawn from the list, unless it's given.
pub fn App.new(
  take words: List<Phrase>,
  first_word: Phrase?,
  seed: Int,
  take finds: List<Find>,
) -> App {
  require not words.is_empty()
  claim result.ledger.board.finds == old finds and result.ledger.unsaved.is_empty()
  claim result.ledger.last_read == old finds
  claim identical(result.ledger.board.lexicon.value, Lexicon.new(old words))
  claim every word in old words { covers(result.round.list.words, word) }
  claim if first_word is some(word) {
    result.round.required == word and covers(result.round.list.words, word)
  }

  board = Frozen.of(Scoreboard.new(Frozen.of(Lexicon.new(words)), finds))
  if first_word is some(word) { words.push(word) }
  list = Frozen.of(WordList.new(words))
  var rng = random.new(seed)
  required = first_word else route.draw_word(list.value, edit rng)
  App { round: Round.new(list, required), rng, ledger: Ledger.new(board) }
}

// Whether the collection is as it was, and so is all that decides what the next save writes, and
// when.
spec fn App.saves_as(self, before: App) -> Bool {
  identical(@ledger.board, before.ledger.board)
    and @ledger.unsaved == before.ledger.unsaved
    and @ledger.save_error == before.ledger.save_error
}

// Digging

// The positions of the round's offers that begin with what's been typed.
pub fn App.suggestions(self) -> List<Size> {
  claim result == range_list(0, @round.offers.value.size).filter(at => {
    @round.offers.value[at].word.letters.starts_with(phrase.letters_in(unicode.nfc(@typed)))
  })

  // A listed word has its accents composed with their letters, and a keyboard may not.
  prefix = phrase.letters_in(unicode.nfc(@typed))
  var found = List<Size>()
  for at, offer in @round.offers.value {
    if offer.word.letters.starts_with(prefix) { found.push(at) }
  }

  found
}

pub fn App.set_line(edit self, take text: Text) { (@typed, @chosen, @notice) = (text, none, "") }

// Moving up from the first suggestion goes back to the typed line.
pub fn App.move_choice(edit self, rows: Int) {
  @chosen = Size.of(min((@chosen else -1) + rows, @suggestions().size - 1))
}

pub fn App.switch_crew(edit self) {
  @round.give_turn(@round.crew.other())
  @set_line(@typed)
}

// Digs the chosen suggestion or the typed line. With neither, it breaks through.
pub fn App.submit(edit self) {
  if @chosen is some(row) {
    return @dig(copy @round.offers.value[@suggestions()[row]].word)
  }

  if @typed.is_blank() { return @break_through() }

  words = Phrase.parse(@typed) catch e {
    @notice = match e {
      :no_letters => "A dig needs at least one letter."
      :bad_character(c) => "Only letters, spaces and punctuation can be dug, and not “{c}”."
    }

    return
  }

  @dig(words)
}

fn App.dig(edit self, words: Phrase) {
  @keep_digging()
  if @round.dig(words) { return @set_line("") }
  @notice = "“{words.text}” doesn't fit the rock."
}

// The words go back on the line, to be changed or punctuated.
pub fn App.take_back(edit self) {
  @keep_digging()
  if @round.take_back() is some(text) { @set_line(text) }
}

// Puts the next word of the shortest win on the line.
pub fn App.hint(edit self) {
  moves = @round.route_to_win() else {
    @notice = if @round.tunnel.is_untouched() {
      "The list can't win this round, so you'll need words of your own."
    } else {
      "The list can't win from here. Take a word back, or use one of your own."
    }

    return
  }

  first = moves.first() else {
    @notice = "You're there. Break through!"
    return
  }

  @round.give_turn(first.crew)
  @set_line(@round.list.words[first.position].text)
  @notice = "Try this. You can win in {moves.size.with_noun("word", "words")}."
}

// What a sentence scores in this round, whether or not it has the required word.
pub fn App.score_of(self, sentence: Str) -> Int {
  score.total(@ledger.board.lexicon.value, sentence, @round.required.letters)
}

pub fn App.break_through(edit self) {
  claim match (old self).round.tunnel.breakthrough() {
    some(sentence) => @stage == :through(sentence) and @round == old @round
    none => identical(self, App { ..old self, notice: @notice })
  }

  claim match Find.of((old self).round.tunnel, (old self).round.required) {
    some(find) if not has_win(old @ledger.unsaved, find) =>
      @ledger.unsaved == old @ledger.unsaved + [find]
    else => @ledger.unsaved == old @ledger.unsaved
  }

  sentence = @round.tunnel.breakthrough() else {
    @notice = if @round.tunnel.is_untouched() {
      "Dig a word first."
    } else {
      "The rock won't break until its letters form a palindrome."
    }

    return
  }

  if Find.of(@round.tunnel, @round.required) is some(find) { @ledger.add_win(find) }
  @stage = :through(sentence)
  @set_line("")
}

// Whatever changes the tunnel calls this first, since a finished sentence has to match its tunnel.
pub fn App.keep_digging(edit self) {
  @ledger.stop_following()
  @stage = :digging
}

// New rounds

pub fn App.is_giving_up(self) -> Bool { @giving_up_for is not none }

fn App.next_round(edit self, next: NextWord) {
  // What's been dug or typed is only dropped once the round is won, or the player has been asked.
  proved require (@round.tunnel.is_untouched() and letters(@typed).size == 0)
    or @is_giving_up()
    or (@stage is :through(_) and @round.has_required_word())
  claim @round.tunnel.is_untouched()
  claim match next {
    :drawn => @round.list == old @round.list
    :again(word) => @round.required == word
      and (any listed in @round.list.words { listed.letters == word.letters })
      and every listed in (old @round).list.words { covers(@round.list.words, listed) }
  }

  @keep_digging()
  @round = match next {
    :drawn => Round.new(@round.list, route.draw_word(@round.list.value, edit @rng))
    :again(word) => Round.new(word_list.joined_by(@round.list, word), word)
  }

  @browser = none
  @set_line("")
}

// Starts a new round, or asks first if that would drop a tunnel that hasn't won, or a typed line.
pub fn App.request_new_round(edit self, take next: NextWord) {
  claim @saves_as(old self)
  claim if @is_giving_up() and not (old self).is_giving_up() {
    identical(self, App { ..old self, giving_up_for: @giving_up_for })
  }

  has_won = @stage is :through(_) and @round.has_required_word()
  is_blank = @round.tunnel.is_untouched() and phrase.letters_in(@typed).is_empty()
  if has_won or is_blank { @next_round(next) } else { @giving_up_for = next }
}

pub fn App.answer_giving_up(edit self, is_sure: Bool) {
  require @is_giving_up()
  claim is_sure or identical(self, App { ..old self, giving_up_for: none })
  claim @saves_as(old self)

  if is_sure and copy @giving_up_for is some(next) { @next_round(next) }
  @giving_up_for = none
}

// Asks for a round with the highlighted find's word.
pub fn App.play_again(edit self) {
  claim @saves_as(old self)

  position = @highlighted_position() else return
  @request_new_round(:again(Phrase.of_saved_word(@ledger.board.finds[position].word)))
}

// The collection's page

pub fn App.toggle_collection(edit self) {
  @browser = if @browser is none { Browser {} } else { none }
}

// Sorts the collection the other way, and highlights its top find.
pub fn App.switch_order(edit self) {
  claim identical(self, App { ..old self, browser: @browser })

  browser = @browser else return
  @browser = Browser {
    order: if browser.order is :best_first { :newest_first } else { :best_first },
  }
}

// The position of the highlighted find, if the collection is open and has any.
fn App.highlighted_position(self) -> Size? {
  browser = try @browser
  if @ledger.board.finds.is_empty() { return none }
  @ledger.board.position(browser.order, browser.highlighted)
}

// The highlight arrives at a find's start.
pub fn App.move_highlight(edit self, row: Size) {
  if edit @browser is some(browser) { (browser.highlighted, browser.scrolled) = (row, 0) }
}

// Puts this many rows of the highlighted find above the page.
pub fn App.scroll_find(edit self, rows: Size) {
  if edit @browser is some(browser) { browser.scrolled = rows }
}

// Keeps the highlight, and how far it's scrolled, on a find whose row may have changed.
fn App.keep_highlight_on(edit self, position: Size) {
  if edit @browser is some(browser) and @ledger.board.row(browser.order, position) is some(row) {
    browser.highlighted = row
  }
}

// The retouch line

// Puts the highlighted find's sentence on a line to be edited.
pub fn App.start_retouch(edit self) {
  claim identical(self, App { ..old self, browser: @browser })
  claim if old @browser is some(browser) and browser.highlighted < @ledger.board.finds.size {
    position = @ledger.board.position(browser.order, browser.highlighted)
    @browser?.line is some(line)
      and line.position == position
      and line.find == @ledger.board.finds[position]
  }

  position = @highlighted_position() else return
  find = @ledger.board.finds[position]
  if edit @browser is some(browser) {
    browser.line = RetouchLine { position, find, typed: find.sentence }
  }
}

pub fn App.close_retouch(edit self) {
  if edit @browser is some(browser) { browser.line = none }
}

pub fn App.set_retouch_text(edit self, take typed: Text) {
  if edit @browser is some(browser) and edit browser.line is some(line) {
    (line.typed, line.status) = (typed, :editing)
  }
}

fn App.set_retouch_status(edit self, take status: RetouchStatus) {
  if edit @browser is some(browser) and edit browser.line is some(line) { line.status = status }
}

// Puts the line up for saving, unless it's unchanged or refused.
pub fn App.submit_retouch(edit self) {
  claim identical(self, App { ..old self, browser: @browser })
  claim if (old @browser)?.line is some(line) and @due_retouch() is some(change) {
    change.position == line.position
      and change.before == line.find
      and not has_win(@ledger.unsaved, change.after)
  }

  line = copy @browser?.line else return

  // A sentence that was edited by hand may not be tidy, and is left that way.
  if line.typed == line.find.sentence { return @close_retouch() }
  change = Retouch.new(line.position, line.find, line.typed) catch reason {
    return @set_retouch_status(:refused(reason))
  }

  if change.after == line.find { return @close_retouch() }

  // The save looks for a repeat among the file's finds.
  is_waiting = is_among(@ledger.unsaved, change.after)
  @set_retouch_status(if is_waiting { :refused(:repeated) } else { :due(change) })
}

pub fn App.due_retouch(self) -> Retouch? {
  :due(change) = (try @browser?.line).status else return none
  change
}

// Saving. The ledger decides what follows from each save, and these claims tie that to the round.

pub fn App.save_status(self) -> SaveStatus {
  claim if @stage is :through(sentence) {
    (result is :lacks_word) == not phrase.holds_word(sentence, @round.required.letters)
  }

  // It's in the collection just when it's been saved, and the file has that very sentence for this
  // word.
  claim if @stage is :through(sentence) {
    is_saved =
      @round.has_required_word() and @ledger.unsaved.is_empty() and @ledger.save_error is none
    (result is :collected)
      == (is_saved and any find in @ledger.last_read {
        find.sentence == sentence and letters(find.word) == @round.required.letters
      })
  }

  // Its score there is the one that was offered. After a retouch that wasn't saved, the board may
  // be behind the file, so this says what the file's find scores, and that the board agrees.
  claim if @stage is :through(sentence) and result is :collected {
    board = @ledger.board
    any at, find in @ledger.last_read {
      find.sentence == sentence
        and letters(find.word) == @round.required.letters
        and scoreboard.score_of(board.lexicon.value, find) == @score_of(sentence)
        and (board.finds.get(at) != find or board.scores[at] == @score_of(sentence))
    }
  }

  @ledger.status()
}

pub fn App.retry_save(edit self) { @ledger.retry_save() }

// Takes the collection as a save has left it.
pub fn App.record_save(edit self, take saved: AfterAdding) {
  proved require not @ledger.unsaved.is_empty()
    and every find in @ledger.unsaved { has_win(saved.finds, find) }
  claim @ledger.board.finds == (old saved).finds and @ledger.last_read == @ledger.board.finds
  claim if @stage is :through(_) and @round.has_required_word() { @save_status() is :collected }
  claim if @stage is :through(sentence) {
    points = @score_of(sentence)
    beats_other_finds = every at, find in @ledger.board.finds {
      is_other = at < (old saved).old_count or find.sentence != sentence
      if is_other and letters(find.word) == @round.required.letters {
        @ledger.board.scores[at] < points
      }
    }

    @ledger.is_new_record() == (@round.has_required_word() and points > 0 and beats_other_finds)
  }

  @ledger.record_save(saved)
}

pub fn App.record_save_failure(edit self, take reason: Text) { @ledger.record_save_failure(reason) }

// Takes the collection as a retouch has left it.
pub fn App.record_retouch(edit self, change: Retouch, take saved: AfterRetouch) {
  claim @ledger.board.finds == (old saved).finds and @ledger.last_read == @ledger.board.finds

  // The round, its line and the waiting wins stay as they were, and no record is announced.
  claim identical(self, App { ..old self, ledger: @ledger, browser: @browser })
  claim @ledger.unsaved == old @ledger.unsaved and @ledger.save_error == old @ledger.save_error
  claim @due_retouch() is none
  claim if @ledger.is_new_record() { (old @ledger).is_new_record() }
  claim if @browser is some(browser) and (old saved).position < @ledger.board.finds.size {
    browser.highlighted < @ledger.board.finds.size
      and @ledger.board.position(browser.order, browser.highlighted) == (old saved).position
  }

  AfterRetouch { finds, position } = take saved
  @ledger.record_retouch(change, finds)
  @close_retouch()
  @keep_highlight_on(position)
}

// Shows why the due retouch wasn't saved, and keeps what trying it again needs.
pub fn App.record_retouch_failure(edit self, take status: RetouchStatus, take attempt: Attempt?) {
  proved require status is :refused(_) | :failed(_)
  claim @due_retouch() is none and @saves_as(old self)

  @ledger.record_retouch_failure(attempt)
  @set_retouch_status(status)
}

// Takes the file's finds as they were read after this retouch was refused or failed.
pub fn App.record_read(edit self, change: Retouch, finds: [Find]) {
  claim @ledger.last_read == finds
  claim identical(self, App { ..old self, ledger: @ledger }) and @saves_as(old self)
  claim @ledger.failed_attempt == old @ledger.failed_attempt
  claim if @ledger.is_new_record() { (old @ledger).is_new_record() }

  @ledger.record_read(change, finds)
}
