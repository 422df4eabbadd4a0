// What this game knows of the collection's file, what it has yet to save there, and so what the
// finished screen says of its win. There are no ports here: main reports how each save went.
//
// The game sees the file at the start and at each save, and both replace the board. While a win is
// on the finished screen, it also reads the file after a retouch that wasn't saved. That only
// brings the finished screen up to date.
import ./collection { AfterAdding, Attempt, Find, Retouch, has_no_repeats, has_win, is_among }
import ./phrase { letters, letters_in }
import ./scoreboard { Scoreboard, score_of }

// What has become of the sentence that the crews broke through with.
pub type SaveStatus =
  | lacks_word
  | saving
  | failed(reason: Text)
  | collected
  | replaced_by_retouch
  | removed

// The win on the finished screen, and what the file last showed of it.
type Win {
  dug: Find,
  // What the player last retouched its find to.
  retouched_to: Find? = none,
  is_in_file: Bool = false,
  is_retouch_in_file: Bool = false,
  is_new_record: Bool = false,
}

pub type Ledger {
  // The collection as it was first read or last saved. Its page and the records show this.
  pub readonly board: Frozen<Scoreboard>,
  // The file's finds when the game last saw it. Only claims read these, so they aren't stored.
  pub readonly last_read: ProofOnly<List<Find>>,
  // The wins that have yet to reach the file.
  pub readonly unsaved: List<Find> = [],
  // Why the last save of those failed. While it's set, no save is due.
  pub readonly save_error: Text? = none,
  // The last retouch whose save failed as it was written, until the collection is next saved.
  pub readonly failed_attempt: Attempt? = none,
  win: Win? = none,
}
  // No win waits twice.
  claim has_no_repeats(@unsaved, 0)
  // The finished screen's win is waiting to be saved, or else nothing is.
  claim if @win is some(win) { @unsaved.is_empty() or has_win(@unsaved, win.dug) }
  // Once it's saved, it goes by the file as last read.
  claim if @win is some(win) and @unsaved.is_empty() {
    win.is_in_file == has_win(@last_read, win.dug)
  }
  // A sentence that isn't saved sets no record.
  claim if @is_new_record() { @unsaved.is_empty() }
  // "New record" never stands beside a higher score for the word.
  claim if @win is some(win) and win.is_new_record {
    every at, find in @board.finds {
      if letters(find.word) == letters(win.dug.word) {
        @board.scores[at] <= score_of(@board.lexicon.value, win.dug)
      }
    }
  }

pub fn Ledger.new(board: Frozen<Scoreboard>) -> Ledger {
  Ledger { last_read: proof_only(board.finds), board }
}

// Puts a win up for saving, and follows it until the player leaves the finished screen.
pub fn Ledger.add_win(edit self, find: Find) {
  collection.push_if_new(edit @unsaved, find)
  (@save_error, @win) = (none, Win { dug: find })
}

pub fn Ledger.stop_following(edit self) { @win = none }

pub fn Ledger.followed_win(self) -> read Find? { (try @win).dug }

pub fn Ledger.status(self) -> SaveStatus {
  win = @win else return :lacks_word
  if @save_error is some(reason) { return :failed(reason) }
  if not @unsaved.is_empty() { return :saving }
  if win.is_in_file { return :collected }
  if win.is_retouch_in_file { :replaced_by_retouch } else { :removed }
}

pub fn Ledger.is_new_record(self) -> Bool { @win is some(win) and win.is_new_record }

pub fn Ledger.is_save_due(self) -> Bool { not @unsaved.is_empty() and @save_error is none }

pub fn Ledger.record_save_failure(edit self, take reason: Text) { @save_error = reason }

pub fn Ledger.retry_save(edit self) { @save_error = none }

// Takes the collection as a save of the waiting wins has left it. Only this sets a new record.
pub fn Ledger.record_save(edit self, take saved: AfterAdding) {
  proved require not @unsaved.is_empty() and every find in @unsaved { has_win(saved.finds, find) }

  AfterAdding { finds, old_count } = take saved
  board = Frozen.of(@board.with_finds(finds))
  win = @win.map(win => Win.just_saved(win.dug, board.value, old_count))
  self = Ledger { last_read: proof_only(board.finds), board, win }
}

// Takes the collection as this retouch has left it.
pub fn Ledger.record_retouch(edit self, change: Retouch, take finds: List<Find>) {
  board = Frozen.of(@board.with_finds(finds))
  if edit @win is some(win) { win.follow(change, board.finds, board.value) }
  (@last_read, @board, @failed_attempt) = (proof_only(board.finds), board, none)
}

pub fn Ledger.record_retouch_failure(edit self, take attempt: Attempt?) {
  @failed_attempt = attempt
}

// Takes the file's finds as they were read after this retouch was refused or failed.
pub fn Ledger.record_read(edit self, change: Retouch, finds: [Find]) {
  has_reached_file = collection.made_at(@failed_attempt, change, finds) is not none
  if edit @win is some(win) {
    win.follow(if has_reached_file { change } else { none }, finds, @board.value)
  }

  @last_read = proof_only(finds)
}

fn Win.just_saved(dug: Find, board: Scoreboard, old_count: Size) -> Win {
  points = score_of(board.lexicon.value, dug)
  is_new_record = board.is_new_record(dug.sentence, points, letters_in(dug.word), old_count)
  Win { dug, is_in_file: true, is_new_record }
}

// Looks for the win among the file's finds, after any retouch that has just been made in them.
fn Win.follow(edit self, made: Retouch?, finds: [Find], board: Scoreboard) {
  if made is some(change) and @is_changed_by(change, finds) { @retouched_to = change.after }
  @is_in_file = is_among(finds, @dug)
  @is_retouch_in_file = @has_retouch_in(finds)

  // "New record" goes once the win has left the file, or its score is tied, beaten or undone.
  @is_new_record = @is_new_record
    and (@is_in_file or @is_retouch_in_file)
    and board.is_sole_record(score_of(board.lexicon.value, @dug), letters_in(@dug.word))
}

fn Win.has_retouch_in(self, finds: [Find]) -> Bool {
  @retouched_to is some(find) and is_among(finds, find)
}

// While its retouched text is in the file, a find with the text that was dug is another one.
fn Win.is_changed_by(self, change: Retouch, finds: [Find]) -> Bool {
  @retouched_to == change.before or (is_among([change.before], @dug) and not @has_retouch_in(finds))
}
