// The unmatched letters between the two crews, and what digging does to them.
import ./phrase

// The left crew writes the sentence from its start, and the right crew from its end.
pub type Crew = left | right

pub fn Crew.other(self) -> Crew {
  if self is :left { :right } else { :left }
}

// Puts a word's letters in the order that this crew digs through them.
pub fn Crew.inward(self, letters: [Char]) -> List<Char> {
  if self is :left { letters } else { letters.reversed() }
}

// The letters that one crew has dug and the other has yet to match, from the outside in.
pub data Rock { ahead: Crew = :right, letters: List<Char> = [] }

// The crew that has to account for the rock. When there's none, the left crew starts.
pub fn Rock.behind(self) -> Crew {
  if @letters.is_empty() { :left } else { @ahead.other() }
}

pub fn Rock.is_breakable(self) -> Bool { phrase.is_palindrome(@letters) }

// The rock that's left once a crew has dug these letters, or none if they clash with it.
pub fn Rock.after(self, crew: Crew, word: [Char]) -> Rock? {
  dug = crew.inward(word)
  if crew == @ahead { return Rock { ahead: crew, letters: @letters + dug } }
  if @letters.starts_with(dug) { return Rock { ahead: @ahead, letters: @letters[dug.size..] } }
  if dug.starts_with(@letters) { return Rock { ahead: crew, letters: dug[@letters.size..] } }
  none
}
