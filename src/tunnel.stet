// A sentence that's being dug from both ends.
import ./phrase { Phrase, is_plain_writing, joined, letters, reads_both_ways }
import ./rock { Crew, Rock }

// Counting in from both ends, the letters are the same for as far as both crews have dug.
spec fn ends_agree(start: [Char], end: [Char]) -> Bool {
  every at in 0..min(start.size, end.size) { start[at] == end[end.size - 1 - at] }
}

spec fn is_leftover(leftover: Rock, start: [Char], end: [Char]) -> Bool {
  match leftover.ahead {
    :left => start == end.reversed() + leftover.letters
    :right => end.reversed() == start + leftover.letters
  }
}

pub type Tunnel {
  pub readonly start: Text = "",
  pub readonly end: Text = "",
  pub readonly rock: Rock = Rock {},
}
  // The rock is exactly the letters that one end has and the other doesn't mirror yet.
  claim is_leftover(@rock, letters(@start), letters(@end))
  claim is_plain_writing(@start) and is_plain_writing(@end)

pub fn Tunnel.new() -> Tunnel { Tunnel {} }

pub fn Tunnel.is_untouched(self) -> Bool {
  claim result == (letters(@start).size + letters(@end).size == 0)

  phrase.letters_in(@start).is_empty() and phrase.letters_in(@end).is_empty()
}

// How many more letters this crew has dug than the other one.
pub spec fn Tunnel.lead(self, crew: Crew) -> Int {
  match crew {
    :left => letters(@start).size - letters(@end).size
    :right => letters(@end).size - letters(@start).size
  }
}

pub spec fn Tunnel.fits(self, crew: Crew, word: Phrase) -> Bool {
  match crew {
    :left => ends_agree(letters(@start) + letters(word.text), letters(@end))
    :right => ends_agree(letters(@start), letters(word.text) + letters(@end))
  }
}

// The rock that digging this would leave, or none if it doesn't fit.
pub fn Tunnel.rock_after(self, crew: Crew, word: Phrase) -> Rock? {
  claim (result is not none) == @fits(crew, word)

  @rock.after(crew, word.letters)
}

// The tunnel once a crew has dug this, or none if it doesn't fit.
pub fn Tunnel.after(self, crew: Crew, word: Phrase) -> Tunnel? {
  claim (result is not none) == @fits(crew, word)

  // The new letters go at the crew's rock face, and none that were dug before are lost.
  claim if result is some(next) {
    letters(next.start) + letters(next.end) == letters(@start) + word.letters + letters(@end)
  }

  // The words join that crew's end as they were written, and the other end stays as it was.
  claim if result is some(next) {
    match crew {
      :left => next.start == joined(@start, word.text) and next.end == @end
      :right => next.start == @start and next.end == joined(word.text, @end)
    }
  }

  leftover = try @rock_after(crew, word)
  match crew {
    :left => Tunnel { start: joined(@start, word.text), end: @end, rock: leftover }
    :right => Tunnel { start: @start, end: joined(word.text, @end), rock: leftover }
  }
}

// The finished sentence, if the crews can break through now.
pub fn Tunnel.breakthrough(self) -> Text? {
  claim (result is not none) == (not @is_untouched() and @rock.letters == @rock.letters.reversed())
  claim if result is some(sentence) { reads_both_ways(sentence) and is_plain_writing(sentence) }

  // No palindrome is ever passed over.
  spec whole = letters(@start) + letters(@end)
  claim (result is not none) == (whole.size > 0 and whole == whole.reversed())
  claim if result is some(sentence) {
    letters(sentence) == whole and sentence == joined(@start, @end)
  }

  proof middle_decides(letters(@end).reversed(), @rock.letters)
  if @is_untouched() or not @rock.is_breakable() { return none }
  joined(@start, @end)
}

// Between two mirrored ends, only the middle decides whether the whole is a palindrome.
proof fn middle_decides(outer: [Char], middle: [Char]) {
  spec whole = outer + middle + outer.reversed()
  claim (whole == whole.reversed()) == (middle == middle.reversed())
}
