// The listed words that fit the rock, and where each one leads.
import ./phrase { Phrase }
import ./rock { Crew, Rock }
import ./route
import ./tunnel { Tunnel }
import ./word_list { WordList }

// A dead end is only one for the list. The player may know a word that it doesn't.
pub type Outlook = breakthrough | open | dead_end

pub data Offer { word: Phrase, leaves: Rock, outlook: Outlook }

fn outlook(list: WordList, leftover: Rock) -> Outlook {
  if leftover.is_breakable() { return :breakthrough }
  if route.is_dead_end(list, leftover) { :dead_end } else { :open }
}

// The required word comes first and dead ends last. Otherwise longer words do, as they're the ones
// that a player is least likely to spot.
pub fn fitting(list: WordList, dug: Tunnel, crew: Crew, required: Phrase) -> List<Offer> {
  claim every offer in result { dug.fits(crew, offer.word) }
  claim every word in list.words {
    if dug.fits(crew, word) {
      any offer in result { offer.word == word }
    }
  }

  var found = List<Offer>()
  for word in list.words {
    leaves = dug.rock_after(crew, word) else continue
    found.push(Offer { word, outlook: outlook(list, leaves), leaves })
  }

  found.sort_by(
    offer => (
      offer.word.letters != required.letters,
      offer.outlook is :dead_end,
      -offer.word.letters.size,
    )
  )
  found
}
