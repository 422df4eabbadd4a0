// The listed words that fit the rock, and where each one leads.
import ./phrase { Phrase }
import ./rock { Crew, Rock }
import ./route
import ./tunnel { Tunnel }
import ./word_list { WordList }

// A dead end is only one for the list. The player may know a word that it doesn't.
pub type Outlook = breakthrough | open | dead_end

pub data Offer { word: Phrase, leaves: Rock, outlook: Outlook }

fn outlook(list: WordList, leftover: Rock) -> Outlook {
  if leftover.is_breakable() { return :breakthrough }
  if route.is_dead_end(list, leftover) { :dead_end } else { :open }
}

// Whether the offers are exactly the listed words that fit.
pub spec fn are_fitting_words(found: [Offer], list: WordList, dug: Tunnel, crew: Crew) -> Bool {
  (every offer in found { dug.fits(crew, offer.word) and list.words.has(offer.word) })
    and every word in list.words {
      if dug.fits(crew, word) {
        any offer in found { offer.word == word }
      }
    }
}

// The required word comes first and dead ends last. Otherwise longer words do, as they're the ones
// that a player is least likely to spot.
pub fn fitting(list: WordList, dug: Tunnel, crew: Crew, required: Phrase) -> List<Offer> {
  claim are_fitting_words(result, list, dug, crew)

  var found = List<Offer>()
  for word in list.words {
    leaves = dug.rock_after(crew, word) else continue
    found.push(Offer { word, outlook: outlook(list, leaves), leaves })
  }

  // Proving this before the sort keeps the search short.
  prove are_fitting_words(found, list, dug, crew)
  found.sort_by(
    offer => (
      offer.word.letters != required.letters,
      offer.outlook is :dead_end,
      -offer.word.letters.size,
    )
  )
  found
}
