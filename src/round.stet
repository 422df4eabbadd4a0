// One round: its required word, the tunnel so far, and whose turn it is.
import ./collection { Find }
import ./offers { Offer, are_fitting_words }
import ./phrase { Phrase, has_word, holds_word }
import ./rock { Crew }
import ./route { Move }
import ./tunnel { Tunnel }
import ./word_list { WordList }

// What a crew dug, and the tunnel from before it did.
type Step { before: Tunnel, crew: Crew, text: Text }

// The screen copies its state for every key, so what can grow large is frozen.
pub type Round {
  pub readonly list: Frozen<WordList>,
  pub readonly required: Phrase,
  pub readonly tunnel: Tunnel,
  pub readonly crew: Crew,
  pub readonly offers: Frozen<List<Offer>>,
  // The left crew's offers whenever there's no rock. Every word fits then, which makes them the
  // slowest to work out.
  openings: Frozen<List<Offer>>,
  steps: List<Frozen<Step>>,
}
  // What's suggested fits the tunnel as it is now, at the end that's being dug.
  claim every offer in @offers.value { @tunnel.fits(@crew, offer.word) }
  // Every listed word that fits is suggested, unless the crew has dug more than the other one.
  claim if @tunnel.lead(@crew) > 0 {
    @offers.value.is_empty()
  } else {
    are_fitting_words(@offers.value, @list.value, @tunnel, @crew)
  }
  claim are_fitting_words(@openings.value, @list.value, Tunnel.new(), :left)
  // Digs can be taken back until the tunnel is untouched again.
  claim @tunnel.is_untouched() == @steps.is_empty()
  claim every at, step in @steps { step.before.is_untouched() == (at == 0) }
  // The list and the required word stay the same for the whole round.
  claim every method { @list == old @list and @required == old @required }

pub fn Round.new(list: Frozen<WordList>, required: Phrase) -> Round {
  claim result.list == list and result.required == required
  claim result.tunnel == Tunnel.new() and result.crew is :left and not result.has_required_word()

  untouched = Tunnel.new()
  openings = Frozen.of(offers.fitting(list.value, untouched, :left, required))
  Round { list, required, tunnel: untouched, crew: :left, offers: openings, openings, steps: [] }
}

fn is_ahead(dug: Tunnel, crew: Crew) -> Bool {
  crew == dug.rock.ahead and not dug.rock.letters.is_empty()
}

// A crew that's ahead can dig anything, but matches no rock by it, so it gets no suggestions.
pub fn Round.is_digging_ahead(self) -> Bool {
  claim result == (@tunnel.lead(@crew) > 0)

  is_ahead(@tunnel, @crew)
}

fn Round.offers_for(self, dug: Tunnel, crew: Crew) -> Frozen<List<Offer>> {
  if is_ahead(dug, crew) {
    Frozen.of([])
  } else if dug.rock.letters.is_empty() and crew is :left {
    @openings
  } else {
    Frozen.of(offers.fitting(@list.value, dug, crew, @required))
  }
}

pub fn Round.give_turn(edit self, crew: Crew) {
  claim @crew == crew and @tunnel == old @tunnel and @steps == old @steps

  if crew != @crew { (@crew, @offers) = (crew, @offers_for(@tunnel, crew)) }
}

// Digs at the current crew's end, and gives the turn to the crew that's then behind. Returns false
// if the words don't fit.
pub fn Round.dig(edit self, words: Phrase) -> Bool {
  claim result == (old @tunnel).fits(old @crew, words)
  claim result or identical(self, old self)
  claim if result { (old @tunnel).after(old @crew, words) == @tunnel }
  claim if result {
    @has_required_word()
      == ((old self).has_required_word() or holds_word(words.text, @required.letters))
  }

  claim if result { (@crew is :right) == (@tunnel.lead(:left) > 0) }
  claim if result {
    @steps
      == old @steps + [Frozen.of(Step { before: old @tunnel, crew: old @crew, text: words.text })]
  }

  next = @tunnel.after(@crew, words) else return false
  crew = next.rock.behind()
  step = Step { before: @tunnel, crew: @crew, text: words.text }
  (@tunnel, @crew, @offers) = (next, crew, @offers_for(next, crew))
  @steps.push(Frozen.of(step))
  true
}

// Undoes the last dig, and returns what it had dug.
pub fn Round.take_back(edit self) -> Text? {
  claim (result is none) == (old @tunnel).is_untouched()
  claim match (old @steps).last() {
    some(step) => result == step.text
      and @tunnel == step.before
      and @crew == step.crew
      and @steps + [step] == old @steps
    none => identical(self, old self)
  }

  step = try @steps.last()
  (@tunnel, @crew, @offers) = (step.before, step.crew, @offers_for(step.before, step.crew))
  _ = @steps.pop()
  step.text
}

pub fn Round.has_required_word(self) -> Bool {
  claim result
    == (holds_word(@tunnel.start, @required.letters) or holds_word(@tunnel.end, @required.letters))

  // The screen shows this, so it has to agree with what a breakthrough would save.
  claim (Find.of(@tunnel, @required) is not none) == (result and @tunnel.breakthrough() is not none)

  has_word(phrase.joined(@tunnel.start, @tunnel.end), @required.letters)
}

// The fewest listed words that win from here, or none if the list can't.
pub fn Round.route_to_win(self) -> List<Move>? {
  route.shortest(@list.value, @tunnel.rock, if @has_required_word() { none } else { @required })
}
