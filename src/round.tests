import ./samples { list_of }

fn round_for(required: Str) -> Round {
  Round.new(Frozen.of(list_of("never odd or even eleven seven zebra n")), Phrase.parse(required))
}

fn Round.dig_all(edit self, texts: [Str]) {
  for text in texts { expect @dig(Phrase.parse(text)) }
}

fn Round.suggested(self) -> List<Text> {
  @offers.value.map(offer => "{offer.word.text} {offer.outlook}")
}

test "the turn goes to the crew that has rock to match" {
  var round = round_for("odd")
  round.dig_all(["never"])
  expect round.crew is :right
  round.dig_all(["even", "or"])
  expect round.crew is :left and round.tunnel.end == "or even"
}

test "only fitting words are suggested, with the required one first and dead ends last" {
  var round = round_for("odd")
  expect round.offers.value.size == 8 and round.suggested()[0] == "odd dead_end"
  expect round.suggested()[1] == "never open" and round.suggested().last() == "or dead_end"
  round.dig_all(["never"])
  expect round.suggested() == ["even breakthrough", "n dead_end"]
}

test "a crew that's ahead gets no suggestions, and may dig anything" {
  var round = round_for("odd")
  round.dig_all(["never"])
  round.give_turn(:left)
  expect round.is_digging_ahead() and round.suggested().is_empty()
  round.dig_all(["xyzzy"])
  expect round.tunnel.start == "never xyzzy"
}

test "taking back a dig restores the tunnel, the turn and the suggestions" {
  var round = round_for("odd")
  expect round.take_back() is none
  round.dig_all(["never"])
  before = copy round
  round.dig_all(["Even!"])
  expect round.take_back() == "Even!" and round == before
}

test "the required word counts at either end, but not across the middle" {
  var round = round_for("odd")
  round.dig_all(["od"])
  round.dig_all(["d o"])
  expect not round.has_required_word() and round.route_to_win() is not none

  round = round_for("even")
  round.dig_all(["never", "Even."])
  expect round.has_required_word() and round.route_to_win() == []
}

test "once the rock is cleared, each crew is offered what a fresh search finds" {
  var round = round_for("odd")
  round.dig_all(["never", "reven"])
  round.give_turn(each(Crew.all))
  expect round.offers.value
    == offers.fitting(round.list.value, round.tunnel, round.crew, round.required)
}
