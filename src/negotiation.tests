import ./playbook { Topic }
import ./samples { asks, counter, playbook_of, term, together, topic_of, with_marks }

fn says(topic: Size, wording: Str) -> Heard { Heard { topic, ask: :wording(wording) } }

// Starts a negotiation in which the supplier has asked for these rungs.
fn heard_all(playbook: Playbook, allowance: Points, rungs: [Size]) -> Negotiation {
  var deal = Negotiation(playbook, allowance)
  for topic, rung in rungs { deal.record_round(none, [asks(topic, rung)]) }
  deal
}

// Has the supplier reject every offer without moving, and returns those offers.
fn stonewall(edit deal: Negotiation) -> List<Offer> {
  var offers = List<Offer>()
  while deal.offers is [offer] {
    offers.push(offer)
    deal.record_round(:to_all(:rejected), [])
  }

  offers
}

test "every topic is reviewed before anything is offered" {
  var deal = Negotiation(playbook_of([[0, 1], [0, 1], [0, 1]]), 9)
  expect deal.next() == :review(0)
  deal.record_round(none, [asks(0, 0), asks(2, 1)])
  expect deal.next() == :review(1) and deal.stances[0] is :agreed
  deal.record_round(none, [asks(1, 1)])
  expect deal.next() == :propose([counter(1, 0)])
}

test "one topic goes down its ladder until the allowance stops it" {
  var deal = heard_all(playbook_of([[0, 2, 5, 6]]), 5, [3])
  expect stonewall(edit deal) == [counter(0, 0), counter(0, 1), counter(0, 2)]
  expect deal.next() is :ask_counsel and deal.risk() == 5
}

test "a penalty counts against the allowance, even with a topic that's already agreed" {
  playbook = playbook_of([[0, 1], [0, 2]], [together([term(0, 1), term(1, 1)], 4)])
  var deal = heard_all(playbook, each(6, 7), [1, 1])
  while deal.offers is [offer] {
    is_their_ask = offer is :counter(Term { rung: 1, .. })
    deal.record_round(:to_all(if is_their_ask { :accepted } else { :rejected }), [])
  }

  if deal.allowance == 7 {
    expect deal.next() is :sign and deal.risk() == 7
  } else {
    expect deal.next() is :ask_counsel and deal.standing == [1, 0]
  }
}

test "wording that's off the ladder gets every fallback, and then goes to counsel" {
  var deal = Negotiation(playbook_of([[0, 1]]), 9)
  deal.record_round(none, [Heard { topic: 0, ask: :wording("No liability at all") }])
  expect stonewall(edit deal) == [counter(0, 0), counter(0, 1)]
  expect deal.next() is :ask_counsel
}

test "a supplier who asks for a rung in its own words is offered no more than that" {
  var deal = heard_all(playbook_of([[0, 1, 4]]), 9, [2])
  deal.record_round(:to_all(:rejected), [])
  deal.record_round(:to_all(:rejected), [says(0, each("rung 0", " rung  0\n"))])
  expect deal.next() is :sign and deal.standing == [0]
}

test "wording that's on the ladder is that rung, whether it's ahead of us or already agreed" {
  var deal = heard_all(playbook_of([[0, 1], [0, 1, 4]]), 9, [0])
  deal.record_round(none, [says(0, "rung 0"), says(1, "rung 1")])
  expect deal.stances == [:agreed, :asks(1)]
  expect deal.record_round(:to_all(:rejected), [
    says(0, each("rung 1", "Theirs")),
  ]) fails :already_agreed
}

test "once counsel adds the supplier's wording as a fallback, no offer goes beyond it" {
  var deal = Negotiation(playbook_of([[0]]), 9)
  deal.record_round(none, [says(0, "Theirs")])
  deal.add_fallback(0, Position { wording: "Halfway", risk: 1 })
  expect deal.stances == [:off_ladder("Theirs")]

  deal.add_fallback(0, Position { wording: each("Theirs", "Theirs "), risk: 2 })
  deal.add_fallback(0, Position { wording: "More than theirs", risk: 3 })
  expect stonewall(edit deal) == [counter(0, 0), counter(0, 1), counter(0, 2)]
  expect deal.next() == :review(0)
}

test "wording that was recorded stays off the ladder when counsel adds a fallback that's near it" {
  var deal = Negotiation(playbook_of([[0]]), 9)
  deal.record_round(none, [says(0, "Theirs")])
  deal.add_fallback(0, Position { wording: "theirs", risk: 1 })
  expect deal.stances == [:off_ladder("Theirs")]
}

test "the reviewer is asked about near wording on a topic that's agreed too" {
  var deal = heard_all(playbook_of([[0, 1], [0, 1]]), 9, [0])
  near = says(0, "Rung 0.")
  expect deal.record_round(none, [near]) fails :near_wording(Term { topic: 0, rung: 0 })
  expect deal.record_round(none, [Heard { ..near, off_ladder: true }]) fails :already_agreed
}

test "a supplier who comes back to a counteroffer that they rejected gets it" {
  var deal = heard_all(playbook_of([[0, 1, 9]]), 5, [2])
  _ = stonewall(edit deal)
  deal.record_round(none, [asks(0, 1)])
  expect deal.next() is :sign and deal.standing == [1]
}

test "a supplier who rejects what they asked for is asked again" {
  var deal = heard_all(playbook_of([[0, 1, 2]]), 5, [1])
  expect stonewall(edit deal) == [counter(0, 0), counter(0, 1)]
  expect deal.next() == :review(0)
}

test "our positions come first, then trades, and then the cheapest plain fallback" {
  var deal = heard_all(playbook_of([[0, 3, 9], [0, 4]]), 5, [2, 1])
  expect stonewall(edit deal) == [
    counter(0, 0),
    counter(1, 0),
    :trade(term(0, 1), term(1, 0)),
    :trade(term(1, 1), term(0, 0)),
    counter(0, 1),
  ]
  expect deal.next() is :ask_counsel
}

// Returns a negotiation whose offer is topic 0's first fallback for our position on topic 2.
fn at_a_trade() -> Negotiation {
  var deal = heard_all(playbook_of([[0, 1], [0, 4], [0, 2, 8]]), 4, [1, 1, 2])
  for _ in 0..3 { deal.record_round(:to_all(:rejected), []) }
  expect deal.offers == [:trade(term(0, 1), term(2, 0))]
  deal
}

test "an accepted trade settles both of its topics" {
  var deal = at_a_trade()
  deal.record_round(:to_all(:accepted), [])
  expect deal.standing == [1, 0, 0] and deal.stances == [:agreed, :asks(1), :agreed]
}

test "a supplier who takes the concession and refuses the other half gets neither" {
  var deal = at_a_trade()
  deal.record_round(:to_all(:rejected), [asks(0, 1), asks(2, 2)])
  expect deal.standing == [0, 0, 0] and deal.stances[0] == :asks(1) and deal.risk() == 0

  // The allowance that it would have used is free again: this trade needs all four points.
  deal.record_round(:to_all(:rejected), [])
  expect deal.offers == [:trade(term(1, 1), term(2, 0))]
}

test "a trade can't be recorded as accepted while its other half is refused" {
  var deal = at_a_trade()
  expect deal.record_round(:to_all(:accepted), [asks(2, 2)]) fails :already_agreed
}

test "a trade asks first for the topic whose wording is off the ladder" {
  var deal = heard_all(playbook_of([[0, 1], [0, 9], [0]]), 1, [1, 1])
  deal.record_round(none, [Heard { topic: 2, ask: :wording("Theirs") }])
  expect stonewall(edit deal).has(:trade(term(0, 1), term(2, 0)))
}

test "a round has to fit the negotiation" {
  var deal = heard_all(playbook_of([[0, 1], [0, 1]]), 5, [0])
  expect deal.record_round(:to_all(:accepted), []) fails :no_offer(none)
  expect deal.record_round(none, [asks(0, 1)]) fails :already_agreed
  expect deal.record_round(none, [asks(1, 2)]) fails :not_on_ladder
  expect deal.record_round(none, [asks(2, 0)]) fails :not_on_ladder
  deal.record_round(none, [asks(0, 0), asks(1, 1)])  // Restating what's agreed does no harm.
  expect deal.record_round(none, []) fails :answer_needed(none)
  deal.record_round(:to_all(:accepted), [])
  expect deal.record_round(none, [asks(0, 0)]) fails :closed
}

test "the allowance has to cover our preferred positions" {
  expect Negotiation(playbook_of([[2], [3]]), 4) fails :allowance_too_low(5)
}

// A playbook like this may have been saved before they were refused.
test "no negotiation opens on a ladder that would have a rejected offer made again" {
  payment = topic_of("payment", [("Net 30", 0), ("Net 30", 0), ("Net 10", 2)])
  expect Negotiation(Playbook { name: "Old", topics: [payment] }, 5) fails :repeated_wording
}

// A negotiation as it was opened before repeats were refused.
fn saved_with_copies(take topics: List<Topic>, allowance: Points) -> Negotiation {
  playbook = Playbook { name: "Old", topics }
  standing = playbook.preferred_package()
  stances = List.filled(standing.size, Stance.unheard)
  Negotiation { playbook, allowance, standing, stances }
}

fn payment_with_copy() -> Negotiation {
  saved_with_copies([topic_of("payment", [("Net 30", 0), ("Net 30", 0), ("Net 10", 2)])], 5)
}

test "a negotiation that was saved with a verbatim copy passes over it" {
  var deal = payment_with_copy()
  deal.record_round(none, [asks(0, 2)])
  expect stonewall(edit deal) == [counter(0, 0), counter(0, 2)]
}

test "a supplier who asks for a copy, and has rejected its wording, is offered nothing further" {
  var deal = payment_with_copy()
  deal.record_round(none, [asks(0, 1)])
  expect stonewall(edit deal) == [counter(0, 0)] and deal.next() is :ask_counsel

  deal.record_round(none, [says(0, "Net 30")])
  expect deal.next() is :sign
}

type Words = net_60 | net_30 | net_10
type WordLadder = List<Words> where 1 <= it.size <= 5

test "whatever the copies, a supplier who won't move is offered each wording once, in order" (
  ladders: [WordLadder; 2],
) {
  topics = ladders.map(words => topic_of("topic", words.map(word => (word.name, Points(0)))))
  var deal = saved_with_copies(topics, 0)
  deal.record_round(none, [says(0, "Theirs"), says(1, "Theirs")])
  offers = stonewall(edit deal)
  for topic, ladder in ladders {
    var wordings = List<Words>(), counters = List<Words>(), gives = List<Words>()
    for word in ladder { _ = wordings.push_unique(word) }
    for offer in offers {
      conceded = offer.concession()
      if conceded.topic != topic { continue }
      word = ladder[conceded.rung]
      if offer is :counter(_) { counters.push(word) } else { gives.push(word) }
    }

    expect counters == wordings and gives == wordings[1..]
  }
}

test "counteroffers stop above a marked rung" {
  var deal = heard_all(with_marks(playbook_of([[0, 1, 2, 3]]), [term(0, 2)]), 9, [3])
  expect stonewall(edit deal) == [counter(0, 0), counter(0, 1)]
  expect deal.next() is :ask_counsel and deal.risk() == 1
}

test "a marked rung is tried in every trade before counsel is asked, and so are those below it" {
  playbook = with_marks(playbook_of([[0, 1, 2, 3], [0, 7], [0, 8]]), [term(0, 1)])
  var deal = heard_all(playbook, 5, [2, 1, 1])
  expect stonewall(edit deal)[3..] == [
    :trade(term(0, 1), term(2, 0)),
    :trade(term(0, 1), term(1, 0)),
    :trade(term(0, 2), term(2, 0)),
    :trade(term(0, 2), term(1, 0)),
  ]
  expect deal.next() is :ask_counsel and deal.risk() == 0
}

test "a marked rung is traded again for a position that has moved, once the usual moves run out" {
  var deal = heard_all(with_marks(playbook_of([[0, 3, 6], [0, 2]]), [term(1, 1)]), 5, [2, 1])
  expect stonewall(edit deal)[2..] == [
    :trade(term(1, 1), term(0, 0)),
    :trade(term(0, 1), term(1, 0)),
    counter(0, 1),
    :trade(term(1, 1), term(0, 1)),
  ]
  expect deal.next() is :ask_counsel and deal.risk() == 3
}

test "a marked fallback is traded past the verbatim copies of an old ladder" {
  payment = topic_of("payment", [("Net 30", 0), ("Net 30", 0)])
  var deal = saved_with_copies([payment, topic_of("law", [("Our courts", 0)])], 5)
  deal.record_round(none, [says(0, "Theirs"), says(1, "Theirs")])
  deal.add_fallback(0, Position { wording: "Net 10", risk: 1, trade_only: true })
  deal.add_fallback(0, Position { wording: "On signing", risk: 2 })
  expect stonewall(edit deal)[2..]
    == [:trade(term(0, 2), term(1, 0)), :trade(term(0, 3), term(1, 0))]
}

test "a negotiation that was saved with room for one offer goes on as it was" {
  var deal = at_a_trade()
  if each(false, true) { deal.abandon() }
  saved = NegotiationV1 {
    playbook: deal.playbook,
    allowance: deal.allowance,
    standing: deal.standing,
    stances: deal.stances,
    offer: deal.offers.first(),
    rejected: deal.rejected,
    is_abandoned: deal.is_abandoned,
  }

  expect saved.upgraded() == deal
}
