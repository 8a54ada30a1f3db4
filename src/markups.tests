// Negotiations that go by markups.
import ./negotiation { Negotiation, Offer }
import ./playbook { Points }
import ./samples { asks, counter, playbook_of, term, together }

const liability = 0
const audit = 1
const payment = 2
const renewal = 3

fn trade(give: Size, give_rung: Size, get: Size, get_rung: Size) -> Offer {
  :trade(term(give, give_rung), term(get, get_rung))
}

// Starts a negotiation by markups, and has the supplier reject this many of them.
fn after_markups(count: Size, allowance: Points = 8) -> Negotiation {
  playbook = playbook_of(
    [[0, 3, 6], [0, 2], [0, 1, 2], [0, 1]],
    [together([term(payment, 1), term(audit, 1)], 4)],
  )

  var deal = Negotiation(playbook, allowance, :markup)
  deal.record_round(none, [asks(liability, 2), asks(audit, 1), asks(payment, 2), asks(renewal, 1)])
  for _ in 0..count { deal.record_round(:rejected, []) }
  deal
}

fn Negotiation.shows(self, offers: [Offer], package_risk: Int) -> Bool {
  @next() is :propose(shown) and shown == offers and @risk_if_accepted(offers) == package_risk
}

test "the first markup has our positions, and the next has trades" {
  expect after_markups(0).shows([counter(0, 0), counter(1, 0), counter(2, 0), counter(3, 0)], 0)
  expect after_markups(1).shows([trade(payment, 1, liability, 0), trade(renewal, 1, audit, 0)], 2)
}

test "each offer of a markup is priced with those before it" {
  first_two: List<Offer> = [trade(audit, 1, liability, 0), counter(renewal, 1)]
  expect after_markups(2).shows(first_two + [counter(payment, 1)], 8)
  expect after_markups(2, allowance: 6).shows(first_two, 3)
}

test "the riskiest demand is priced with the offers before it too" {
  playbook =
    playbook_of([[0, 1], [0, 9], [0, 2], [0, 5], [0, 4]], [together([term(0, 1), term(4, 1)], 2)])

  var deal = Negotiation(playbook, 9, :markup)
  deal.record_round(none, List.filled_by(5, topic => asks(topic, 1)))
  deal.record_round(:rejected, [])

  // Topic 3 waits. It fits, but no trade has tried it and no topic is left to trade it for.
  expect deal.shows([trade(0, 1, 1, 0), trade(2, 1, 4, 0)], 3)
}

test "a markup that's accepted is signed, and one that's rejected leaves only its counteroffers" {
  var accepted = after_markups(2), rejected = after_markups(2)
  accepted.record_round(:accepted, [])
  expect accepted.next() is :sign and accepted.risk() == 8
  rejected.record_round(:rejected, [])
  expect rejected.next() == :review(renewal) and rejected.risk() == 2
}

test "markups go on until no permitted move remains" {
  expect after_markups(1, allowance: 1).shows([trade(payment, 1, liability, 0)], 1)
  expect after_markups(2, allowance: 1).shows([trade(renewal, 1, liability, 0)], 1)
  expect after_markups(3, allowance: 1).shows([counter(payment, 1)], 1)
  stuck = after_markups(4, allowance: 1)
  expect stuck.next() is :ask_counsel and stuck.risk() == 1
}

test "a lower allowance keeps each offer that fits with those kept before it" {
  var deal = after_markups(2)
  for allowance in [1, 8] {
    deal.set_allowance(allowance)
    expect deal.shows([counter(renewal, 1)], 1)
    expect deal.withdrawn == [trade(audit, 1, liability, 0), counter(payment, 1)]
  }
}

test "a markup that was all withdrawn comes back with its allowance" {
  was = after_markups(2)
  var deal = copy was
  deal.set_allowance(0)
  expect deal.next() is :ask_counsel and deal.withdrawn == was.offers
  deal.set_allowance(8)
  expect deal == was
}
