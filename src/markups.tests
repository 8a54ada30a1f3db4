// Negotiations that go by markups.
import ./negotiation { Negotiation }
import ./offers { Answer, Offer, Reply }
import ./playbook { Points }
import ./samples { asks, counter, playbook_of, term, together, with_marks }

const liability = 0
const audit = 1
const payment = 2
const renewal = 3

fn trade(give: Size, give_rung: Size, get: Size, get_rung: Size) -> Offer {
  :trade(term(give, give_rung), term(get, get_rung))
}

// Starts a negotiation by markups, and has the supplier reject this many of them.
fn after_markups(count: Size, allowance: Points = 8) -> Negotiation {
  playbook = playbook_of(
    [[0, 3, 6], [0, 2], [0, 1, 2], [0, 1]],
    [together([term(payment, 1), term(audit, 1)], 4)],
  )

  var deal = Negotiation(playbook, allowance, :markup)
  deal.record_round(none, [asks(liability, 2), asks(audit, 1), asks(payment, 2), asks(renewal, 1)])
  for _ in 0..count { deal.record_round(:to_all(:rejected), []) }
  deal
}

fn Negotiation.shows(self, offers: [Offer], package_risk: Int) -> Bool {
  @next() is :propose(shown) and shown == offers and @risk_if_accepted(offers) == package_risk
}

test "the first markup has our positions, and the next has trades" {
  expect after_markups(0).shows([counter(0, 0), counter(1, 0), counter(2, 0), counter(3, 0)], 0)
  expect after_markups(1).shows([trade(payment, 1, liability, 0), trade(renewal, 1, audit, 0)], 2)
}

test "each offer of a markup is priced with those before it" {
  first_two: List<Offer> = [trade(audit, 1, liability, 0), counter(renewal, 1)]
  expect after_markups(2).shows(first_two + [counter(payment, 1)], 8)
  expect after_markups(2, allowance: 6).shows(first_two, 3)
}

test "the riskiest demand is priced with the offers before it too" {
  playbook =
    playbook_of([[0, 1], [0, 9], [0, 2], [0, 5], [0, 4]], [together([term(0, 1), term(4, 1)], 2)])

  var deal = Negotiation(playbook, 9, :markup)
  deal.record_round(none, List.filled_by(5, topic => asks(topic, 1)))
  deal.record_round(:to_all(:rejected), [])

  // Topic 3 waits. It fits, but no trade has tried it and no topic is left to trade it for.
  expect deal.shows([trade(0, 1, 1, 0), trade(2, 1, 4, 0)], 3)
}

test "a markup that's accepted is signed, and one that's rejected leaves only its counteroffers" {
  var accepted = after_markups(2), rejected = after_markups(2)
  accepted.record_round(:to_all(:accepted), [])
  expect accepted.next() is :sign and accepted.risk() == 8
  rejected.record_round(:to_all(:rejected), [])
  expect rejected.next() == :review(renewal) and rejected.risk() == 2
}

test "markups go on until no permitted move remains" {
  expect after_markups(1, allowance: 1).shows([trade(payment, 1, liability, 0)], 1)
  expect after_markups(2, allowance: 1).shows([trade(renewal, 1, liability, 0)], 1)
  expect after_markups(3, allowance: 1).shows([counter(payment, 1)], 1)
  stuck = after_markups(4, allowance: 1)
  expect stuck.next() is :ask_counsel and stuck.risk() == 1
}

test "a lower allowance keeps each offer that fits with those kept before it" {
  var deal = after_markups(2)
  for allowance in [1, 8] {
    _ = deal.set_allowance(allowance)
    expect deal.shows([counter(renewal, 1)], 1)
    expect deal.withdrawn == [trade(audit, 1, liability, 0), counter(payment, 1)]
  }
}

test "a markup that was all withdrawn comes back with its allowance" {
  was = after_markups(2)
  var deal = copy was
  _ = deal.set_allowance(0)
  expect deal.next() is :ask_counsel and deal.withdrawn == was.offers
  _ = deal.set_allowance(8)
  expect deal == was
}

test "further trades of marked rungs go out together, once the usual steps give nothing" {
  playbook = playbook_of([[0, 2], [0, 1], [0, 8], [0, 9]])
  var deal = Negotiation(with_marks(playbook, [term(0, 1), term(1, 1)]), 3, :markup)
  deal.record_round(none, List.filled_by(4, topic => asks(topic, 1)))
  markups: List<(List<Offer>, Int)> = [
    ([trade(1, 1, 3, 0), trade(0, 1, 2, 0)], 3),
    ([trade(1, 1, 2, 0), trade(0, 1, 3, 0)], 3),
    ([trade(1, 1, 0, 0)], 1),
    ([trade(0, 1, 1, 0)], 2),
  ]
  for (offers, package_risk) in markups {
    deal.record_round(:to_all(:rejected), [])
    expect deal.shows(offers, package_risk)
  }

  deal.record_round(:to_all(:rejected), [])
  expect deal.next() is :ask_counsel and deal.risk() == 0
}

fn answers(accepted: [Size] = [], rejected: [Size] = []) -> Reply {
  var by_topic = Map<Size, Answer>()
  for topic in accepted { by_topic[topic] = :accepted }
  for topic in rejected { by_topic[topic] = :rejected }
  :by_topic(by_topic)
}

test "a trade lapses if either half is refused" {
  (taken, refused) = each((payment, liability), (liability, payment))
  var deal = after_markups(1)
  deal.record_round(answers(accepted: [taken], rejected: [refused, renewal, audit]), [])
  expect deal == after_markups(2) and deal.risk() == 0 and not deal.stances.has(:agreed)
}

test "asking for the concession of a trade that lapsed doesn't get it" {
  var deal = after_markups(1)
  reply = answers(accepted: [payment, renewal, audit], rejected: [liability])
  deal.record_round(reply, [asks(payment, 1)])
  expect deal.standing == [0, 0, 0, 1] and deal.stances[payment] == :asks(1)
}

test "the offers that aren't answered stay out, and the next markup waits for them" {
  var deal = after_markups(1)
  deal.record_round(answers(accepted: [payment, liability]), [])
  expect deal.stances == [:agreed, :asks(1), :agreed, :asks(1)] and deal.risk() == 1
  expect deal.shows([trade(renewal, 1, audit, 0)], 2)
  deal.record_round(answers(rejected: [renewal, audit]), [])
  expect deal.shows([trade(audit, 1, renewal, 0)], 7)
}

test "a topic is reviewed again only once the rest of the markup is answered" {
  var deal = after_markups(2)
  deal.record_round(answers(rejected: [renewal]), [])
  expect deal.shows([trade(audit, 1, liability, 0), counter(payment, 1)], 8)
  deal.record_round(answers(accepted: [audit, liability, payment]), [])
  expect deal.next() == :review(renewal)
}

test "a round may give only a position, on a topic that's waiting" {
  var deal = after_markups(2)
  _ = deal.set_allowance(3)
  deal.record_round(each(none, some(answers())), [asks(payment, 0)])
  expect deal.stances[payment] is :agreed and deal.withdrawn == [counter(payment, 1)]
  expect deal.shows([trade(audit, 1, liability, 0), counter(renewal, 1)], 3)
}

test "a round can't answer half a trade, or give a position on an offer that stays out" {
  var deal = after_markups(1)
  expect deal.record_round(answers(accepted: [each(0..4)]), []) fails :answer_needed(some(_))
  expect deal.record_round(answers(rejected: [payment]), []) fails :answer_needed(some(liability))
  expect deal.record_round(none, [asks(liability, 0)]) fails :answer_needed(some(liability))
  first_trade = answers(accepted: [payment, liability])
  expect deal.record_round(first_trade, [asks(each(audit, renewal), 1)]) fails :answer_needed(
    some(_)
  )
}

test "an offer that's withdrawn or already answered takes no answer" {
  var deal = after_markups(2)
  _ = deal.set_allowance(3)
  expect deal.record_round(answers(accepted: [payment]), []) fails :no_offer(some(payment))
  expect deal.record_round(answers(rejected: [audit, payment]), []) fails :no_offer(some(payment))
  deal.record_round(answers(rejected: [renewal]), [])
  expect deal.record_round(answers(accepted: [renewal]), []) fails :no_offer(some(renewal))
}
