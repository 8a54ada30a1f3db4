import ./samples { asks, counter, playbook_of, term, together, topic_of, with_marks }

test "a larger allowance lets a stuck negotiation go on" {
  var deal = heard_all(playbook_of([[0, 2, 5]]), 2, [2])
  _ = stonewall(edit deal)
  _ = deal.set_allowance(4)
  expect deal.next() is :ask_counsel
  _ = deal.set_allowance(5)
  expect deal.offers == [counter(0, 2)]
}

test "a smaller allowance withdraws an offer that no longer fits, but not a concession" {
  var deal = heard_all(playbook_of([[0, 2, 5]]), 9, [2])
  for _ in 0..2 { deal.record_round(:to_all(:rejected), []) }
  _ = deal.set_allowance(5)
  expect deal.offers == [counter(0, 2)]
  _ = deal.set_allowance(4)
  expect deal.next() is :ask_counsel
  expect deal.set_allowance(1) fails :allowance_too_low(2)
}

test "a withdrawn offer is listed until it's cleared, or until it's out again" {
  var deal = heard_all(playbook_of([[0, 4], [0, 1]]), 4, [1, 1])
  for _ in 0..3 { deal.record_round(:to_all(:rejected), []) }
  trade = Offer.trade(term(0, 1), term(1, 0))
  expect deal.offers == [trade] and deal.withdrawn.is_empty()

  _ = deal.set_allowance(1)
  expect deal.offers == [counter(1, 1)] and deal.withdrawn == [trade]
  _ = deal.set_allowance(0)
  deal.add_fallback(1, Position { wording: "More", risk: 5 })
  expect deal.offers.is_empty() and deal.withdrawn == [trade, counter(1, 1)]
  _ = deal.set_allowance(4)
  expect deal.offers == [trade] and deal.withdrawn == [counter(1, 1)]
  deal.record_round(:to_all(:accepted), [])
  expect deal.withdrawn == [counter(1, 1)]
  deal.clear_withdrawn()
  expect deal.withdrawn.is_empty()
}

test "a ruling doesn't replace an offer that's out" {
  var deal = heard_all(playbook_of([[0, 1], [0, 4]]), 1, [1, 1])
  for _ in 0..3 { deal.record_round(:to_all(:rejected), []) }
  expect deal.offers == [counter(0, 1)]
  _ = deal.set_allowance(9)  // This makes room for a trade, which would otherwise go first.
  expect deal.offers == [counter(0, 1)] and deal.next() == :propose([counter(0, 1)])
  deal.add_fallback(1, Position { wording: "More", risk: 5 })
  expect deal.offers == [counter(0, 1)]
}

test "counsel's new fallback is offered if it fits, and carries the ladder's penalties" {
  playbook = playbook_of([[0], [0]], [together([term(0, 0), term(1, 0)], 3)])
  var deal = heard_all(playbook, 4, [0])
  deal.record_round(none, [Heard { topic: 1, ask: :wording("Theirs") }])
  _ = stonewall(edit deal)
  deal.add_fallback(1, Position { wording: "Theirs", risk: 2 })
  expect deal.next() is :ask_counsel
  _ = deal.set_allowance(5)
  expect deal.offers == [counter(1, 1)]

  less_risky = Position { wording: "Ours", risk: 1 }
  expect deal.add_fallback(1, less_risky) fails :fallback_does_not_fit
  expect deal.add_fallback(0, less_risky) fails :already_agreed
}

test "a fallback can't bring back wording that was rejected" {
  payment = topic_of("payment", [("Net 60", 0), ("Net 30", 1)])
  var deal = Negotiation(Playbook { name: "Terms", topics: [payment] }, 5)
  deal.record_round(none, [Heard { topic: 0, ask: :wording("Net 10") }])
  _ = stonewall(edit deal)

  again = Position { wording: each("Net 60", "Net 30", "Net  30 "), risk: 2 }
  expect deal.add_fallback(0, again) fails :repeated_wording
  expect deal.next() is :ask_counsel
}

test "a full ladder takes no more fallbacks" {
  var deal = Negotiation(playbook_of([List.filled(20, 0)]), 0)
  expect deal.add_fallback(0, Position { wording: "More", risk: 1 }) fails :fallback_does_not_fit
}

test "a release removes every mark of one ladder, and leaves the offer that's out" {
  playbook = playbook_of([[0, 1, 2], [0, 4]])
  var deal = heard_all(with_marks(playbook, [term(0, 1), term(0, 2), term(1, 1)]), 9, [2, 1])
  for _ in 0..3 { deal.record_round(:to_all(:rejected), []) }
  deal.release(0)
  expect deal.playbook == with_marks(playbook, [term(1, 1)])
  expect deal.offers == [:trade(term(1, 1), term(0, 0))]
  expect deal.release(0) fails :not_marked
}

test "a trade that has passed a marked rung stays out through its release" {
  var deal = heard_all(with_marks(playbook_of([[0, 1, 2], [0, 9]]), [term(0, 1)]), 5, [2, 1])
  for _ in 0..3 { deal.record_round(:to_all(:rejected), []) }
  deal.release(0)
  expect stonewall(edit deal) == [:trade(term(0, 2), term(1, 0)), counter(0, 1), counter(0, 2)]
}

test "walking away leaves the list of withdrawn offers as it was" {
  var deal = heard_all(playbook_of([[0, 4], [0, 1]]), 4, [1, 1])
  for _ in 0..3 { deal.record_round(:to_all(:rejected), []) }
  _ = deal.set_allowance(1)
  deal.abandon()
  expect deal.withdrawn == [:trade(term(0, 1), term(1, 0))]
}

test "nothing follows walking away" {
  var deal = at_a_trade()
  deal.abandon()
  expect deal.next() is :walk_away and deal.offers.is_empty()
  expect deal.record_round(none, [asks(0, 0)]) fails :closed
  expect deal.set_allowance(9) fails :closed
}
