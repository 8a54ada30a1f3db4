// Chooses the next offer: concede as little, and as late, as the supplier allows.
import ./negotiation { Negotiation, Offer }
import ./playbook { Term }

// Returns none until every topic has been heard, so that no allowance is spent on one clause before
// the rest are known, and when no permitted move remains.
pub fn choose_offer(deal: Negotiation) -> Offer? {
  claim if result is some(offer) { is_small_move(deal, offer) }
  claim if result is none and not deal.stances.has(:unheard) {
    every offer: Offer { not deal.is_permitted(offer) }
  }

  if deal.stances.has(:unheard) { return none }
  if untried_position(deal) is some(offer) { return offer }

  // A rejected trade costs nothing and a rejected counteroffer does, so every trade goes first.
  fallbacks = affordable_fallbacks(deal)
  prove every term: Term {
    if fallbacks.is_empty() and deal.can_afford(term) { term.rung == deal.standing[term.topic] }
  } by {
    next_rung_is_cheapest(deal, term)
  }

  cheapest_trade(deal, fallbacks) else cheapest_counter(deal, fallbacks)
}

// Our standing position on the first open topic where the supplier hasn't rejected it yet.
fn untried_position(deal: Negotiation) -> Offer? {
  claim if result is some(offer) { is_small_move(deal, offer) }
  claim if result is none {
    every term: Term {
      if deal.is_permitted(:counter(term)) { term.rung > deal.standing[term.topic] }
    }
  }

  for topic, stance in deal.stances {
    offer = Offer.counter(Term { topic, rung: deal.standing[topic] })
    if stance is not :agreed and not deal.rejected.has(offer) { return offer }
  }

  none
}

// Each fallback is tried in one trade, so that a supplier who won't trade isn't sent every pair.
fn cheapest_trade(deal: Negotiation, fallbacks: [Term]) -> Offer? {
  proved require every term in fallbacks { is_affordable_fallback(deal, term) }
  claim if result is some(offer) { is_small_move(deal, offer) }

  untraded = fallbacks.filter(term => not was_traded(deal, term))
  give = try untraded.min_by(term => deal.risk_with(term))
  topic = try worst_demand(deal, give.topic)
  :trade(give, Term { topic, rung: deal.standing[topic] })
}

fn was_traded(deal: Negotiation, term: Term) -> Bool {
  deal.rejected.any(offer => offer is :trade(give, _) and give == term)
}

// The open topic, other than `except`, where giving in to the supplier would add the most risk.
// Wording that counsel hasn't scored counts as the worst.
fn worst_demand(deal: Negotiation, except: Size) -> Size? {
  claim if result is some(topic) {
    topic != except and topic < deal.stances.size and deal.stances[topic] is not :agreed
  }

  var worst: Size? = none, worst_risk = -1
  for topic, stance in deal.stances {
    if topic == except { continue }
    match stance {
      :off_ladder(_) => return topic
      :asks(rung) => {
        risk = deal.risk_with(Term { topic, rung })
        if risk > worst_risk {
          worst = topic
          worst_risk = risk
        }
      }
      :unheard | :agreed => {}
    }
  }

  worst
}

fn cheapest_counter(deal: Negotiation, fallbacks: [Term]) -> Offer? {
  proved require every term in fallbacks { is_affordable_fallback(deal, term) }
  claim if result is some(offer) { is_small_move(deal, offer) } else { fallbacks.is_empty() }

  :counter(try fallbacks.min_by(term => deal.risk_with(term)))
}

// The next rung down on each open topic, where that fits the allowance.
fn affordable_fallbacks(deal: Negotiation) -> List<Term> {
  claim every term in result { is_affordable_fallback(deal, term) }
  claim if result.is_empty() {
    every term: Term { not is_affordable_fallback(deal, term) }
  }

  var fallbacks = List<Term>()
  for topic, stance in deal.stances {
    if stance is :agreed { continue }
    term = next_fallback(deal, topic) else continue
    if deal.risk_with(term) <= deal.allowance { fallbacks.push(term) }
  }

  fallbacks
}

// A permitted move that goes down by at most one rung.
pub spec fn is_small_move(deal: Negotiation, offer: Offer) -> Bool {
  term = offer.concession()
  deal.is_permitted(offer) and term.rung <= deal.standing[term.topic] + 1
}

spec fn is_affordable_fallback(deal: Negotiation, term: Term) -> Bool {
  deal.can_afford(term) and term.rung == deal.standing[term.topic] + 1
}

// If the next rung down doesn't fit the allowance, no later one does, since conceding never
// lowers risk.
proof fn next_rung_is_cheapest(deal: Negotiation, term: Term) {
  claim if deal.can_afford(term) and term.rung > deal.standing[term.topic] {
    is_affordable_fallback(deal, Term { topic: term.topic, rung: deal.standing[term.topic] + 1 })
  }
}

// Returns none at the bottom of the topic's ladder.
pub fn next_fallback(deal: Negotiation, topic: Size) -> Term? {
  rung = deal.standing[topic] + 1
  if rung < deal.playbook.topics[topic].ladder.size { Term { topic, rung } } else { none }
}
