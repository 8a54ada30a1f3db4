// Chooses the next offer: concede as little, and as late, as the supplier allows.
import ./negotiation { Negotiation, Offer }
import ./playbook { Term }
import ./repeats

// Returns none until every topic has been heard, so that no allowance is spent on one clause before
// the rest are known, and when no permitted move remains.
pub fn choose_offers(deal: Negotiation) -> List<Offer> {
  if choose_offer(deal) is some(offer) { [offer] } else { [] }
}

fn choose_offer(deal: Negotiation) -> Offer? {
  claim if result is some(offer) { is_small_move(deal, offer) }
  claim if result is none and not deal.stances.has(:unheard) { deal.has_no_move() }

  if deal.stances.has(:unheard) { return none }
  if untried_position(deal) is some(offer) { return offer }

  // A rejected trade costs nothing and a rejected counteroffer does, so every trade goes first.
  fallbacks = affordable_fallbacks(deal)
  cheapest_trade(deal, fallbacks) else cheapest_counter(deal, fallbacks)
}

// Our standing position on the first open topic where the supplier hasn't rejected it yet.
fn untried_position(deal: Negotiation) -> Offer? {
  claim if result is some(offer) { is_small_move(deal, offer) }
  claim if result is none {
    every term: Term {
      if deal.is_permitted(:counter(term)) and not deal.is_barred_by_repeat(term) {
        term.rung > deal.standing[term.topic]
      }
    }
  }

  for topic, stance in deal.stances {
    rung = deal.standing[topic]
    if repeats.is_repeat(deal.playbook.topics[topic].ladder, rung) { continue }
    offer = Offer.counter(Term { topic, rung })
    if stance is not :agreed and not deal.rejected.has(offer) { return offer }
  }

  none
}

// Each fallback is tried in one trade, so that a supplier who won't trade isn't sent every pair.
fn cheapest_trade(deal: Negotiation, fallbacks: [Term]) -> Offer? {
  proved require every term in fallbacks { is_affordable_fallback(deal, term) }
  claim if result is some(offer) { is_small_move(deal, offer) }

  untraded = fallbacks.filter(term => not was_traded(deal, term))
  give = try untraded.min_by(term => deal.risk_with(term))
  topic = try worst_demand(deal, give.topic)
  :trade(give, Term { topic, rung: deal.standing[topic] })
}

// Whether this much, or more, has been offered in a trade.
fn was_traded(deal: Negotiation, term: Term) -> Bool {
  deal.rejected.any(offer => {
    offer is :trade(give, _) and give.topic == term.topic and give.rung >= term.rung
  })
}

// The open topic, other than `except`, where giving in to the supplier would add the most risk.
// Wording that counsel hasn't scored counts as the worst.
fn worst_demand(deal: Negotiation, except: Size) -> Size? {
  claim if result is some(topic) {
    topic != except and topic < deal.stances.size and deal.stances[topic] is not :agreed
  }

  var worst: Size? = none, worst_risk = -1
  for topic, stance in deal.stances {
    if topic == except { continue }
    match stance {
      :off_ladder(_) => return topic
      :asks(rung) => {
        risk = deal.risk_with(Term { topic, rung })
        if risk > worst_risk {
          worst = topic
          worst_risk = risk
        }
      }
      :unheard | :agreed => {}
    }
  }

  worst
}

fn cheapest_counter(deal: Negotiation, fallbacks: [Term]) -> Offer? {
  proved require every term in fallbacks { is_affordable_fallback(deal, term) }
  claim if result is some(offer) { is_small_move(deal, offer) } else { fallbacks.is_empty() }

  :counter(try fallbacks.min_by(term => deal.risk_with(term)))
}

// The next fallback on each open topic, where that fits the allowance.
fn affordable_fallbacks(deal: Negotiation) -> List<Term> {
  claim every term in result { is_affordable_fallback(deal, term) }
  claim if result.is_empty() {
    every term: Term { not (is_fallback(deal, term) and deal.can_afford(term)) }
  }

  var fallbacks = List<Term>()
  for topic, stance in deal.stances {
    invariant if fallbacks.is_empty() {
      every term: Term {
        not (term.topic < topic and is_fallback(deal, term) and deal.can_afford(term))
      }
    }

    if stance is :agreed { continue }
    term = next_fallback(deal, topic) else continue
    prove every later: Term {
      if later.topic == topic and later.rung >= term.rung and deal.can_afford(later) {
        deal.can_afford(term)
      }
    } by {
      earlier_rung_is_cheaper(deal, term, later)
    }

    if deal.risk_with(term) <= deal.allowance { fallbacks.push(term) }
  }

  fallbacks
}

// A permitted move that goes down by at most one wording, and whose words haven't been rejected.
pub spec fn is_small_move(deal: Negotiation, offer: Offer) -> Bool {
  deal.is_permitted(offer)
    and deal.is_small_step(offer.concession())
    and every earlier in deal.rejected { not deal.reads_alike(offer, earlier) }
}

// Any rung below ours that a repeat doesn't bar.
pub spec fn is_fallback(deal: Negotiation, term: Term) -> Bool {
  term.topic < deal.standing.size
    and deal.standing[term.topic] < term.rung < deal.playbook.topics[term.topic].ladder.size
    and not deal.is_barred_by_repeat(term)
}

spec fn is_affordable_fallback(deal: Negotiation, term: Term) -> Bool {
  is_fallback(deal, term) and deal.is_small_step(term) and deal.can_afford(term)
}

// If the next fallback doesn't fit the allowance, no later one does, since conceding never lowers
// risk.
proof fn earlier_rung_is_cheaper(deal: Negotiation, term: Term, later: Term) {
  claim if deal.can_offer(term) and later.topic == term.topic and later.rung >= term.rung {
    if deal.can_afford(later) { deal.can_afford(term) }
  }
}

// The next rung down that has new wording. Returns none at the bottom of the topic's ladder, and
// rather than go beyond what the supplier asks for.
pub fn next_fallback(deal: Negotiation, topic: Size) -> Term? {
  claim if result is some(term) {
    term.topic == topic and is_fallback(deal, term) and deal.is_small_step(term)
  }

  claim every other: Term {
    if other.topic == topic and is_fallback(deal, other) {
      result is some(term) and term.rung <= other.rung
    }
  }

  ladder = deal.playbook.topics[topic].ladder
  for rung in deal.standing[topic] + 1..ladder.size {
    if not repeats.is_repeat(ladder, rung) { return Term { topic, rung } }
    if deal.stances[topic] == :asks(rung) { break }
  }

  none
}
