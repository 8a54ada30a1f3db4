// Chooses the next offer: concede as little, and as late, as the supplier allows.
import ./negotiation { Negotiation, Offer }
import ./playbook { Term }

// Returns none until every topic has been heard, so that no allowance is spent on one clause before
// the rest are known, and when no permitted move remains.
pub fn choose_offer(deal: Negotiation) -> Offer? {
  if deal.stances.has(:unheard) { return none }
  if untried_position(deal) is some(offer) { return offer }

  // A rejected trade costs nothing and a rejected counteroffer does, so every trade goes first.
  fallbacks = affordable_fallbacks(deal)
  cheapest_trade(deal, fallbacks) else cheapest_counter(deal, fallbacks)
}

// Our standing position on the first open topic where the supplier hasn't rejected it yet.
fn untried_position(deal: Negotiation) -> Offer? {
  for topic, stance in deal.stances {
    offer = Offer.counter(Term { topic, rung: deal.standing[topic] })
    if stance is not :agreed and not deal.rejected.has(offer) { return offer }
  }

  none
}

// Each fallback is tried in one trade, so that a supplier who won't trade isn't sent every pair.
fn cheapest_trade(deal: Negotiation, fallbacks: [Term]) -> Offer? {
  untraded = fallbacks.filter(term => not was_traded(deal, term))
  give = try untraded.min_by(term => deal.risk_with(term))
  topic = try worst_demand(deal, give.topic)
  :trade(give, Term { topic, rung: deal.standing[topic] })
}

fn was_traded(deal: Negotiation, term: Term) -> Bool {
  deal.rejected.any(offer => offer is :trade(give, _) and give == term)
}

// The open topic, other than `except`, where giving in to the supplier would add the most risk.
// Wording that counsel hasn't scored counts as the worst.
fn worst_demand(deal: Negotiation, except: Size) -> Size? {
  var worst: Size? = none, worst_risk = -1
  for topic, stance in deal.stances {
    if topic == except { continue }
    match stance {
      :off_ladder(_) => return topic
      :asks(rung) => {
        risk = deal.risk_with(Term { topic, rung })
        if risk > worst_risk {
          worst = topic
          worst_risk = risk
        }
      }
      :unheard | :agreed => {}
    }
  }

  worst
}

fn cheapest_counter(deal: Negotiation, fallbacks: [Term]) -> Offer? {
  :counter(try fallbacks.min_by(term => deal.risk_with(term)))
}

// The next rung down on each open topic, where that fits the allowance.
fn affordable_fallbacks(deal: Negotiation) -> List<Term> {
  var fallbacks = List<Term>()
  for topic, stance in deal.stances {
    if stance is :agreed { continue }
    term = next_fallback(deal, topic) else continue
    if deal.risk_with(term) <= deal.allowance { fallbacks.push(term) }
  }

  fallbacks
}

// Returns none at the bottom of the topic's ladder.
pub fn next_fallback(deal: Negotiation, topic: Size) -> Term? {
  rung = deal.standing[topic] + 1
  if rung < deal.playbook.topics[topic].ladder.size { Term { topic, rung } } else { none }
}
