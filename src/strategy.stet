// Chooses the next offer: concede as little, and as late, as the supplier allows.
import ./negotiation { Negotiation, Offer }
import ./playbook { Term }

// Returns none until every topic has been heard, so that no allowance is spent on one clause before
// the rest are known, and when no permitted move remains.
pub fn choose_offer(deal: Negotiation) -> Offer? {
  if deal.stances.has(:unheard) { return none }
  untried_position(deal) else cheapest_fallback(deal)
}

// Our standing position on the first open topic where the supplier hasn't rejected it yet.
fn untried_position(deal: Negotiation) -> Offer? {
  for topic, stance in deal.stances {
    offer = Offer.counter(Term { topic, rung: deal.standing[topic] })
    if stance is not :agreed and not deal.rejected.has(offer) { return offer }
  }

  none
}

fn cheapest_fallback(deal: Negotiation) -> Offer? {
  :counter(try affordable_fallbacks(deal).min_by(term => deal.risk_with(term)))
}

// The next rung down on each open topic, where that fits the allowance.
fn affordable_fallbacks(deal: Negotiation) -> List<Term> {
  var fallbacks = List<Term>()
  for topic, stance in deal.stances {
    if stance is :agreed { continue }
    term = next_fallback(deal, topic) else continue
    if deal.risk_with(term) <= deal.allowance { fallbacks.push(term) }
  }

  fallbacks
}

// Returns none at the bottom of the topic's ladder.
pub fn next_fallback(deal: Negotiation, topic: Size) -> Term? {
  rung = deal.standing[topic] + 1
  if rung < deal.playbook.topics[topic].ladder.size { Term { topic, rung } } else { none }
}
