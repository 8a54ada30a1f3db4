// Chooses the next offers: concede as little, and as late, as the supplier allows.
part further_trades

import ./negotiation { Negotiation }
import ./offers { Offer, are_apart, is_free }
import ./packages { all_fit, with_offers, with_term }
import ./playbook { Term }
import ./verbatim { is_verbatim_copy }

// What may be offered, before any of it is priced. Each list is in the playbook's order.
data Moves { positions: List<Term>, for_trades: List<Term>, for_counters: List<Term> }

// Returns a markup, or at the clause pace just its first offer. There's none until every topic has
// been heard, so that no allowance is spent on one clause before the rest are known, or when no
// permitted move remains.
pub fn choose_offers(deal: Negotiation) -> List<Offer> {
  claim every offer in result { is_small_move(deal, offer) or is_further_trade(deal, offer) }
  claim are_apart(result) and (deal.pace is :markup or result.size <= 1)
  claim all_fit(deal.playbook, deal.standing, result, deal.allowance)
  claim if result.is_empty() and not deal.stances.has(:unheard) { deal.has_no_move() }

  if deal.stances.has(:unheard) { return [] }
  moves = moves_in(deal)
  var chosen = List<Offer>()
  while next_offer(deal, moves, chosen) is some(offer) {
    // The markup so far fits as a whole, since each offer was priced with those before it.
    invariant all_fit(deal.playbook, deal.standing, chosen, deal.allowance)

    spec before = chosen
    chosen.push(offer)
    proof one_more_fits(deal, before, offer, chosen)
    if deal.pace is :clause { break }
  }

  if chosen.is_empty() { further_trades(deal) } else { chosen }
}

// Each fallback is tried in one trade, so that a supplier who won't trade isn't sent every pair.
// It's offered outright only after that, or if there's nothing left to trade it for, and never if
// it's held back.
fn moves_in(deal: Negotiation) -> Moves {
  claim result.are_sound(deal) and result.cover(deal, deal.stances.size)

  var moves = Moves { positions: [], for_trades: [], for_counters: [] }
  for topic, stance in deal.stances {
    // No permitted move has been missed on the topics so far.
    invariant moves.are_sound(deal) and moves.cover(deal, topic)

    if stance is :agreed { continue }
    if untried_position(deal, topic) is some(term) { moves.positions.push(term) }
    term = next_fallback(deal, topic) else continue
    prove every later: Term {
      if later.topic == topic and later.rung >= term.rung and deal.can_afford(later) {
        deal.can_afford(term)
      }
    } by {
      earlier_rung_is_cheaper(deal, term, later)
    }

    prove deal.playbook.holds_back(term) == deal.is_held_back(term)
    if not was_traded(deal, term) and not are_only_open(deal, [topic]) {
      moves.for_trades.push(term)
    } else if not deal.playbook.holds_back(term) {
      moves.for_counters.push(term)
    }
  }

  moves
}

// The next offer on the topics that `chosen` leaves free, priced as if those were all accepted.
fn next_offer(deal: Negotiation, moves: Moves, chosen: [Offer]) -> Offer? {
  proved require moves.are_sound(deal) and moves.cover(deal, deal.stances.size)
  proved require not deal.stances.has(:unheard)
  proved require all_fit(deal.playbook, deal.standing, chosen, deal.allowance)
  claim if result is some(offer) { is_small_move(deal, offer) }
  claim if result is some(offer) {
    every earlier in chosen { not earlier.overlaps(offer) }
  }

  claim if result is some(offer) { fits_after(deal, chosen, offer.concession()) }
  claim if result is none and chosen.is_empty() { has_only_further_trades(deal) }

  if moves.positions.first_where(term => is_free(chosen, term.topic)) is some(term) {
    return :counter(term)
  }

  // A rejected trade costs nothing and a rejected counteroffer does, so every trade goes first.
  if cheapest(deal, chosen, moves.for_trades) is some(give)
      and worst_demand(deal, chosen, [give.topic]) is some(topic) {
    proof new_trade_is_small(deal, give, Term { topic, rung: deal.standing[topic] })
    return :trade(give, Term { topic, rung: deal.standing[topic] })
  }

  :counter(try cheapest(deal, chosen, moves.for_counters))
}

fn are_only_open(deal: Negotiation, topics: [Size]) -> Bool {
  every other, stance in deal.stances { topics.has(other) or stance is :agreed }
}

// Our standing position on the topic, unless the supplier has rejected it.
fn untried_position(deal: Negotiation, topic: Size) -> Term? {
  proved require topic < deal.stances.size and deal.stances[topic] is not :agreed
  claim if result is some(term) {
    is_position(deal, term)
  } else {
    standing = Term { topic, rung: deal.standing[topic] }
    deal.rejected.has(:counter(standing)) or deal.is_barred_by_verbatim_copy(standing)
  }

  term = Term { topic, rung: deal.standing[topic] }
  if is_verbatim_copy(deal.playbook.topics[topic].ladder, term.rung) { return none }
  if deal.rejected.has(:counter(term)) { none } else { term }
}

// The cheapest of these fallbacks whose topic is free, if it fits the allowance.
fn cheapest(deal: Negotiation, chosen: [Offer], fallbacks: [Term]) -> Term? {
  proved require all_fit(deal.playbook, deal.standing, chosen, deal.allowance)
  proved require every term in fallbacks { deal.can_offer(term) }
  claim if result is some(term) {
    fallbacks.has(term) and is_free(chosen, term.topic) and fits_after(deal, chosen, term)
  }

  claim if result is none and chosen.is_empty() {
    every term in fallbacks { not deal.can_afford(term) }
  }

  package = with_offers(deal.standing, chosen)
  free = fallbacks.filter(term => is_free(chosen, term.topic))
  term = try free.min_by(one => deal.playbook.risk(with_term(package, one)))
  if deal.playbook.fits(with_term(package, term), deal.allowance) { term } else { none }
}

// Whether this much, or more, has been offered in a trade.
fn was_traded(deal: Negotiation, term: Term) -> Bool {
  deal.rejected.any(offer => {
    offer is :trade(give, _) and give.topic == term.topic and give.rung >= term.rung
  })
}

// The free open topic, other than those in `except`, where giving in to the supplier would add the
// most risk. Wording that counsel hasn't scored counts as the worst.
fn worst_demand(deal: Negotiation, chosen: [Offer], except: [Size]) -> Size? {
  claim if result is some(topic) {
    not except.has(topic) and topic < deal.stances.size and deal.stances[topic] is not :agreed
  }

  claim if result is some(topic) { is_free(chosen, topic) }
  claim if result is none and chosen.is_empty() and not deal.stances.has(:unheard) {
    are_only_open(deal, except)
  }

  package = with_offers(deal.standing, chosen)
  var worst: Size? = none, worst_risk = -1
  for topic, stance in deal.stances {
    invariant if worst is none { worst_risk == -1 }
    invariant if worst is none and chosen.is_empty() {
      every done in 0..topic { except.has(done) or deal.stances[done] is :agreed | :unheard }
    }

    if except.has(topic) or not is_free(chosen, topic) { continue }
    match stance {
      :off_ladder(_) => return topic
      :asks(rung) => {
        risk = deal.playbook.risk(with_term(package, Term { topic, rung }))
        if risk > worst_risk {
          worst = topic
          worst_risk = risk
        }
      }
      :unheard | :agreed => {}
    }
  }

  worst
}

// A move that goes down by at most one wording, whose words haven't been rejected, and that gives
// nothing outright that's held back.
pub spec fn is_small_move(deal: Negotiation, offer: Offer) -> Bool {
  deal.is_well_formed(offer)
    and (if offer is :counter(term) { not deal.is_held_back(term) })
    and not deal.rejected.has(offer)
    and deal.is_small_step(offer.concession())
    and every earlier in deal.rejected { not deal.offers_match_verbatim(offer, earlier) }
}

spec fn fits_after(deal: Negotiation, chosen: [Offer], term: Term) -> Bool {
  all_fit(deal.playbook, deal.standing, chosen, deal.allowance)
    and term.topic < deal.standing.size
    and deal.playbook.exact_risk(
      with_offers(deal.standing, chosen).with_item_at(term.topic, term.rung)
    ) <= deal.allowance
}

spec fn is_position(deal: Negotiation, term: Term) -> Bool {
  is_small_move(deal, :counter(term)) and term.rung == deal.standing[term.topic]
}

spec fn is_next_fallback(deal: Negotiation, term: Term) -> Bool {
  deal.can_offer(term) and is_fallback(deal, term) and deal.is_small_step(term)
}

spec fn Moves.are_sound(self, deal: Negotiation) -> Bool {
  (every term in @positions { is_position(deal, term) })
    and (every term in @for_counters {
      is_next_fallback(deal, term) and not deal.is_held_back(term)
    })
    and every term in @for_trades {
      is_next_fallback(deal, term)
        and not was_traded(deal, term)
        and not are_only_open(deal, [term.topic])
    }
}

// Whether the lists have a move for each permitted one on the topics before `end`, apart from those
// that are left to `further_trades`.
spec fn Moves.cover(self, deal: Negotiation, end: Int) -> Bool {
  every term: Term {
    if term.topic < end and deal.can_afford(term) and not deal.is_barred_by_verbatim_copy(term) {
      if term.rung == deal.standing[term.topic] {
        deal.rejected.has(:counter(term)) or not @positions.is_empty()
      } else {
        @for_trades.any(one => deal.can_afford(one))
          or @for_counters.any(one => deal.can_afford(one))
          or is_held_from_next(deal, term)
      }
    }
  }
}

proof fn new_trade_is_small(deal: Negotiation, give: Term, get: Term) {
  require is_next_fallback(deal, give),
    not was_traded(deal, give),
    deal.is_well_formed(:trade(give, get))
  claim is_small_move(deal, :trade(give, get))
}

proof fn one_more_fits(deal: Negotiation, chosen: [Offer], offer: Offer, longer: [Offer]) {
  require fits_after(deal, chosen, offer.concession()), deal.is_well_formed(offer)
  require every earlier in chosen { not earlier.overlaps(offer) }
  require longer == chosen + [offer], longer.size <= 1 << 48
  claim all_fit(deal.playbook, deal.standing, longer, deal.allowance)

  term = offer.concession()
  prove with_offers(deal.standing, longer)
    == with_offers(deal.standing, chosen).with_item_at(term.topic, term.rung)
}

// If the next fallback doesn't fit the allowance, no later one does, since conceding never lowers
// risk.
proof fn earlier_rung_is_cheaper(deal: Negotiation, term: Term, later: Term) {
  claim if deal.can_offer(term) and later.topic == term.topic and later.rung >= term.rung {
    if deal.can_afford(later) { deal.can_afford(term) }
  }
}

// Any rung below ours that a verbatim copy doesn't bar.
pub spec fn is_fallback(deal: Negotiation, term: Term) -> Bool {
  term.topic < deal.standing.size
    and deal.standing[term.topic] < term.rung < deal.playbook.topics[term.topic].ladder.size
    and not deal.is_barred_by_verbatim_copy(term)
}

// The next rung down that has new wording. Returns none at the bottom of the topic's ladder, and
// rather than go beyond what the supplier asks for.
pub fn next_fallback(deal: Negotiation, topic: Size) -> Term? {
  claim if result is some(term) {
    term.topic == topic and is_fallback(deal, term) and deal.is_small_step(term)
  }

  claim every other: Term {
    if other.topic == topic and is_fallback(deal, other) {
      result is some(term) and term.rung <= other.rung
    }
  }

  ladder = deal.playbook.topics[topic].ladder
  for rung in deal.standing[topic] + 1..ladder.size {
    if not is_verbatim_copy(ladder, rung) { return Term { topic, rung } }
    if deal.stances[topic] == :asks(rung) { break }
  }

  none
}
