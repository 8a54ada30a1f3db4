// A rung that's held back can't follow its first trade with a counteroffer. Other trades of it are
// still permitted moves, so they're tried before counsel is asked.
part of strategy

// A concession that's left to trade. `except` has its own topic, and those it was refused for.
data Retry { give: Term, except: List<Size> }

fn further_trades(deal: Negotiation) -> List<Offer> {
  proved require not deal.stances.has(:unheard) and has_only_further_trades(deal)
  claim every offer in result { is_further_trade(deal, offer) }
  claim are_apart(result) and (deal.pace is :markup or result.size <= 1)
  claim all_fit(deal.playbook, deal.standing, result, deal.allowance)
  claim if result.is_empty() { deal.has_no_move() }

  retries = retries_in(deal).sorted_by(one => deal.risk_with(one.give))
  var chosen = List<Offer>()
  for done, retry in retries {
    invariant if chosen.is_empty() {
      every one in retries[..done] { not deal.can_afford(one.give) }
    }

    offer = trade_of(deal, chosen, retry) else continue
    spec before = chosen
    chosen.push(offer)
    proof one_more_fits(deal, before, offer, chosen)
    if deal.pace is :clause { break }
  }

  prove if chosen.is_empty() {
    every give: Term, get: Term {
      if is_left_to_trade(deal, give, get) { not deal.can_afford(give) }
    }
  } by {
    none_is_affordable(deal, retries)
  }

  chosen
}

// Returns none if the concession has to wait, for a free topic or for room in the allowance.
fn trade_of(deal: Negotiation, chosen: [Offer], retry: Retry) -> Offer? {
  proved require retry.is_sound(deal) and not deal.stances.has(:unheard)
  proved require all_fit(deal.playbook, deal.standing, chosen, deal.allowance)
  claim if result is some(offer) {
    is_further_trade(deal, offer)
      and fits_after(deal, chosen, offer.concession())
      and every earlier in chosen { not earlier.overlaps(offer) }
  }

  claim if result is none and chosen.is_empty() { not deal.can_afford(retry.give) }

  give = try cheapest(deal, chosen, [retry.give])
  topic = try worst_demand(deal, chosen, retry.except)
  :trade(give, Term { topic, rung: deal.standing[topic] })
}

fn retries_in(deal: Negotiation) -> List<Retry> {
  claim every retry in result { retry.is_sound(deal) }
  claim every give: Term, get: Term {
    if is_left_to_trade(deal, give, get) {
      any retry in result {
        retry.give.topic == give.topic and retry.give.rung <= give.rung
      }
    }
  }

  var retries = List<Retry>()
  for topic, stance in deal.stances {
    invariant every give: Term, get: Term {
      if give.topic < topic and is_left_to_trade(deal, give, get) {
        any retry in retries {
          retry.give.topic == give.topic and retry.give.rung <= give.rung
        }
      }
    }

    if stance is not :agreed and retry_on(deal, topic) is some(retry) { retries.push(retry) }
  }

  retries
}

// If the topic's next fallback is held back, the first rung from there that has a trade left. It's
// no further than the supplier asks for.
fn retry_on(deal: Negotiation, topic: Size) -> Retry? {
  proved require topic < deal.stances.size and deal.stances[topic] is not :agreed
  claim if result is some(retry) { retry.give.topic == topic and retry.is_sound(deal) }
  claim every give: Term, get: Term {
    if give.topic == topic and is_left_to_trade(deal, give, get) {
      result is some(retry) and retry.give.rung <= give.rung
    }
  }

  first = try next_fallback(deal, topic)
  if not deal.playbook.holds_back(first) { return none }

  ladder = deal.playbook.topics[topic].ladder
  lapsed = deal.rejected.filter(offer => offer.concession().topic == topic)
  for rung in first.rung..ladder.size {
    // Each rung so far has been refused for every other open topic.
    invariant every earlier in deal.standing[topic] + 1..rung {
      deal.is_verbatim_copy(topic, earlier) or is_spent(deal, Term { topic, rung: earlier })
    }

    if deal.stances[topic] is :asks(asked) and rung > asked { break }
    if is_verbatim_copy(ladder, rung) { continue }
    give = Term { topic, rung }
    except = refused_for(deal, lapsed, give) + [topic]
    prove every other, stance in deal.stances {
      if other != topic and stance is not :agreed {
        except.has(other) == deal.has_rejected_words(trade_for(deal, give, other))
      }
    } by {
      rejected_only_this_way(deal, give, Term { topic: other, rung: deal.standing[other] })
    }

    if not are_only_open(deal, except) {
      prove every earlier in deal.standing[topic] + 1..rung {
        deal.is_verbatim_copy(topic, earlier) or was_traded(deal, Term { topic, rung: earlier })
      } by {
        spent_was_traded(deal, Term { topic, rung: earlier })
      }

      return Retry { give, except }
    }
  }

  none
}

// The topics whose standing position one of these trades asked for, in return for this concession.
// It goes by wording, since an old ladder may have a verbatim copy.
fn refused_for(deal: Negotiation, lapsed: [Offer], give: Term) -> List<Size> {
  claim every topic: Size {
    result.has(topic) == any offer in lapsed {
      offer is :trade(gave, get)
        and get.topic == topic
        and deal.terms_match_verbatim(gave, give)
        and deal.terms_match_verbatim(get, Term { topic, rung: deal.standing[topic] })
    }
  }

  var topics = List<Size>()
  for offer in lapsed {
    :trade(gave, get) = offer else continue
    standing = Term { topic: get.topic, rung: deal.standing[get.topic] }
    if is_verbatim_match(deal, gave, give) and is_verbatim_match(deal, get, standing) {
      topics.push(get.topic)
    }
  }

  topics
}

fn is_verbatim_match(deal: Negotiation, one: Term, other: Term) -> Bool {
  claim result == deal.terms_match_verbatim(one, other)

  ladder = deal.playbook.topics[other.topic].ladder
  one.topic == other.topic and ladder[one.rung].wording == ladder[other.rung].wording
}

// Whether the term is a fallback, on a topic whose next one is held back.
spec fn is_held_from_next(deal: Negotiation, term: Term) -> Bool {
  is_fallback(deal, term) and every rung in deal.standing[term.topic] + 1..term.rung + 1 {
    deal.is_verbatim_copy(term.topic, rung) or deal.is_held_back(Term { topic: term.topic, rung })
  }
}

// The usual steps have no move left.
spec fn has_only_further_trades(deal: Negotiation) -> Bool {
  every offer: Offer {
    term = offer.concession()
    not deal.is_permitted(offer)
      or deal.is_barred_by_verbatim_copy(term)
      or is_held_from_next(deal, term)
  }
}

spec fn is_left_to_trade(deal: Negotiation, give: Term, get: Term) -> Bool {
  deal.is_well_formed(:trade(give, get))
    and is_held_from_next(deal, give)
    and not deal.is_beyond_ask(give)
    and not deal.has_rejected_words(:trade(give, get))
}

pub spec fn is_further_trade(deal: Negotiation, offer: Offer) -> Bool {
  offer is :trade(give, _)
    and deal.is_held_back(give)
    and deal.is_well_formed(offer)
    and deal.is_next_step(offer)
    and not deal.rejected.has(offer)
    and not deal.has_rejected_words(offer)
}

// It has a topic to be traded for, and each of those makes a further trade.
spec fn Retry.is_sound(self, deal: Negotiation) -> Bool {
  deal.can_offer(@give)
    and not are_only_open(deal, @except)
    and every topic, stance in deal.stances {
      stance is :agreed
        or @except.has(topic)
        or is_further_trade(deal, trade_for(deal, @give, topic))
    }
}

spec fn trade_for(deal: Negotiation, give: Term, topic: Size) -> Offer {
  :trade(give, Term { topic, rung: deal.standing.get(topic) else 0 })
}

spec fn is_spent(deal: Negotiation, give: Term) -> Bool {
  every other, stance in deal.stances {
    other == give.topic
      or stance is :agreed
      or deal.has_rejected_words(trade_for(deal, give, other))
  }
}

// No trade has asked for a rung that's below ours, so this one can't be a rejected one reversed.
proof fn rejected_only_this_way(deal: Negotiation, give: Term, get: Term) {
  claim if deal.can_offer(give) and is_fallback(deal, give) {
    deal.has_rejected_words(:trade(give, get)) == any earlier in deal.rejected {
      earlier is :trade(gave, got)
        and deal.terms_match_verbatim(gave, give)
        and deal.terms_match_verbatim(got, get)
    }
  }
}

proof fn spent_was_traded(deal: Negotiation, give: Term) {
  claim if deal.can_offer(give) and is_fallback(deal, give) and is_spent(deal, give) {
    was_traded(deal, give) or are_only_open(deal, [give.topic])
  }
}

proof fn none_is_affordable(deal: Negotiation, retries: [Retry]) {
  require every retry in retries {
    deal.can_offer(retry.give) and not deal.can_afford(retry.give)
  }

  claim every give: Term {
    if any retry in retries {
      retry.give.topic == give.topic and retry.give.rung <= give.rung
    } {
      not deal.can_afford(give)
    }
  }

  prove every retry in retries {
    every give: Term {
      if retry.give.topic == give.topic and retry.give.rung <= give.rung {
        not deal.can_afford(give)
      }
    }
  }
}
