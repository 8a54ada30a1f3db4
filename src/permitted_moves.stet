// What a negotiation's claims mean by a permitted move. These are spec functions, which are kept
// apart from the code in strategy.stet that they check.
part of negotiation

// Whether the term is on an open topic's ladder, and takes back nothing that we've offered.
pub spec fn Negotiation.can_offer(self, term: Term) -> Bool {
  term.topic < @playbook.topics.size
    and term.topic < @standing.size
    and term.topic < @stances.size
    and @stances[term.topic] is not :agreed
    and @standing[term.topic] <= term.rung < @playbook.topics[term.topic].ladder.size
}

// A trade has to give a new concession, for our standing position on another topic.
pub spec fn Negotiation.is_well_formed(self, offer: Offer) -> Bool {
  match offer {
    :counter(term) => @can_offer(term)
    :trade(give, get) => @can_offer(give)
      and give.rung > @standing[give.topic]
      and @can_offer(get)
      and get.topic != give.topic
      and get.rung == @standing[get.topic]
  }
}

pub spec fn Negotiation.can_afford(self, term: Term) -> Bool {
  @can_offer(term)
    and @playbook.exact_risk(@standing.with_item_at(term.topic, term.rung)) <= @allowance
}

// A permitted move is an offer that fits the allowance and hasn't been rejected. A rung that's held
// back is permitted only in a trade.
pub spec fn Negotiation.is_permitted(self, offer: Offer) -> Bool {
  @is_well_formed(offer) and not @rejected.has(offer) and match offer {
    :counter(term) => @can_afford(term) and not @is_held_back(term)
    :trade(give, _) => @can_afford(give)
  }
}

// Only a negotiation that was saved before repeats were refused has any.
pub spec fn Negotiation.is_verbatim_copy(self, topic: Int, rung: Int) -> Bool {
  @playbook.topics.get(topic) is some(written)
    and 0 <= rung < written.ladder.size
    and any earlier in 0..rung {
      written.ladder[earlier].wording == written.ladder[rung].wording
    }
}

// Whether the term skips no rung but a verbatim copy, and is no more than the supplier asks for.
pub spec fn Negotiation.is_small_step(self, term: Term) -> Bool {
  term.topic < @standing.size
    and term.topic < @stances.size
    and (if @stances[term.topic] is :asks(asked) { term.rung <= asked })
    and every rung in @standing[term.topic] + 1..term.rung { @is_verbatim_copy(term.topic, rung) }
}

// A trade may also skip rungs that rejected trades have given, since we can't come to stand on one
// that's held back. Such a trade stays out if the topic is released.
pub spec fn Negotiation.is_next_step(self, offer: Offer) -> Bool {
  term = offer.concession()
  @is_small_step(term)
    or (offer is :trade(_, _)
      and term.topic < @standing.size
      and not @is_beyond_ask(term)
      and every rung in @standing[term.topic] + 1..term.rung {
        @is_verbatim_copy(term.topic, rung) or any earlier in @rejected {
          earlier is :trade(gave, _) and gave.topic == term.topic and gave.rung >= rung
        }
      })
}

pub spec fn Negotiation.is_beyond_ask(self, term: Term) -> Bool {
  @stances.get(term.topic) is some(:asks(asked)) and term.rung > asked
}

// Whether the term is a marked rung or further down than one. It shares no code with `holds_back`.
pub spec fn Negotiation.is_held_back(self, term: Term) -> Bool {
  @playbook.topics.get(term.topic) is some(written)
    and any rung, position in written.ladder { rung <= term.rung and position.trade_only }
}

// A verbatim copy isn't offered, and nor is anything beyond one that the supplier asks for.
pub spec fn Negotiation.is_barred_by_verbatim_copy(self, term: Term) -> Bool {
  @is_verbatim_copy(term.topic, term.rung)
    or (@stances.get(term.topic) is some(:asks(asked))
      and asked < term.rung
      and @is_verbatim_copy(term.topic, asked))
}

// Nor is a held-back rung traded beyond what the supplier asks for, or in words they've rejected.
pub spec fn Negotiation.is_barred(self, offer: Offer) -> Bool {
  term = offer.concession()
  @is_barred_by_verbatim_copy(term)
    or (@is_held_back(term) and (@is_beyond_ask(term) or @has_rejected_words(offer)))
}

pub spec fn Negotiation.has_rejected_words(self, offer: Offer) -> Bool {
  any earlier in @rejected { @offers_match_verbatim(offer, earlier) }
}

pub spec fn Negotiation.has_no_move(self) -> Bool {
  every offer: Offer { not @is_permitted(offer) or @is_barred(offer) }
}

// Unless an offer is out or a topic is yet to be heard, there's no move at all.
pub spec fn Negotiation.misses_no_move(self) -> Bool {
  not @offers.is_empty() or @stances.has(:unheard) or @has_no_move()
}

// Whether the supplier would read the very words again, whatever the rungs' numbers, and whichever
// half of a trade comes first.
pub spec fn Negotiation.offers_match_verbatim(self, one: Offer, other: Offer) -> Bool {
  match (one, other) {
    (:counter(a), :counter(b)) => @terms_match_verbatim(a, b)
    (:trade(a, b), :trade(c, d)) => (@terms_match_verbatim(a, c) and @terms_match_verbatim(b, d))
      or (@terms_match_verbatim(a, d) and @terms_match_verbatim(b, c))
    else => false
  }
}

pub spec fn Negotiation.terms_match_verbatim(self, one: Term, other: Term) -> Bool {
  if one.topic != other.topic or one.topic >= @playbook.topics.size { return false }
  ladder = @playbook.topics[one.topic].ladder
  one.rung < ladder.size
    and other.rung < ladder.size
    and ladder[one.rung].wording == ladder[other.rung].wording
}
