// How a round moves a negotiation on: the supplier's answers first, and then their positions.
part of negotiation

// A position of the supplier's, as the reviewer records it. With `off_ladder`, they say that the
// wording doesn't mean any rung that it's only near.
pub type Ask = rung(Size) | wording(Wording)
pub data Heard { topic: Size, ask: Ask, off_ladder: Bool = false }

// Records the supplier's answers to the offers that are out, and then any positions that they
// stated. A round that's refused may have been partly applied, so the caller discards the
// negotiation.
pub fn Negotiation.record_round(edit self, reply: Reply?, positions: [Heard]) {
  claim if succeeds {
    (old self).is_open() and not @is_abandoned and @misses_no_move()
  }

  // An offer is rejected if any of its topics is, and nothing else is recorded as rejected.
  claim if succeeds {
    every offer in old @offers {
      if offer.is_refused_in(reply) { @rejected.has(offer) }
    }
  }

  claim every offer in @rejected {
    (old @rejected).has(offer) or ((old @offers).has(offer) and offer.is_refused_in(reply))
  }

  // If either half of a trade is refused, we haven't conceded ours, whatever else the round has.
  claim every offer in old @offers {
    if offer is :trade(give, _) and offer.is_refused_in(reply) {
      @standing[give.topic] <= (old @standing)[give.topic] < give.rung
    }
  }

  // Nothing is conceded beyond an offer that was out, and was accepted or else made outright.
  claim every topic in 0..@standing.size {
    @standing[topic] <= (old @standing)[topic] or any offer in old @offers {
      offer.concession().topic == topic
        and @standing[topic] <= offer.concession().rung
        and (offer.is_accepted_in(reply) or (offer is :counter(_) and offer.is_refused_in(reply)))
    }
  }

  // The supplier never gets a rung that's held back for nothing: they've accepted our position on
  // another topic in the same trade.
  claim every topic in 0..@standing.size {
    if @is_held_back(Term { topic, rung: @standing[topic] })
        and (old @stances)[topic] is not :agreed {
      any offer in old @offers {
        offer is :trade(give, _) and give.topic == topic and offer.is_accepted_in(reply)
      }
    }
  }

  // An accepted offer settles each of its topics as it was offered. No other topic is agreed unless
  // the supplier named that very rung.
  claim if succeeds {
    every offer in old @offers {
      if offer.is_accepted_in(reply) {
        every term in offer.terms() { @has_agreed(term) }
      }
    }
  }

  claim every topic in 0..@stances.size {
    if @stances[topic] is :agreed and (old @stances)[topic] is not :agreed {
      agreed = Term { topic, rung: @standing[topic] }
      positions.any(heard => heard.topic == topic and @names(heard.ask, agreed))
        or (old @offers).any(offer => offer.is_about(topic) and offer.is_accepted_in(reply))
    }
  }

  // The supplier's last word on each topic is recorded.
  claim if succeeds {
    every index, heard in positions {
      @has_heard(heard)
        or any later in index + 1..positions.size { positions[later].topic == heard.topic }
    }
  }

  // Wording that's only near a rung isn't taken until the reviewer says which it is, and they're
  // asked about no other.
  claim if succeeds {
    every heard in positions { not @is_in_doubt(heard) }
  }

  claim if fails :near_wording(term) {
    any heard in positions { heard.topic == term.topic and @is_in_doubt(heard) }
  }

  // The offers that aren't answered stay out, and no other joins them.
  claim if succeeds and any offer in old @offers { offer.is_left_out_of(reply) } {
    every offer: Offer {
      @offers.has(offer) == ((old @offers).has(offer) and offer.is_left_out_of(reply))
    }
  }

  // An answer to all that's out is always taken.
  claim if not old @is_abandoned and not (old @offers).is_empty() and reply is some(:to_all(_)) {
    if positions.is_empty() { succeeds }
  }

  @check_open()
  @check_answers(reply, positions)
  @apply_answers(reply)
  @hear_all(positions)
  @keep_or_choose_offers()
}

// For when the reviewer has seen the withdrawn offers.
pub fn Negotiation.clear_withdrawn(edit self) { @withdrawn = [] }

// Each answer needs an offer. Only a markup's offers may be left out, and then the round has to say
// nothing about their topics.
fn Negotiation.check_answers(self, reply: Reply?, positions: [Heard]) {
  claim if succeeds {
    every offer in @offers {
      if outcome(reply, offer) is none {
        offer.is_left_out_of(reply) and every heard in positions { not offer.is_about(heard.topic) }
      }
    }
  }

  claim if reply is some(:to_all(_)) and not @offers.is_empty() { succeeds }

  match reply {
    some(:to_all(_)) => if @offers.is_empty() { fail Refusal.no_offer(none) }
    some(:by_topic(answers)) => for topic, _ in answers {
      if is_free(@offers, topic) { fail Refusal.no_offer(topic) }
    }
    none => {}
  }

  for offer in @offers {
    if outcome(reply, offer) is not none { continue }
    if @pace is :clause { fail Refusal.answer_needed(none) }
    if offer is :trade(give, get) {
      if answer_on(reply, give.topic) is not none { fail Refusal.answer_needed(get.topic) }
      if answer_on(reply, get.topic) is not none { fail Refusal.answer_needed(give.topic) }
    }

    if positions.first_where(heard => offer.is_about(heard.topic)) is some(heard) {
      fail Refusal.answer_needed(heard.topic)
    }
  }
}

fn Negotiation.apply_answers(edit self, reply: Reply?) {
  claim @follows_from(old self, reply, old @offers)

  spec was = self
  for done, offer in copy @offers {
    invariant @follows_from(was, reply, was.offers[..done])
    invariant every later in done..was.offers.size { @offers.has(was.offers[later]) }
    invariant @playbook == was.playbook and @allowance == was.allowance and @pace == was.pace
    invariant @withdrawn == was.withdrawn
    invariant if was.misses_no_rung() { @misses_no_rung() }
    invariant changes.keeps_the_past(was, self)

    match outcome(reply, offer) {
      some(:accepted) => @accept(offer)
      some(:rejected) => @reject(offer)
      none => {}
    }
  }
}

fn Negotiation.accept(edit self, offer: Offer) {
  proved require @offers.has(offer)

  @offers.retain(out => out != offer)
  term = offer.concession()
  @standing[term.topic] = term.rung
  @stances[term.topic] = :agreed
  if offer is :trade(_, get) { @stances[get.topic] = :agreed }
  proof the_rest_fit(old self, @standing, @offers)
}

fn Negotiation.reject(edit self, offer: Offer) {
  proved require @offers.has(offer)

  @offers.retain(out => out != offer)
  @rejected.push(offer)
  match offer {
    :counter(term) => {
      @standing[term.topic] = term.rung

      // If they turned down the very rung that they'd asked for, we no longer know what they want.
      if @stances[term.topic] == :asks(term.rung) { @stances[term.topic] = :unheard }
    }
    :trade(_, _) => {}  // Its concession lapses, so we stand where we stood.
  }

  proof the_rest_fit(old self, @standing, @offers)
}

fn Negotiation.hear_all(edit self, positions: [Heard]) {
  proved require every heard in positions { is_free(@offers, heard.topic) }
  claim @offers == old @offers and @rejected == old @rejected and @is_abandoned == old @is_abandoned
  claim every topic in 0..@standing.size { @standing[topic] <= (old @standing)[topic] }
  claim if positions.is_empty() { succeeds }
  claim every topic in 0..@stances.size {
    if @stances[topic] is :agreed and (old @stances)[topic] is not :agreed {
      agreed = Term { topic, rung: @standing[topic] }
      positions.any(heard => heard.topic == topic and @names(heard.ask, agreed))
    }
  }

  claim if succeeds {
    every index, heard in positions {
      @has_heard(heard)
        or any later in index + 1..positions.size { positions[later].topic == heard.topic }
    }
  }

  claim if succeeds {
    every heard in positions { not @is_in_doubt(heard) }
  }

  claim if fails :near_wording(term) {
    any heard in positions { heard.topic == term.topic and @is_in_doubt(heard) }
  }

  spec was = self
  for done, heard in positions {
    invariant @offers == was.offers and @playbook == was.playbook
    invariant every earlier in positions[..done] { not was.is_in_doubt(earlier) }

    @hear(heard)
  }
}

fn Negotiation.hear(edit self, heard: Heard) {
  proved require is_free(@offers, heard.topic)
  claim @offers == old @offers
  claim every topic in 0..@standing.size { @standing[topic] <= (old @standing)[topic] }
  claim if succeeds { @has_heard(heard) and not @is_in_doubt(heard) }
  claim if fails :near_wording(term) { heard.topic == term.topic and @is_in_doubt(heard) }

  topic = heard.topic
  if topic >= @stances.size { fail Refusal.not_on_ladder }
  ladder = @playbook.topics[topic].ladder
  ask = heard.ask.placed_on(ladder)
  if ask is :wording(wording)
      and not heard.off_ladder
      and wordings.rung_near(ladder, wording) is some(rung) {
    fail Refusal.near_wording(Term { topic, rung })
  }

  if @stances[topic] is :agreed {
    if ask == :rung(@standing[topic]) { return }
    fail Refusal.already_agreed
  }

  match ask {
    :wording(wording) => @stances[topic] = :off_ladder(wording)
    :rung(rung) if rung >= ladder.size => fail Refusal.not_on_ladder
    :rung(rung) if rung > @standing[topic] => @stances[topic] = :asks(rung)
    :rung(rung) => {
      // They ask for no more than we've already put on the table.
      proof the_rest_fit(self, @standing.with_item_at(topic, rung), @offers)
      @standing[topic] = rung
      @stances[topic] = :agreed
    }
  }
}

// To ask for a rung's wording is to ask for that rung.
fn Ask.placed_on(self, ladder: [Position]) -> Ask {
  if self is :wording(wording) and wordings.rung_same_as(ladder, wording) is some(rung) {
    return :rung(rung)
  }

  self
}

// The rest is for the claims and their proofs.

spec fn Negotiation.has_agreed(self, term: Term) -> Bool {
  @stances.get(term.topic) == :agreed and @standing.get(term.topic) == term.rung
}

// Whether this is `was` with the reply applied to the offers in `done`, and nothing else.
spec fn Negotiation.follows_from(self, was: Negotiation, reply: Reply?, done: [Offer]) -> Bool {
  @is_abandoned == was.is_abandoned
    and @stances.size == was.stances.size
    and (every offer in @offers { was.offers.has(offer) })
    and (every offer in done {
      match outcome(reply, offer) {
        some(:accepted) => not @offers.has(offer)
          and every term in offer.terms() { @has_agreed(term) }
        some(:rejected) => @rejected.has(offer)
        none => @offers.has(offer)
      }
    })
    and (every offer in @rejected {
      was.rejected.has(offer) or (done.has(offer) and outcome(reply, offer) == :rejected)
    })
    and (every topic in 0..@standing.size {
      @standing[topic] == was.standing[topic] or any offer in done {
        offer.concession() == Term { topic, rung: @standing[topic] }
          and (outcome(reply, offer) == :accepted
            or (offer is :counter(_) and outcome(reply, offer) == :rejected))
      }
    })
    and every topic, stance in @stances {
      stance is not :agreed
        or was.stances[topic] is :agreed
        or any offer in done { offer.is_about(topic) and outcome(reply, offer) == :accepted }
    }
}

// Whether the supplier is asking for this term, by its number or in its words.
spec fn Negotiation.names(self, ask: Ask, term: Term) -> Bool {
  match ask {
    :rung(rung) => rung == term.rung
    :wording(wording) => @playbook.topics.get(term.topic) is some(topic)
      and topic.ladder.get(term.rung) is some(position)
      and is_same_wording(position.wording, wording)
  }
}

// Whether the topic's stance is what the supplier said.
spec fn Negotiation.has_heard(self, heard: Heard) -> Bool {
  topic = heard.topic
  topic < @stances.size and topic < @standing.size and match @stances[topic] {
    :unheard => false
    :asks(rung) => @names(heard.ask, Term { topic, rung })
    :off_ladder(wording) => heard.ask == :wording(wording)
    :agreed => @names(heard.ask, Term { topic, rung: @standing[topic] })
  }
}

// Whether the wording is near a rung and the same as none, and the reviewer hasn't said which it
// is.
spec fn Negotiation.is_in_doubt(self, heard: Heard) -> Bool {
  not heard.off_ladder
    and heard.ask is :wording(wording)
    and @playbook.topics.get(heard.topic) is some(topic)
    and (any position in topic.ladder { is_same_or_near(position.wording, wording) })
    and every position in topic.ladder { not is_same_wording(position.wording, wording) }
}

// Each demand that's recorded as off the ladder really is.
spec fn Negotiation.misses_no_rung(self) -> Bool {
  every topic, stance in @stances {
    if stance is :off_ladder(wording) {
      every rung in 0..max_rungs { not @names(:wording(wording), Term { topic, rung }) }
    }
  }
}

// So a round leaves room for the offers that stay out.
proof fn the_rest_fit(was: Negotiation, standing: [Size], rest: [Offer]) {
  require is_within(standing, was.standing, was.offers),
    every offer in rest { was.offers.has(offer) }
  claim was.playbook.fits(standing, was.allowance)
  claim all_fit(was.playbook, standing, rest, was.allowance)

  less_fits(was.playbook, was.standing, was.offers, with_offers(standing, rest), was.allowance)
}
