// Counsel's rulings. An offer that's out stays out if it still fits, since the supplier may already
// have it.
part of negotiation

// Returns the offers that it withdraws. The allowance can't go below the risk that we're already
// committed to.
pub fn Negotiation.set_allowance(edit self, allowance: Points) -> List<Offer> {
  claim if succeeds {
    (old self).is_open() and @allowance == allowance and @misses_no_move()
  }

  claim if (old self).is_open() and @playbook.exact_risk(@standing) <= allowance { succeeds }
  claim if not (old @offers).is_empty() and all_fit(@playbook, @standing, old @offers, allowance) {
    @offers == old @offers
  }

  // The reviewer is told of each offer that's no longer out, and of no other.
  claim every offer in old @offers { @offers.has(offer) or @withdrawn.has(offer) }
  claim every offer in @withdrawn { (old @withdrawn).has(offer) or (old @offers).has(offer) }
  claim if succeeds {
    every offer: Offer {
      result.has(offer) == ((old @offers).has(offer) and not @offers.has(offer))
    }
  }

  // While any of the offers still fits, no new one goes out.
  claim if any offer in old @offers { @can_afford(offer.concession()) } {
    not @offers.is_empty() and every offer in @offers { (old @offers).has(offer) }
  }

  @check_open()
  if @risk() > allowance { fail Refusal.allowance_too_low(@risk()) }
  kept = @offers_within(allowance)
  withdrawn = @offers.filter(offer => not kept.has(offer))
  @withdrawn.extend(withdrawn)
  @offers = kept
  @allowance = allowance
  @keep_or_choose_offers()

  // Each new offer fits, so it isn't one that was just withdrawn.
  prove every offer in @offers { @can_afford(offer.concession()) } by {
    any_choice_fits(self, @standing.with_item_at(offer.concession().topic, offer.concession().rung))
  }

  withdrawn
}

// Goes through the offers in order, and keeps each that fits with those kept before it.
fn Negotiation.offers_within(self, allowance: Points) -> List<Offer> {
  proved require @playbook.fits(@standing, allowance)
  claim are_apart(result) and result.size <= @offers.size
  claim every offer in result { @offers.has(offer) }
  claim all_fit(@playbook, @standing, result, allowance)
  claim if all_fit(@playbook, @standing, @offers, allowance) { result == @offers }
  claim if result.is_empty() {
    every offer in @offers { not @fits_alone(offer, allowance) }
  }

  var kept = List<Offer>()
  prove with_offers(@standing, kept) == @standing
  for done, offer in @offers {
    invariant are_apart(kept) and kept.size <= done
    invariant every one in kept { @offers[..done].has(one) }
    invariant all_fit(@playbook, @standing, kept, allowance)
    invariant if all_fit(@playbook, @standing, @offers, allowance) { kept == @offers[..done] }
    invariant if kept.is_empty() {
      every one in @offers[..done] { not @fits_alone(one, allowance) }
    }

    kept.push(offer)
    prove if all_fit(@playbook, @standing, @offers, allowance) {
      @playbook.exact_risk(with_offers(@standing, kept)) <= allowance
    } by {
      less_fits(@playbook, @standing, @offers, with_offers(@standing, kept), allowance)
    }

    spec term = offer.concession()
    prove if kept.size == 1 {
      with_offers(@standing, kept) == @standing.with_item_at(term.topic, term.rung)
    }

    if @risk_if_accepted(kept) > allowance { _ = kept.pop() }
  }

  kept
}

spec fn Negotiation.fits_alone(self, offer: Offer, allowance: Int) -> Bool {
  term = offer.concession()
  term.topic < @standing.size
    and @playbook.exact_risk(@standing.with_item_at(term.topic, term.rung)) <= allowance
}

// Adds a rung to the bottom of a ladder, for this negotiation alone.
pub fn Negotiation.add_fallback(edit self, topic: Size, take position: Position) {
  claim if succeeds { (old self).is_open() and @misses_no_move() }
  claim if not (old @offers).is_empty() { @offers == old @offers }

  // The rung is as counsel wrote it, and no other ladder changes.
  claim if succeeds {
    every index, was in old @playbook.topics {
      @playbook.topics[index].ladder
        == if index == topic { was.ladder + [old position] } else { was.ladder }
    }
  }

  @check_open()
  if topic >= @stances.size { fail Refusal.not_on_ladder }
  if @stances[topic] is :agreed { fail Refusal.already_agreed }
  if wordings.rung_same_as(@playbook.topics[topic].ladder, position.wording) is not none {
    fail Refusal.repeated_wording
  }

  @playbook = @playbook.with_fallback(topic, position) else fail Refusal.fallback_does_not_fit
  proof new_rungs_rescore_nothing(old @playbook, @playbook, @standing)

  // The fallback may be just what the supplier has been asking for.
  ladder = @playbook.topics[topic].ladder
  if @stances[topic] is :off_ladder(theirs)
      and wordings.rung_same_as(ladder, theirs) == ladder.size - 1 {
    @stances[topic] = :asks(ladder.size - 1)
  }

  @keep_or_choose_offers()
}

// Removes the marks from a ladder, for this negotiation alone.
pub fn Negotiation.release(edit self, topic: Size) {
  claim succeeds
    == ((old self).is_open()
      and (old @stances).get(topic) is some(stance)
      and stance is not :agreed
      and (old self).is_held_back(Term { topic, rung: max_rungs }))
  claim if succeeds {
    @playbook.is_released_from(old @playbook, topic) and @misses_no_move()
  } else {
    @playbook == old @playbook
  }

  claim if not (old @offers).is_empty() { @offers == old @offers }

  @check_open()
  if topic >= @stances.size { fail Refusal.not_on_ladder }
  if @stances[topic] is :agreed { fail Refusal.already_agreed }
  if not @playbook.topics[topic].ladder.any(position => position.trade_only) {
    fail Refusal.not_marked
  }

  @playbook = @playbook.without_marks(topic)
  proof a_release_rescores_nothing(old @playbook, @playbook, topic, @standing)
  proof a_release_rescores_nothing(old @playbook, @playbook, topic, with_offers(@standing, @offers))
  @keep_or_choose_offers()
}

pub fn Negotiation.abandon(edit self) {
  claim if succeeds { (old self).is_open() and @is_abandoned }

  @check_open()
  @offers = []
  @is_abandoned = true
}
