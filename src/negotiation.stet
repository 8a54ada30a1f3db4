// One contract's negotiation: where each topic stands, what always holds of it, and what comes
// next. Only rounds and rulings change it.
part negotiation_v1, permitted_moves, rounds, rulings

import server/store
import ./changes
import ./offers { Offer, Reply, answer_on, are_apart, is_free, outcome }
import ./packages { all_fit, is_within, less_fits, with_offers, with_term }
import ./playbook { Playbook, Points, Position, Term, Wording, max_rungs }
import ./playbook { a_release_rescores_nothing, new_rungs_rescore_nothing }
import ./strategy
import ./verbatim { has_no_verbatim_copy }
import ./wordings { is_same_or_near, is_same_wording }

// Where the supplier stands on a topic. Wording that's off the ladder is worse than every rung.
pub type Stance = unheard | asks(Size) | off_ladder(Wording) | agreed

// Offers go out one to a round, or together in a markup of the whole contract.
pub type Pace = clause | markup

// What the reviewer is to do next.
pub type Next = review(Size) | propose(List<Offer>) | ask_counsel | sign | walk_away

// A refusal about an answer has no topic at the clause pace, where an answer names none.
pub type Refusal =
  | closed
  | answer_needed(topic: Size?)
  | no_offer(topic: Size?)
  | not_on_ladder
  | already_agreed
  | fallback_does_not_fit
  | repeated_wording
  | near_wording(Term)
  | not_marked
  | too_many_positions
  | allowance_too_low(Int)  // It holds the least that would do.

// `standing` is the package that we're committed to. For each topic it has the rung that was
// agreed, or else the furthest one that we've offered outright. `offers` are those that are out,
// and `withdrawn` those that a lower allowance has taken back since the reviewer's last round.
pub type Negotiation {
  pub readonly playbook: Playbook,
  pub readonly allowance: Points,
  pub readonly pace: Pace = :clause,
  pub readonly standing: List<Size>,
  pub readonly stances: List<Stance>,
  pub readonly offers: List<Offer> = [],
  pub readonly withdrawn: List<Offer> = [],
  pub readonly rejected: List<Offer> = [],
  pub readonly is_abandoned: Bool = false,
}
  claim @playbook.is_package(@standing) and @stances.size == @standing.size

  // What we've committed to fits the allowance. These claims call only functions that have no
  // `require`, or the prover would know nothing about a stored negotiation.
  claim @playbook.fits(@standing, @allowance)

  // An offer that's out hasn't been rejected before, and skips no wording on its way down a ladder,
  // except that a trade may skip what rejected trades have already given.
  // allow(slow-guard): there's at most one offer out for each of the 100 topics.
  claim every offer in @offers {
    @is_well_formed(offer) and not @rejected.has(offer) and @is_next_step(offer)
  }

  // A rung that's held back is never offered outright, and we stand on one only once it's agreed.
  claim every offer in @offers {
    if offer is :counter(term) { not @is_held_back(term) }
  }

  claim every topic in 0..@stances.size {
    @stances[topic] is :agreed or not @is_held_back(Term { topic, rung: @standing[topic] })
  }

  // The offers fit the allowance even if all of them are accepted.
  claim all_fit(@playbook, @standing, @offers, @allowance)

  // allow(slow-guard): there's at most one offer out for each of the 100 topics.
  claim are_apart(@offers) and (@pace is :markup or @offers.size <= 1)

  // allow(slow-guard): there's at most one offer out for each of the 100 topics.
  claim every offer in @offers { not @withdrawn.has(offer) }

  // A topic is open only while the supplier asks for more than we've offered.
  claim every topic in 0..@stances.size {
    if @stances[topic] is :asks(rung) { @standing[topic] < rung }
  }

  // A counteroffer that was rejected is still on the table.
  claim every offer in @rejected {
    if offer is :counter(term) {
      term.topic < @standing.size
        and term.topic < @stances.size
        and (@stances[term.topic] is :agreed or term.rung <= @standing[term.topic])
    }
  }

  // What we asked for in a rejected trade is still on the table too.
  claim every offer in @rejected {
    if offer is :trade(_, get) {
      get.topic < @standing.size
        and get.topic < @stances.size
        and (@stances[get.topic] is :agreed or get.rung <= @standing[get.topic])
    }
  }

  // A rung keeps its wording, its points and its mark, apart from a release, which says what it
  // changes. No ladder comes to have a verbatim copy.
  claim every method except [release] { @playbook.extends(old @playbook) }
  claim every method {
    if has_no_verbatim_copy(old @playbook.topics) { has_no_verbatim_copy(@playbook.topics) }
  }

  // Even on a ladder with a verbatim copy, no offer is chosen whose words have been rejected.
  claim every method {
    every offer in @offers {
      every earlier in @rejected {
        not @offers_match_verbatim(offer, earlier)
          or ((old @offers).has(offer) and (old @rejected).has(earlier))
      }
    }
  }

  // Wording that's on the ladder never comes to be taken as off it.
  claim every method {
    if (old self).misses_no_rung() { @misses_no_rung() }
  }

  // Only a round concedes, agrees or rejects anything. A ruling may just find a rung for wording
  // that had none.
  claim every method except [record_round, apply_answers, accept, reject, hear_all, hear] {
    @standing == old @standing and @rejected == old @rejected and every topic, was in old @stances {
      @stances.get(topic) == was
        or (was is :off_ladder(wording)
          and @stances.get(topic) is some(:asks(rung))
          and @names(:wording(wording), Term { topic, rung }))
    }
  }

  // Nothing changes the pace, the allowance or a ladder along the way.
  claim every method { @pace == old @pace }
  claim every method except [set_allowance] { @allowance == old @allowance }
  claim every method except [add_fallback, release] { @playbook == old @playbook }

  // Only an allowance withdraws an offer, which stays listed until it's cleared or is out again.
  claim every method except [set_allowance] {
    every offer in @withdrawn { (old @withdrawn).has(offer) }
  }
  claim every method except [clear_withdrawn] {
    every offer in old @withdrawn { @withdrawn.has(offer) or @offers.has(offer) }
  }

  // No rejection is forgotten, and what's agreed stays agreed.
  claim every method {
    every offer in old @rejected { @rejected.has(offer) }
  }
  claim every method {
    @stances.size == old @stances.size and every topic in 0..@stances.size {
      if (old @stances)[topic] is :agreed {
        @stances[topic] is :agreed and @standing[topic] == (old @standing)[topic]
      }
    }
  }

  // So each change passes the test that's made as it's saved.
  claim every method { changes.keeps_the_past(old self, self) }

pub Negotiation is store.Row {
  version = 2
  fn upgrade(take old: NegotiationV1) -> Negotiation { old.upgraded() }
}

pub fn Negotiation.new(
  take playbook: Playbook,
  allowance: Points,
  pace: Pace = :clause,
) -> Negotiation {
  claim if succeeds {
    result.playbook == old playbook
      and result.allowance == allowance
      and result.pace == pace
      and result.standing.all(rung => rung == 0)
      and result.stances.has(:unheard)
      and result.withdrawn.is_empty()
  }

  claim if succeeds { has_no_verbatim_copy(result.playbook.topics) }

  if wordings.first_repeat(playbook.topics) is not none { fail Refusal.repeated_wording }

  standing = playbook.preferred_package()
  risk = playbook.risk(standing)
  if risk > allowance { fail Refusal.allowance_too_low(risk) }

  stances = List.filled(standing.size, Stance.unheard)
  Negotiation { playbook, allowance, pace, standing, stances }
}

// Whichever of the offers the supplier takes, the contract is within the allowance.
pub proof fn any_choice_fits(deal: Negotiation, contract: [Size]) {
  require is_within(contract, deal.standing, deal.offers)
  claim deal.playbook.exact_risk(contract) <= deal.allowance

  less_fits(deal.playbook, deal.standing, deal.offers, contract, deal.allowance)
}

// The risk of the whole contract, as it would stand with this term in it.
pub fn Negotiation.risk_with(self, term: Term) -> Int { @playbook.risk(with_term(@standing, term)) }

pub fn Negotiation.risk_if_accepted(self, offers: [Offer]) -> Int {
  @playbook.risk(with_offers(@standing, offers))
}

pub fn Negotiation.risk(self) -> Int { @playbook.risk(@standing) }

pub fn Negotiation.next(self) -> Next {
  // The reviewer is shown the very offers that their answers will be applied to.
  claim if result is :propose(offers) {
    @offers == offers and not offers.is_empty()
  } else {
    @offers.is_empty() or @is_abandoned
  }

  claim if result is :propose(offers) {
    every offer in offers {
      term = offer.concession()
      @is_permitted(offer) and if @stances[term.topic] is :asks(asked) { term.rung <= asked }
    }
  }

  // The supplier is never sent words that they've rejected. Every negotiation opens with no
  // verbatim copy and stays so, apart from one that was saved before repeats were refused.
  claim if result is :propose(offers) and has_no_verbatim_copy(@playbook.topics) {
    every offer in offers {
      every earlier in @rejected { not @offers_match_verbatim(offer, earlier) }
    }
  }

  claim if result is :sign {
    every stance in @stances { stance is :agreed }
  }

  claim if result is :ask_counsel and @misses_no_move() { @has_no_move() }

  // Counsel isn't left out, and a contract that's agreed isn't held up.
  claim if not @is_abandoned and not @stances.has(:unheard) {
    is_settled = every stance in @stances { stance is :agreed }
    if every offer: Offer { not @is_permitted(offer) } {
      if is_settled { result is :sign } else { result is :ask_counsel }
    }
  }

  prove every offer in @offers { @can_afford(offer.concession()) } by {
    any_choice_fits(self, @standing.with_item_at(offer.concession().topic, offer.concession().rung))
  }

  if @is_abandoned { return :walk_away }
  if not @offers.is_empty() { return :propose(@offers) }
  if @stances.find(:unheard) is some(topic) { return :review(topic) }
  if @stances.all(stance => stance is :agreed) { :sign } else { :ask_counsel }
}

pub fn Negotiation.is_open(self) -> Bool {
  claim result == (not @is_abandoned and any stance in @stances { stance is not :agreed })

  @next() is not :sign | :walk_away
}

fn Negotiation.check_open(self) {
  if not @is_open() { fail Refusal.closed }
}

fn Negotiation.keep_or_choose_offers(edit self) {
  claim @misses_no_move()

  if not @offers.is_empty() { return }
  offers = strategy.choose_offers(self)
  @withdrawn.retain(offer => not offers.has(offer))
  @offers = offers
}
