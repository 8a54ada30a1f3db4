// One contract's negotiation: where each topic stands, and how a round moves it on.
part negotiation_v1

import server/store
import ./changes
import ./offers { Offer, Reply, answer_on, are_apart, is_free, outcome }
import ./packages { all_fit, is_within, less_fits, with_offers, with_term }
import ./playbook { Playbook, Points, Position, Term, Wording, max_rungs }
import ./playbook { a_release_rescores_nothing, new_rungs_rescore_nothing }
import ./repeats { has_no_repeat, has_same_letters, is_same_wording }
import ./strategy

// Where the supplier stands on a topic. Wording that's off the ladder is worse than every rung.
pub type Stance = unheard | asks(Size) | off_ladder(Wording) | agreed

// Offers go out one to a round, or together in a markup of the whole contract.
pub type Pace = clause | markup

// A position of the supplier's, as the reviewer records it. With `off_ladder`, they say that the
// wording doesn't mean any rung that it's only near.
pub type Ask = rung(Size) | wording(Wording)
pub data Heard { topic: Size, ask: Ask, off_ladder: Bool = false }

// What the reviewer is to do next.
pub type Next = review(Size) | propose(List<Offer>) | ask_counsel | sign | walk_away

pub type Refusal =
  | closed
  | answer_needed
  | answer_needed_on(topic: Size)
  | no_offer
  | no_offer_on(topic: Size)
  | not_on_ladder
  | already_agreed
  | fallback_does_not_fit
  | repeated_wording
  | near_wording(Term)
  | not_marked
  | allowance_too_low(Int)  // It holds the least that would do.

// `standing` is the package that we're committed to. For each topic it has the rung that was
// agreed, or else the furthest one that we've offered outright. `offers` are those that are out,
// and `withdrawn` those that a lower allowance has taken back since the reviewer's last round.
pub type Negotiation {
  pub readonly playbook: Playbook,
  pub readonly allowance: Points,
  pub readonly pace: Pace = :clause,
  pub readonly standing: List<Size>,
  pub readonly stances: List<Stance>,
  pub readonly offers: List<Offer> = [],
  pub readonly withdrawn: List<Offer> = [],
  pub readonly rejected: List<Offer> = [],
  pub readonly is_abandoned: Bool = false,
}
  claim @playbook.is_package(@standing) and @stances.size == @standing.size

  // What we've committed to fits the allowance. These claims call only functions that have no
  // `require`, or the prover would know nothing about a stored negotiation.
  claim @playbook.fits(@standing, @allowance)

  // An offer that's out hasn't been rejected before, and goes one step at most.
  // allow(slow-guard): there's at most one offer out for each of the 100 topics.
  claim every offer in @offers {
    @is_well_formed(offer) and not @rejected.has(offer) and @is_next_step(offer)
  }

  // A rung that's held back is never offered outright, and we stand on one only once it's agreed.
  claim every offer in @offers {
    if offer is :counter(term) { not @is_held_back(term) }
  }

  claim every topic in 0..@stances.size {
    @stances[topic] is :agreed or not @is_held_back(Term { topic, rung: @standing[topic] })
  }

  // The offers fit the allowance even if all of them are accepted.
  claim all_fit(@playbook, @standing, @offers, @allowance)

  // allow(slow-guard): there's at most one offer out for each of the 100 topics.
  claim are_apart(@offers) and (@pace is :markup or @offers.size <= 1)

  // allow(slow-guard): there's at most one offer out for each of the 100 topics.
  claim every offer in @offers { not @withdrawn.has(offer) }

  // A topic is open only while the supplier asks for more than we've offered.
  claim every topic in 0..@stances.size {
    if @stances[topic] is :asks(rung) { @standing[topic] < rung }
  }

  // A counteroffer that was rejected is still on the table.
  claim every offer in @rejected {
    if offer is :counter(term) {
      term.topic < @standing.size
        and term.topic < @stances.size
        and (@stances[term.topic] is :agreed or term.rung <= @standing[term.topic])
    }
  }

  // What we asked for in a rejected trade is still on the table too.
  claim every offer in @rejected {
    if offer is :trade(_, get) {
      get.topic < @standing.size
        and get.topic < @stances.size
        and (@stances[get.topic] is :agreed or get.rung <= @standing[get.topic])
    }
  }

  // A rung keeps its wording, its points and its mark, apart from a release, which says what it
  // changes. No ladder comes to repeat itself.
  claim every method except [release] { @playbook.extends(old @playbook) }
  claim every method {
    if has_no_repeat(old @playbook.topics) { has_no_repeat(@playbook.topics) }
  }

  // Even on a ladder with a repeat, no offer is chosen whose words have been rejected.
  claim every method {
    every offer in @offers {
      every earlier in @rejected {
        not @reads_alike(offer, earlier)
          or ((old @offers).has(offer) and (old @rejected).has(earlier))
      }
    }
  }

  // Wording that's on the ladder never comes to be taken as off it.
  claim every method {
    if (old self).misses_no_rung() { @misses_no_rung() }
  }

  // Only a round concedes, agrees or rejects anything. A ruling may just find a rung for wording
  // that had none.
  claim every method except [record_round, apply_answers, accept, reject, hear_all, hear] {
    @standing == old @standing and @rejected == old @rejected and every topic, was in old @stances {
      @stances.get(topic) == was
        or (was is :off_ladder(wording)
          and @stances.get(topic) is some(:asks(rung))
          and @names(:wording(wording), Term { topic, rung }))
    }
  }

  // Nothing changes the pace, the allowance or a ladder along the way.
  claim every method { @pace == old @pace }
  claim every method except [set_allowance] { @allowance == old @allowance }
  claim every method except [add_fallback, release] { @playbook == old @playbook }

  // Only an allowance withdraws an offer, which stays listed until it's cleared or is out again.
  claim every method except [set_allowance] {
    every offer in @withdrawn { (old @withdrawn).has(offer) }
  }
  claim every method except [clear_withdrawn] {
    every offer in old @withdrawn { @withdrawn.has(offer) or @offers.has(offer) }
  }

  // No rejection is forgotten, and what's agreed stays agreed.
  claim every method {
    every offer in old @rejected { @rejected.has(offer) }
  }
  claim every method {
    @stances.size == old @stances.size and every topic in 0..@stances.size {
      if (old @stances)[topic] is :agreed {
        @stances[topic] is :agreed and @standing[topic] == (old @standing)[topic]
      }
    }
  }

  // So each change passes the test that's made as it's saved.
  claim every method { changes.keeps_the_past(old self, self) }

pub Negotiation is store.Row {
  version = 2
  fn upgrade(take old: NegotiationV1) -> Negotiation { old.upgraded() }
}

// Whether the term is on an open topic's ladder, and takes back nothing that we've offered.
pub spec fn Negotiation.can_offer(self, term: Term) -> Bool {
  term.topic < @playbook.topics.size
    and term.topic < @standing.size
    and term.topic < @stances.size
    and @stances[term.topic] is not :agreed
    and @standing[term.topic] <= term.rung < @playbook.topics[term.topic].ladder.size
}

// A trade has to give a new concession, for our standing position on another topic.
pub spec fn Negotiation.is_well_formed(self, offer: Offer) -> Bool {
  match offer {
    :counter(term) => @can_offer(term)
    :trade(give, get) => @can_offer(give)
      and give.rung > @standing[give.topic]
      and @can_offer(get)
      and get.topic != give.topic
      and get.rung == @standing[get.topic]
  }
}

pub spec fn Negotiation.can_afford(self, term: Term) -> Bool {
  @can_offer(term)
    and @playbook.exact_risk(@standing.with_item_at(term.topic, term.rung)) <= @allowance
}

// A permitted move is an offer that fits the allowance and hasn't been rejected. A rung that's held
// back is permitted only in a trade.
pub spec fn Negotiation.is_permitted(self, offer: Offer) -> Bool {
  @is_well_formed(offer) and not @rejected.has(offer) and match offer {
    :counter(term) => @can_afford(term) and not @is_held_back(term)
    :trade(give, _) => @can_afford(give)
  }
}

// Only a negotiation that was saved before repeats were refused has any.
pub spec fn Negotiation.is_repeat(self, topic: Int, rung: Int) -> Bool {
  @playbook.topics.get(topic) is some(written)
    and 0 <= rung < written.ladder.size
    and any earlier in 0..rung {
      written.ladder[earlier].wording == written.ladder[rung].wording
    }
}

// Whether the term skips no rung but a repeat, and is no more than the supplier asks for.
pub spec fn Negotiation.is_small_step(self, term: Term) -> Bool {
  term.topic < @standing.size
    and term.topic < @stances.size
    and (if @stances[term.topic] is :asks(asked) { term.rung <= asked })
    and every rung in @standing[term.topic] + 1..term.rung { @is_repeat(term.topic, rung) }
}

// A trade may also skip rungs that rejected trades have given, since we can't come to stand on one
// that's held back. Such a trade stays out if the topic is released.
pub spec fn Negotiation.is_next_step(self, offer: Offer) -> Bool {
  term = offer.concession()
  @is_small_step(term)
    or (offer is :trade(_, _)
      and term.topic < @standing.size
      and not @is_beyond_ask(term)
      and every rung in @standing[term.topic] + 1..term.rung {
        @is_repeat(term.topic, rung) or any earlier in @rejected {
          earlier is :trade(gave, _) and gave.topic == term.topic and gave.rung >= rung
        }
      })
}

pub spec fn Negotiation.is_beyond_ask(self, term: Term) -> Bool {
  @stances.get(term.topic) is some(:asks(asked)) and term.rung > asked
}

// Whether the term is a marked rung or further down than one. It shares no code with `holds_back`.
pub spec fn Negotiation.is_held_back(self, term: Term) -> Bool {
  @playbook.topics.get(term.topic) is some(written)
    and any rung, position in written.ladder { rung <= term.rung and position.trade_only }
}

// A repeat isn't offered, and nor is anything beyond one that the supplier asks for.
pub spec fn Negotiation.is_barred_by_repeat(self, term: Term) -> Bool {
  @is_repeat(term.topic, term.rung)
    or (@stances.get(term.topic) is some(:asks(asked))
      and asked < term.rung
      and @is_repeat(term.topic, asked))
}

// Nor is a held-back rung traded beyond what the supplier asks for, or in words they've rejected.
pub spec fn Negotiation.is_barred(self, offer: Offer) -> Bool {
  term = offer.concession()
  @is_barred_by_repeat(term)
    or (@is_held_back(term) and (@is_beyond_ask(term) or @has_rejected_words(offer)))
}

pub spec fn Negotiation.has_rejected_words(self, offer: Offer) -> Bool {
  any earlier in @rejected { @reads_alike(offer, earlier) }
}

pub spec fn Negotiation.has_no_move(self) -> Bool {
  every offer: Offer { not @is_permitted(offer) or @is_barred(offer) }
}

// Unless an offer is out or a topic is yet to be heard, there's no move at all.
pub spec fn Negotiation.misses_no_move(self) -> Bool {
  not @offers.is_empty() or @stances.has(:unheard) or @has_no_move()
}

// Each demand that's recorded as off the ladder really is.
spec fn Negotiation.misses_no_rung(self) -> Bool {
  every topic, stance in @stances {
    if stance is :off_ladder(wording) {
      every rung in 0..max_rungs { not @names(:wording(wording), Term { topic, rung }) }
    }
  }
}

// Whether the supplier is asking for this term, by its number or in its words.
spec fn Negotiation.names(self, ask: Ask, term: Term) -> Bool {
  match ask {
    :rung(rung) => rung == term.rung
    :wording(wording) => @playbook.topics.get(term.topic) is some(topic)
      and topic.ladder.get(term.rung) is some(position)
      and is_same_wording(position.wording, wording)
  }
}

// Whether the wording is near a rung and the same as none, and the reviewer hasn't said which it
// is.
spec fn Negotiation.is_in_doubt(self, heard: Heard) -> Bool {
  not heard.off_ladder
    and heard.ask is :wording(wording)
    and @playbook.topics.get(heard.topic) is some(topic)
    and (any position in topic.ladder { has_same_letters(position.wording, wording) })
    and every position in topic.ladder { not is_same_wording(position.wording, wording) }
}

// Whether the topic's stance is what the supplier said.
spec fn Negotiation.has_heard(self, heard: Heard) -> Bool {
  topic = heard.topic
  topic < @stances.size and topic < @standing.size and match @stances[topic] {
    :unheard => false
    :asks(rung) => @names(heard.ask, Term { topic, rung })
    :off_ladder(wording) => heard.ask == :wording(wording)
    :agreed => @names(heard.ask, Term { topic, rung: @standing[topic] })
  }
}

// Whether the supplier would read the same words, whatever the rungs' numbers, and whichever half
// of a trade comes first.
pub spec fn Negotiation.reads_alike(self, one: Offer, other: Offer) -> Bool {
  match (one, other) {
    (:counter(a), :counter(b)) => @is_same_clause(a, b)
    (:trade(a, b), :trade(c, d)) => (@is_same_clause(a, c) and @is_same_clause(b, d))
      or (@is_same_clause(a, d) and @is_same_clause(b, c))
    else => false
  }
}

pub spec fn Negotiation.is_same_clause(self, one: Term, other: Term) -> Bool {
  if one.topic != other.topic or one.topic >= @playbook.topics.size { return false }
  ladder = @playbook.topics[one.topic].ladder
  one.rung < ladder.size
    and other.rung < ladder.size
    and ladder[one.rung].wording == ladder[other.rung].wording
}

pub fn Negotiation.new(
  take playbook: Playbook,
  allowance: Points,
  pace: Pace = :clause,
) -> Negotiation {
  claim if succeeds {
    result.playbook == old playbook
      and result.allowance == allowance
      and result.pace == pace
      and result.standing.all(rung => rung == 0)
      and result.stances.has(:unheard)
      and result.withdrawn.is_empty()
  }

  claim if succeeds { has_no_repeat(result.playbook.topics) }

  if repeats.first_repeat(playbook.topics) is not none { fail Refusal.repeated_wording }

  standing = playbook.preferred_package()
  risk = playbook.risk(standing)
  if risk > allowance { fail Refusal.allowance_too_low(risk) }

  stances = List.filled(standing.size, Stance.unheard)
  Negotiation { playbook, allowance, pace, standing, stances }
}

spec fn Negotiation.has_agreed(self, term: Term) -> Bool {
  @stances.get(term.topic) == :agreed and @standing.get(term.topic) == term.rung
}

// Whichever of the offers the supplier takes, the contract is within the allowance.
pub proof fn any_choice_fits(deal: Negotiation, contract: [Size]) {
  require is_within(contract, deal.standing, deal.offers)
  claim deal.playbook.exact_risk(contract) <= deal.allowance

  less_fits(deal.playbook, deal.standing, deal.offers, contract, deal.allowance)
}

// So a round leaves room for the offers that stay out.
proof fn the_rest_fit(was: Negotiation, standing: [Size], rest: [Offer]) {
  require is_within(standing, was.standing, was.offers),
    every offer in rest { was.offers.has(offer) }
  claim was.playbook.fits(standing, was.allowance)
  claim all_fit(was.playbook, standing, rest, was.allowance)

  less_fits(was.playbook, was.standing, was.offers, with_offers(standing, rest), was.allowance)
}

// The risk of the whole contract, as it would stand with this term in it.
pub fn Negotiation.risk_with(self, term: Term) -> Int { @playbook.risk(with_term(@standing, term)) }

pub fn Negotiation.risk_if_accepted(self, offers: [Offer]) -> Int {
  @playbook.risk(with_offers(@standing, offers))
}

pub fn Negotiation.risk(self) -> Int { @playbook.risk(@standing) }

pub fn Negotiation.next(self) -> Next {
  // The reviewer is shown the very offers that their answers will be applied to.
  claim if result is :propose(offers) {
    @offers == offers and not offers.is_empty()
  } else {
    @offers.is_empty() or @is_abandoned
  }

  claim if result is :propose(offers) {
    every offer in offers {
      term = offer.concession()
      @is_permitted(offer) and if @stances[term.topic] is :asks(asked) { term.rung <= asked }
    }
  }

  // The supplier is never sent words that they've rejected. Every negotiation opens with no repeat
  // and stays so, apart from one that was saved before repeats were refused.
  claim if result is :propose(offers) and has_no_repeat(@playbook.topics) {
    every offer in offers {
      every earlier in @rejected { not @reads_alike(offer, earlier) }
    }
  }

  claim if result is :sign {
    every stance in @stances { stance is :agreed }
  }

  claim if result is :ask_counsel and @misses_no_move() { @has_no_move() }

  // Counsel isn't left out, and a contract that's agreed isn't held up.
  claim if not @is_abandoned and not @stances.has(:unheard) {
    is_settled = every stance in @stances { stance is :agreed }
    if every offer: Offer { not @is_permitted(offer) } {
      if is_settled { result is :sign } else { result is :ask_counsel }
    }
  }

  prove every offer in @offers { @can_afford(offer.concession()) } by {
    any_choice_fits(self, @standing.with_item_at(offer.concession().topic, offer.concession().rung))
  }

  if @is_abandoned { return :walk_away }
  if not @offers.is_empty() { return :propose(@offers) }
  if @stances.find(:unheard) is some(topic) { return :review(topic) }
  if @stances.all(stance => stance is :agreed) { :sign } else { :ask_counsel }
}

pub fn Negotiation.is_open(self) -> Bool {
  claim result == (not @is_abandoned and any stance in @stances { stance is not :agreed })

  @next() is not :sign | :walk_away
}

fn Negotiation.check_open(self) {
  if not @is_open() { fail Refusal.closed }
}

// Records the supplier's answers to the offers that are out, and then any positions that they
// stated. A round that's refused may have been partly applied, so the caller discards the
// negotiation.
pub fn Negotiation.record_round(edit self, reply: Reply?, positions: [Heard]) {
  claim if succeeds {
    (old self).is_open() and not @is_abandoned and @misses_no_move()
  }

  // An offer is rejected if any of its topics is, and nothing else is recorded as rejected.
  claim if succeeds {
    every offer in old @offers {
      if offer.is_refused_in(reply) { @rejected.has(offer) }
    }
  }

  claim every offer in @rejected {
    (old @rejected).has(offer) or ((old @offers).has(offer) and offer.is_refused_in(reply))
  }

  // If either half of a trade is refused, we haven't conceded ours, whatever else the round has.
  claim every offer in old @offers {
    if offer is :trade(give, _) and offer.is_refused_in(reply) {
      @standing[give.topic] <= (old @standing)[give.topic] < give.rung
    }
  }

  // Nothing is conceded beyond an offer that was out, and was accepted or else made outright.
  claim every topic in 0..@standing.size {
    @standing[topic] <= (old @standing)[topic] or any offer in old @offers {
      offer.concession().topic == topic
        and @standing[topic] <= offer.concession().rung
        and (offer.is_accepted_in(reply) or (offer is :counter(_) and offer.is_refused_in(reply)))
    }
  }

  // The supplier never gets a rung that's held back for nothing: they've accepted our position on
  // another topic in the same trade.
  claim every topic in 0..@standing.size {
    if @is_held_back(Term { topic, rung: @standing[topic] })
        and (old @stances)[topic] is not :agreed {
      any offer in old @offers {
        offer is :trade(give, _) and give.topic == topic and offer.is_accepted_in(reply)
      }
    }
  }

  // An accepted offer settles each of its topics as it was offered. No other topic is agreed unless
  // the supplier named that very rung.
  claim if succeeds {
    every offer in old @offers {
      if offer.is_accepted_in(reply) {
        every term in offer.terms() { @has_agreed(term) }
      }
    }
  }

  claim every topic in 0..@stances.size {
    if @stances[topic] is :agreed and (old @stances)[topic] is not :agreed {
      agreed = Term { topic, rung: @standing[topic] }
      positions.any(heard => heard.topic == topic and @names(heard.ask, agreed))
        or (old @offers).any(offer => offer.is_about(topic) and offer.is_accepted_in(reply))
    }
  }

  // The supplier's last word on each topic is recorded.
  claim if succeeds {
    every index, heard in positions {
      @has_heard(heard)
        or any later in index + 1..positions.size { positions[later].topic == heard.topic }
    }
  }

  // Wording that's only near a rung isn't taken until the reviewer says which it is, and they're
  // asked about no other.
  claim if succeeds {
    every heard in positions { not @is_in_doubt(heard) }
  }

  claim if fails :near_wording(term) {
    any heard in positions { heard.topic == term.topic and @is_in_doubt(heard) }
  }

  // The offers that aren't answered stay out, and no other joins them.
  claim if succeeds and any offer in old @offers { offer.is_left_out_of(reply) } {
    every offer: Offer {
      @offers.has(offer) == ((old @offers).has(offer) and offer.is_left_out_of(reply))
    }
  }

  // An answer to all that's out is always taken.
  claim if not old @is_abandoned and not (old @offers).is_empty() and reply is some(:to_all(_)) {
    if positions.is_empty() { succeeds }
  }

  @check_open()
  @check_answers(reply, positions)
  @apply_answers(reply)
  @hear_all(positions)
  @keep_or_choose_offers()
}

// For when the reviewer has seen the withdrawn offers.
pub fn Negotiation.clear_withdrawn(edit self) { @withdrawn = [] }

// Each answer needs an offer. Only a markup's offers may be left out, and then the round has to say
// nothing about their topics.
fn Negotiation.check_answers(self, reply: Reply?, positions: [Heard]) {
  claim if succeeds {
    every offer in @offers {
      if outcome(reply, offer) is none {
        offer.is_left_out_of(reply) and every heard in positions { not offer.is_about(heard.topic) }
      }
    }
  }

  claim if reply is some(:to_all(_)) and not @offers.is_empty() { succeeds }

  match reply {
    some(:to_all(_)) => if @offers.is_empty() { fail Refusal.no_offer }
    some(:by_topic(answers)) => for topic, _ in answers {
      if is_free(@offers, topic) { fail Refusal.no_offer_on(topic) }
    }
    none => {}
  }

  for offer in @offers {
    if outcome(reply, offer) is not none { continue }
    if @pace is :clause { fail Refusal.answer_needed }
    if offer is :trade(give, get) {
      if answer_on(reply, give.topic) is not none { fail Refusal.answer_needed_on(get.topic) }
      if answer_on(reply, get.topic) is not none { fail Refusal.answer_needed_on(give.topic) }
    }

    if positions.first_where(heard => offer.is_about(heard.topic)) is some(heard) {
      fail Refusal.answer_needed_on(heard.topic)
    }
  }
}

fn Negotiation.apply_answers(edit self, reply: Reply?) {
  claim @follows_from(old self, reply, old @offers)

  spec was = self
  for done, offer in copy @offers {
    invariant @follows_from(was, reply, was.offers[..done])
    invariant every later in done..was.offers.size { @offers.has(was.offers[later]) }
    invariant @playbook == was.playbook and @allowance == was.allowance and @pace == was.pace
    invariant @withdrawn == was.withdrawn
    invariant if was.misses_no_rung() { @misses_no_rung() }
    invariant changes.keeps_the_past(was, self)

    match outcome(reply, offer) {
      some(:accepted) => @accept(offer)
      some(:rejected) => @reject(offer)
      none => {}
    }
  }
}

// Whether this is `was` with the reply applied to the offers in `done`, and nothing else.
spec fn Negotiation.follows_from(self, was: Negotiation, reply: Reply?, done: [Offer]) -> Bool {
  @is_abandoned == was.is_abandoned
    and @stances.size == was.stances.size
    and (every offer in @offers { was.offers.has(offer) })
    and (every offer in done {
      match outcome(reply, offer) {
        some(:accepted) => not @offers.has(offer)
          and every term in offer.terms() { @has_agreed(term) }
        some(:rejected) => @rejected.has(offer)
        none => @offers.has(offer)
      }
    })
    and (every offer in @rejected {
      was.rejected.has(offer) or (done.has(offer) and outcome(reply, offer) == :rejected)
    })
    and (every topic in 0..@standing.size {
      @standing[topic] == was.standing[topic] or any offer in done {
        offer.concession() == Term { topic, rung: @standing[topic] }
          and (outcome(reply, offer) == :accepted
            or (offer is :counter(_) and outcome(reply, offer) == :rejected))
      }
    })
    and every topic, stance in @stances {
      stance is not :agreed
        or was.stances[topic] is :agreed
        or any offer in done { offer.is_about(topic) and outcome(reply, offer) == :accepted }
    }
}

fn Negotiation.accept(edit self, offer: Offer) {
  proved require @offers.has(offer)

  @offers.retain(out => out != offer)
  term = offer.concession()
  @standing[term.topic] = term.rung
  @stances[term.topic] = :agreed
  if offer is :trade(_, get) { @stances[get.topic] = :agreed }
  proof the_rest_fit(old self, @standing, @offers)
}

fn Negotiation.reject(edit self, offer: Offer) {
  proved require @offers.has(offer)

  @offers.retain(out => out != offer)
  @rejected.push(offer)
  match offer {
    :counter(term) => {
      @standing[term.topic] = term.rung

      // If they turned down the very rung that they'd asked for, we no longer know what they want.
      if @stances[term.topic] == :asks(term.rung) { @stances[term.topic] = :unheard }
    }
    :trade(_, _) => {}  // Its concession lapses, so we stand where we stood.
  }

  proof the_rest_fit(old self, @standing, @offers)
}

fn Negotiation.hear_all(edit self, positions: [Heard]) {
  proved require every heard in positions { is_free(@offers, heard.topic) }
  claim @offers == old @offers and @rejected == old @rejected and @is_abandoned == old @is_abandoned
  claim every topic in 0..@standing.size { @standing[topic] <= (old @standing)[topic] }
  claim if positions.is_empty() { succeeds }
  claim every topic in 0..@stances.size {
    if @stances[topic] is :agreed and (old @stances)[topic] is not :agreed {
      agreed = Term { topic, rung: @standing[topic] }
      positions.any(heard => heard.topic == topic and @names(heard.ask, agreed))
    }
  }

  claim if succeeds {
    every index, heard in positions {
      @has_heard(heard)
        or any later in index + 1..positions.size { positions[later].topic == heard.topic }
    }
  }

  claim if succeeds {
    every heard in positions { not @is_in_doubt(heard) }
  }

  claim if fails :near_wording(term) {
    any heard in positions { heard.topic == term.topic and @is_in_doubt(heard) }
  }

  spec was = self
  for done, heard in positions {
    invariant @offers == was.offers and @playbook == was.playbook
    invariant every earlier in positions[..done] { not was.is_in_doubt(earlier) }

    @hear(heard)
  }
}

fn Negotiation.hear(edit self, heard: Heard) {
  proved require is_free(@offers, heard.topic)
  claim @offers == old @offers
  claim every topic in 0..@standing.size { @standing[topic] <= (old @standing)[topic] }
  claim if succeeds { @has_heard(heard) and not @is_in_doubt(heard) }
  claim if fails :near_wording(term) { heard.topic == term.topic and @is_in_doubt(heard) }

  topic = heard.topic
  if topic >= @stances.size { fail Refusal.not_on_ladder }
  ladder = @playbook.topics[topic].ladder
  ask = heard.ask.placed_on(ladder)
  if ask is :wording(wording)
      and not heard.off_ladder
      and repeats.rung_near(ladder, wording) is some(rung) {
    fail Refusal.near_wording(Term { topic, rung })
  }

  if @stances[topic] is :agreed {
    if ask == :rung(@standing[topic]) { return }
    fail Refusal.already_agreed
  }

  match ask {
    :wording(wording) => @stances[topic] = :off_ladder(wording)
    :rung(rung) if rung >= ladder.size => fail Refusal.not_on_ladder
    :rung(rung) if rung > @standing[topic] => @stances[topic] = :asks(rung)
    :rung(rung) => {
      // They ask for no more than we've already put on the table.
      proof the_rest_fit(self, @standing.with_item_at(topic, rung), @offers)
      @standing[topic] = rung
      @stances[topic] = :agreed
    }
  }
}

// To ask for a rung's wording is to ask for that rung.
fn Ask.placed_on(self, ladder: [Position]) -> Ask {
  if self is :wording(wording) and repeats.rung_of(ladder, wording) is some(rung) {
    return :rung(rung)
  }

  self
}

// Counsel's rulings. An offer that's out stays out if it still fits, since the supplier may already
// have it.

// The allowance can't go below the risk that we're already committed to.
pub fn Negotiation.set_allowance(edit self, allowance: Points) {
  claim if succeeds {
    (old self).is_open() and @allowance == allowance and @misses_no_move()
  }

  claim if (old self).is_open() and @playbook.exact_risk(@standing) <= allowance { succeeds }
  claim if not (old @offers).is_empty() and all_fit(@playbook, @standing, old @offers, allowance) {
    @offers == old @offers
  }

  // The reviewer is told of each offer that's no longer out, and of no other.
  claim every offer in old @offers { @offers.has(offer) or @withdrawn.has(offer) }
  claim every offer in @withdrawn { (old @withdrawn).has(offer) or (old @offers).has(offer) }

  // While any of the offers still fits, no new one goes out.
  claim if any offer in old @offers { @can_afford(offer.concession()) } {
    not @offers.is_empty() and every offer in @offers { (old @offers).has(offer) }
  }

  @check_open()
  if @risk() > allowance { fail Refusal.allowance_too_low(@risk()) }
  kept = @offers_within(allowance)
  @withdrawn.append(@offers.filter(offer => not kept.has(offer)))
  @offers = kept
  @allowance = allowance
  @keep_or_choose_offers()
}

// Goes through the offers in order, and keeps each that fits with those kept before it.
fn Negotiation.offers_within(self, allowance: Points) -> List<Offer> {
  proved require @playbook.fits(@standing, allowance)
  claim are_apart(result) and result.size <= @offers.size
  claim every offer in result { @offers.has(offer) }
  claim all_fit(@playbook, @standing, result, allowance)
  claim if all_fit(@playbook, @standing, @offers, allowance) { result == @offers }
  claim if result.is_empty() {
    every offer in @offers { not @fits_alone(offer, allowance) }
  }

  var kept = List<Offer>()
  prove with_offers(@standing, kept) == @standing
  for done, offer in @offers {
    invariant are_apart(kept) and kept.size <= done
    invariant every one in kept { @offers[..done].has(one) }
    invariant all_fit(@playbook, @standing, kept, allowance)
    invariant if all_fit(@playbook, @standing, @offers, allowance) { kept == @offers[..done] }
    invariant if kept.is_empty() {
      every one in @offers[..done] { not @fits_alone(one, allowance) }
    }

    kept.push(offer)
    prove if all_fit(@playbook, @standing, @offers, allowance) {
      @playbook.exact_risk(with_offers(@standing, kept)) <= allowance
    } by {
      less_fits(@playbook, @standing, @offers, with_offers(@standing, kept), allowance)
    }

    spec term = offer.concession()
    prove if kept.size == 1 {
      with_offers(@standing, kept) == @standing.with_item_at(term.topic, term.rung)
    }

    if @risk_if_accepted(kept) > allowance { _ = kept.pop() }
  }

  kept
}

spec fn Negotiation.fits_alone(self, offer: Offer, allowance: Int) -> Bool {
  term = offer.concession()
  term.topic < @standing.size
    and @playbook.exact_risk(@standing.with_item_at(term.topic, term.rung)) <= allowance
}

// Adds a rung to the bottom of a ladder, for this negotiation alone.
pub fn Negotiation.add_fallback(edit self, topic: Size, take position: Position) {
  claim if succeeds { (old self).is_open() and @misses_no_move() }
  claim if not (old @offers).is_empty() { @offers == old @offers }

  // The rung is as counsel wrote it, and no other ladder changes.
  claim if succeeds {
    every index, was in old @playbook.topics {
      @playbook.topics[index].ladder
        == if index == topic { was.ladder + [old position] } else { was.ladder }
    }
  }

  @check_open()
  if topic >= @stances.size { fail Refusal.not_on_ladder }
  if @stances[topic] is :agreed { fail Refusal.already_agreed }
  if repeats.rung_of(@playbook.topics[topic].ladder, position.wording) is not none {
    fail Refusal.repeated_wording
  }

  @playbook = @playbook.with_fallback(topic, position) else fail Refusal.fallback_does_not_fit
  proof new_rungs_rescore_nothing(old @playbook, @playbook, @standing)

  // The fallback may be just what the supplier has been asking for.
  ladder = @playbook.topics[topic].ladder
  if @stances[topic] is :off_ladder(theirs) and repeats.rung_of(ladder, theirs) == ladder.size - 1 {
    @stances[topic] = :asks(ladder.size - 1)
  }

  @keep_or_choose_offers()
}

// Removes the marks from a ladder, for this negotiation alone.
pub fn Negotiation.release(edit self, topic: Size) {
  claim succeeds
    == ((old self).is_open()
      and (old @stances).get(topic) is some(stance)
      and stance is not :agreed
      and (old self).is_held_back(Term { topic, rung: max_rungs }))
  claim if succeeds {
    @playbook.is_released_from(old @playbook, topic) and @misses_no_move()
  } else {
    @playbook == old @playbook
  }

  claim if not (old @offers).is_empty() { @offers == old @offers }

  @check_open()
  if topic >= @stances.size { fail Refusal.not_on_ladder }
  if @stances[topic] is :agreed { fail Refusal.already_agreed }
  if not @playbook.topics[topic].ladder.any(position => position.trade_only) {
    fail Refusal.not_marked
  }

  @playbook = @playbook.without_marks(topic)
  proof a_release_rescores_nothing(old @playbook, @playbook, topic, @standing)
  proof a_release_rescores_nothing(old @playbook, @playbook, topic, with_offers(@standing, @offers))
  @keep_or_choose_offers()
}

pub fn Negotiation.abandon(edit self) {
  claim if succeeds { (old self).is_open() and @is_abandoned }

  @check_open()
  @offers = []
  @is_abandoned = true
}

fn Negotiation.keep_or_choose_offers(edit self) {
  claim @misses_no_move()

  if not @offers.is_empty() { return }
  offers = strategy.choose_offers(self)
  @withdrawn.retain(offer => not offers.has(offer))
  @offers = offers
}
