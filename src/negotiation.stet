// One contract's negotiation: where each topic stands, and how a round moves it on.
import server/store
import ./playbook { Playbook, Points, Position, Term, Wording }
import ./strategy

// Where the supplier stands on a topic. Wording that's off the ladder is worse than every rung.
pub type Stance = unheard | asks(Size) | off_ladder(Wording) | agreed

// A trade gives a fallback on one topic, only if the supplier takes our position on another.
pub type Offer = counter(Term) | trade(give: Term, get: Term)
pub type Answer = accepted | rejected

// A position of the supplier's, as the reviewer records it.
pub type Ask = rung(Size) | wording(Wording)
pub data Heard { topic: Size, ask: Ask }

// What the reviewer is to do next.
pub type Next = review(Size) | propose(Offer) | ask_counsel | sign | walk_away

pub type Refusal =
  | closed
  | answer_needed
  | no_offer
  | not_on_ladder
  | already_agreed
  | fallback_does_not_fit
  | allowance_too_low(Int)  // It holds the least that would do.

// `standing` is the package that we're committed to. For each topic it has the rung that was
// agreed, or else the furthest one that we've offered outright.
pub type Negotiation {
  pub readonly playbook: Playbook,
  pub readonly allowance: Points,
  pub readonly standing: List<Size>,
  pub readonly stances: List<Stance>,
  pub readonly offer: Offer? = none,
  pub readonly rejected: List<Offer> = [],
  pub readonly is_abandoned: Bool = false,
}

pub Negotiation is store.Row

pub fn Negotiation.new(take playbook: Playbook, allowance: Points) -> Negotiation {
  standing = playbook.preferred_package()
  risk = playbook.risk(standing)
  if risk > allowance { fail Refusal.allowance_too_low(risk) }

  stances = List.filled(standing.size, Stance.unheard)
  Negotiation { playbook, allowance, standing, stances }
}

// The term that the offer would commit us to.
pub fn Offer.concession(self) -> Term {
  match self {
    :counter(term) => term
    :trade(give, _) => give
  }
}

// The whole contract as it would stand with this term in it.
pub fn Negotiation.package_with(self, term: Term) -> List<Size> {
  var package = copy @standing
  package[term.topic] = term.rung
  package
}

pub fn Negotiation.risk_with(self, term: Term) -> Int { @playbook.risk(@package_with(term)) }

pub fn Negotiation.risk(self) -> Int { @playbook.risk(@standing) }

pub fn Negotiation.next(self) -> Next {
  if @is_abandoned { return :walk_away }
  if @offer is some(offer) { return :propose(offer) }
  if @stances.find(:unheard) is some(topic) { return :review(topic) }
  if @stances.all(stance => stance is :agreed) { :sign } else { :ask_counsel }
}

fn Negotiation.check_open(self) {
  if @next() is :sign | :walk_away { fail Refusal.closed }
}

// Records the supplier's answer to the offer that's out, and then any positions that they stated.
// A round that's refused may have been partly applied, so the caller discards the negotiation.
pub fn Negotiation.record_round(edit self, answer: Answer?, positions: [Heard]) {
  @check_open()
  match (@offer, answer) {
    (some(offer), some(:accepted)) => @accept(offer)
    (some(offer), some(:rejected)) => @reject(offer)
    (some(_), none) => fail Refusal.answer_needed
    (none, some(_)) => fail Refusal.no_offer
    (none, none) => {}
  }

  for heard in positions { @hear(heard) }
  @offer = strategy.choose_offer(self)
}

fn Negotiation.accept(edit self, offer: Offer) {
  @offer = none
  term = offer.concession()
  @standing[term.topic] = term.rung
  @stances[term.topic] = :agreed
  if offer is :trade(_, get) { @stances[get.topic] = :agreed }
}

fn Negotiation.reject(edit self, offer: Offer) {
  @offer = none
  @rejected.push(offer)
  match offer {
    :counter(term) => {
      @standing[term.topic] = term.rung

      // If they turned down the very rung that they'd asked for, we no longer know what they want.
      if @stances[term.topic] == :asks(term.rung) { @stances[term.topic] = :unheard }
    }
    :trade(_, _) => {}  // Its concession lapses, so we stand where we stood.
  }
}

fn Negotiation.hear(edit self, heard: Heard) {
  topic = heard.topic
  if topic >= @stances.size { fail Refusal.not_on_ladder }
  if @stances[topic] is :agreed {
    if heard.ask == :rung(@standing[topic]) { return }
    fail Refusal.already_agreed
  }

  match heard.ask {
    :wording(wording) => @stances[topic] = :off_ladder(wording)
    :rung(rung) if rung >= @playbook.topics[topic].ladder.size => fail Refusal.not_on_ladder
    :rung(rung) if rung > @standing[topic] => @stances[topic] = :asks(rung)
    :rung(rung) => {
      // They ask for no more than we've already put on the table.
      @standing[topic] = rung
      @stances[topic] = :agreed
    }
  }
}

// Counsel's rulings. An offer that's out stays out if it still fits, since the supplier may already
// have it.

// The allowance can't go below the risk that we're already committed to.
pub fn Negotiation.set_allowance(edit self, allowance: Points) {
  @check_open()
  if @risk() > allowance { fail Refusal.allowance_too_low(@risk()) }
  if @offer is some(offer) and @risk_with(offer.concession()) > allowance { @offer = none }
  @allowance = allowance
  @keep_or_choose_offer()
}

// Adds a rung to the bottom of a ladder, for this negotiation alone.
pub fn Negotiation.add_fallback(edit self, topic: Size, take position: Position) {
  @check_open()
  if topic >= @stances.size { fail Refusal.not_on_ladder }
  if @stances[topic] is :agreed { fail Refusal.already_agreed }
  @playbook = @playbook.with_fallback(topic, position) else fail Refusal.fallback_does_not_fit
  @keep_or_choose_offer()
}

pub fn Negotiation.abandon(edit self) {
  @check_open()
  @offer = none
  @is_abandoned = true
}

fn Negotiation.keep_or_choose_offer(edit self) {
  if @offer is none { @offer = strategy.choose_offer(self) }
}
