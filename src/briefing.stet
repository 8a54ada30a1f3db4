// Tells the reviewer what to do next.
import json { Json }
import ./matter { Matter, Status }
import ./negotiation { Negotiation, Pace }
import ./offers { Offer }
import ./packages { with_offers }
import ./playbook { Position, Term }
import ./strategy

// `risk` is that of the package that we're already committed to. The fields are read-only, so that
// a route can't alter what `Briefing.of` is proved to say.
pub type Briefing {
  pub readonly id: Text,
  pub readonly supplier: Text,
  pub readonly reviewer: Text,
  pub readonly turn: Int,
  pub readonly status: Status,
  pub readonly pace: Pace,
  pub readonly allowance: Int,
  pub readonly risk: Int,
  pub readonly next: Action,
  pub readonly withdrawn: List<ListedOffer>,
}
  // No briefing shows a risk that's over its allowance.
  claim @risk <= @allowance
  claim if @next is :counteroffer(counter) { counter.package_risk <= @allowance }
  claim if @next is :trade(trade) { trade.package_risk <= @allowance }
  claim if @next is :markup(markup) { markup.package_risk <= @allowance }

pub Briefing is Json

pub type Action =
  | review(Review)
  | counteroffer(Counteroffer)
  | trade(Trade)
  | markup(Markup)
  | ask_counsel(Question)
  | sign
  | walk_away

pub Action is Json { tag = :member("action") }

pub data Rung { rung: Int, wording: Text, risk: Int, trade_only: Bool = false }
pub Rung is Json { omits_defaults = true }

pub data Clause { topic: Text, rung: Int, wording: Text }

pub data Review { topic: Text, ladder: List<Rung> }

// `package_risk` is that of the whole contract, if the offer is accepted.
pub data Counteroffer { offer: Clause, package_risk: Int }
pub data Trade { give: Clause, get: Clause, package_risk: Int }

// Its `package_risk` is for all of its offers together.
pub data Markup { offers: List<ListedOffer>, package_risk: Int }

// An offer in a list is written as it is alone, but without a risk of its own.
pub type ListedOffer = counteroffer(ListedCounteroffer) | trade(ListedTrade)

pub ListedOffer is Json { tag = :member("action") }

pub data ListedCounteroffer { offer: Clause }
pub data ListedTrade { give: Clause, get: Clause }

pub data Question { stuck: List<StuckTopic> }

// `allowance_needed` is for the topic's next fallback, and is given only with `over_allowance`.
pub data StuckTopic { topic: Text, reason: Obstacle, allowance_needed: Int? = none }
pub type Obstacle = over_allowance | trade_only | no_fallback_left

pub fn Briefing.of(id: Str, matter: Matter) -> Briefing {
  claim result.turn == matter.turn and result.allowance == matter.deal.allowance
  claim result.pace == matter.deal.pace
  claim result.risk == matter.deal.playbook.exact_risk(matter.deal.standing)
  claim describes(result.next, matter.deal)
  claim lists(result.withdrawn, matter.deal, matter.deal.withdrawn)

  Briefing {
    id,
    supplier: matter.supplier,
    reviewer: matter.reviewer_name,
    turn: matter.turn,
    status: matter.status(),
    pace: matter.deal.pace,
    allowance: matter.deal.allowance,
    risk: matter.deal.risk(),
    next: next_action(matter.deal),
    withdrawn: listed(matter.deal, matter.deal.withdrawn),
  }
}

// Whether the action is the negotiation's next step. An offer has to be the one that's out, which
// is a permitted move, with each half in its place and the risk of the package that it would make.
pub spec fn describes(action: Action, deal: Negotiation) -> Bool {
  match (action, deal.next()) {
    (:counteroffer(shown), :propose([:counter(term)])) =>
      quotes(shown.offer, deal, term) and shown.package_risk == exact_risk_with(deal, term)
    (:trade(shown), :propose([:trade(give, get)])) => quotes(shown.give, deal, give)
      and quotes(shown.get, deal, get)
      and shown.package_risk == exact_risk_with(deal, give)
    (:markup(shown), :propose(offers)) => lists(shown.offers, deal, offers)
      and shown.package_risk == deal.playbook.exact_risk(with_offers(deal.standing, offers))
    (:review(shown), :review(topic)) => deal.playbook.topics.get(topic)?.name == shown.topic
    (:ask_counsel(_), :ask_counsel) | (:sign, :sign) | (:walk_away, :walk_away) => true
    else => false
  }
}

// Whether these very offers are shown, in order, with each half in its place.
pub spec fn lists(shown: [ListedOffer], deal: Negotiation, offers: [Offer]) -> Bool {
  shown.size == offers.size and every index, offer in offers {
    match (shown[index], offer) {
      (:counteroffer(counter), :counter(term)) => quotes(counter.offer, deal, term)
      (:trade(trade), :trade(give, get)) =>
        quotes(trade.give, deal, give) and quotes(trade.get, deal, get)
      else => false
    }
  }
}

spec fn quotes(shown: Clause, deal: Negotiation, term: Term) -> Bool {
  deal.playbook.topics.get(term.topic) is some(topic)
    and shown.topic == topic.name
    and shown.rung == term.rung
    and topic.ladder.get(term.rung)?.wording == shown.wording
}

// What `Negotiation.risk_with` should give. It shares no code with that.
spec fn exact_risk_with(deal: Negotiation, term: Term) -> Int {
  deal.playbook.exact_risk(deal.standing.with_item_at(term.topic, term.rung))
}

fn next_action(deal: Negotiation) -> Action {
  match deal.next() {
    :review(topic) => {
      :review(Review { topic: deal.playbook.topics[topic].name, ladder: rungs(deal, topic) })
    }
    :propose(offers) => match deal.pace {
      :clause => proposal(deal, offers[0])
      :markup => {
        :markup(Markup {
          offers: listed(deal, offers),
          package_risk: deal.risk_if_accepted(offers),
        })
      }
    }
    :ask_counsel => :ask_counsel(Question { stuck: stuck_topics(deal) })
    :sign => :sign
    :walk_away => :walk_away
  }
}

pub fn rungs(deal: Negotiation, topic: Size) -> List<Rung> {
  ladder = deal.playbook.topics[topic].ladder
  List.filled_by(ladder.size, rung => {
    Position { wording, risk, trade_only } = ladder[rung]
    Rung { rung, wording, risk, trade_only }
  })
}

fn proposal(deal: Negotiation, offer: Offer) -> Action {
  package_risk = deal.risk_with(offer.concession())
  match offer {
    :counter(term) => :counteroffer(Counteroffer { offer: clause(deal, term), package_risk })
    :trade(give, get) => {
      :trade(Trade { give: clause(deal, give), get: clause(deal, get), package_risk })
    }
  }
}

fn listed(deal: Negotiation, offers: [Offer]) -> List<ListedOffer> {
  claim lists(result, deal, offers)

  offers.map(offer => match offer {
    :counter(term) => ListedOffer.counteroffer(ListedCounteroffer { offer: clause(deal, term) })
    :trade(give, get) => :trade(ListedTrade { give: clause(deal, give), get: clause(deal, get) })
  })
}

fn clause(deal: Negotiation, term: Term) -> Clause {
  topic = deal.playbook.topics[term.topic]
  Clause { topic: topic.name, rung: term.rung, wording: topic.ladder[term.rung].wording }
}

fn stuck_topics(deal: Negotiation) -> List<StuckTopic> {
  var stuck = List<StuckTopic>()
  for topic, stance in deal.stances {
    if stance is not :agreed { stuck.push(stuck_topic(deal, topic)) }
  }

  stuck
}

fn stuck_topic(deal: Negotiation, index: Size) -> StuckTopic {
  topic = deal.playbook.topics[index].name
  term = strategy.next_fallback(deal, index)
    else return StuckTopic { topic, reason: :no_fallback_left }
  allowance_needed = deal.risk_with(term)
  if allowance_needed <= deal.allowance and deal.playbook.holds_back(term) {
    StuckTopic { topic, reason: :trade_only }
  } else {
    StuckTopic { topic, reason: :over_allowance, allowance_needed }
  }
}
