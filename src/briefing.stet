// Tells the reviewer what to do next.
import json { Json }
import ./matter { Matter, Status }
import ./negotiation { Negotiation, Offer }
import ./playbook { Term }
import ./strategy

// `risk` is that of the package that we're already committed to.
pub data Briefing is Json {
  id: Text,
  supplier: Text,
  reviewer: Text,
  turn: Int,
  status: Status,
  allowance: Int,
  risk: Int,
  next: Action,
}

pub type Action =
  | review(Review)
  | counteroffer(Counteroffer)
  | trade(Trade)
  | ask_counsel(Question)
  | sign
  | walk_away

pub Action is Json { tag = :member("action") }

pub data Rung is Json { rung: Int, wording: Text, risk: Int }
pub data Clause { topic: Text, rung: Int, wording: Text }

pub data Review { topic: Text, ladder: List<Rung> }

// `package_risk` is that of the whole contract, if the offer is accepted.
pub data Counteroffer { offer: Clause, package_risk: Int }
pub data Trade { give: Clause, get: Clause, package_risk: Int }

pub data Question { stuck: List<StuckTopic> }

// `allowance_needed` is for the topic's next fallback, and is left out if there isn't one.
pub data StuckTopic { topic: Text, reason: Obstacle, allowance_needed: Int? = none }
pub type Obstacle = over_allowance | no_fallback_left

pub fn Briefing.of(id: Str, matter: Matter) -> Briefing {
  Briefing {
    id,
    supplier: matter.supplier,
    reviewer: matter.reviewer_name,
    turn: matter.turn,
    status: matter.status(),
    allowance: matter.deal.allowance,
    risk: matter.deal.risk(),
    next: next_action(matter.deal),
  }
}

fn next_action(deal: Negotiation) -> Action {
  match deal.next() {
    :review(topic) => {
      :review(Review { topic: deal.playbook.topics[topic].name, ladder: rungs(deal, topic) })
    }
    :propose(offer) => proposal(deal, offer)
    :ask_counsel => :ask_counsel(Question { stuck: stuck_topics(deal) })
    :sign => :sign
    :walk_away => :walk_away
  }
}

pub fn rungs(deal: Negotiation, topic: Size) -> List<Rung> {
  ladder = deal.playbook.topics[topic].ladder
  List.filled_by(ladder.size, rung => {
    Rung { rung, wording: ladder[rung].wording, risk: ladder[rung].risk }
  })
}

fn proposal(deal: Negotiation, offer: Offer) -> Action {
  package_risk = deal.risk_with(offer.concession())
  match offer {
    :counter(term) => :counteroffer(Counteroffer { offer: clause(deal, term), package_risk })
    :trade(give, get) => {
      :trade(Trade { give: clause(deal, give), get: clause(deal, get), package_risk })
    }
  }
}

fn clause(deal: Negotiation, term: Term) -> Clause {
  topic = deal.playbook.topics[term.topic]
  Clause { topic: topic.name, rung: term.rung, wording: topic.ladder[term.rung].wording }
}

fn stuck_topics(deal: Negotiation) -> List<StuckTopic> {
  var stuck = List<StuckTopic>()
  for index, topic in deal.playbook.topics {
    if deal.stances[index] is :agreed { continue }
    allowance_needed = strategy.next_fallback(deal, index).map(term => deal.risk_with(term))
    reason: Obstacle = if allowance_needed is none { :no_fallback_left } else { :over_allowance }
    stuck.push(StuckTopic { topic: topic.name, reason, allowance_needed })
  }

  stuck
}
