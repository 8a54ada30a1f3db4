// The record of who did what in a negotiation. Entries are sent to clients as they're stored.
import json { Json }
import ./negotiation { Negotiation }
import ./offers { Answer, Offer, Reply, outcome }
import ./playbook { Name, Points, Topic, Wording }
import ./playbook_json { TermJson, term_json }

// `turn` is the one that this entry led to.
pub data Entry is Json { turn: Int, at: Moment, by: Text, event: Event }

pub type Event =
  | opened(Assignment)
  | round(Round)
  | allowance_set(Allowance)
  | fallback_added(Fallback)
  | reassigned(Assignment)
  | walked_away
  | released(Release)

pub Event is Json { tag = :member("type") }

// `withdrawn` has the offers that this allowance took back.
pub data Assignment { reviewer: Text, allowance: Points, withdrawn: List<OfferJson> = [] }
pub Assignment is Json { omits_defaults = true }

pub data Allowance { allowance: Points, withdrawn: List<OfferJson> = [] }
pub Allowance is Json { omits_defaults = true }

pub data Release is Json { topic: Name }

pub data Fallback { topic: Name, wording: Wording, risk: Points, trade_only: Bool = false }
pub Fallback is Json { omits_defaults = true }

// At the clause pace, `offer` is the one that `answer` answers. A markup's round has `answered`
// in their place.
pub data Round {
  offer: OfferJson?,
  answer: Answer?,
  answered: List<AnsweredOffer>? = none,
  positions: List<PositionJson>,
}

pub data AnsweredOffer { offer: OfferJson, outcome: Answer }

// A supplier's position is a rung of the ladder, or else their own wording.
pub data PositionJson { topic: Name, rung: Size? = none, wording: Wording? = none }

// Only a trade has a `get`.
pub data OfferJson is Json { give: TermJson, get: TermJson? = none }

fn offer_json(topics: [Topic], offer: Offer) -> OfferJson {
  match offer {
    :counter(term) => OfferJson { give: term_json(topics, term) }
    :trade(give, get) => OfferJson { give: term_json(topics, give), get: term_json(topics, get) }
  }
}

pub fn offers_json(topics: [Topic], offers: [Offer]) -> List<OfferJson> {
  offers.map(offer => offer_json(topics, offer))
}

// `deal` is as it was before the round.
pub fn Round.of(deal: Negotiation, reply: Reply?, take positions: List<PositionJson>) -> Round {
  answered = deal.offers.filter_map(offer => {
    AnsweredOffer {
      offer: offer_json(deal.playbook.topics, offer),
      outcome: try outcome(reply, offer),
    }
  })

  match deal.pace {
    :clause => {
      Round { offer: answered.first()?.offer, answer: answered.first()?.outcome, positions }
    }
    :markup => Round { offer: none, answer: none, answered, positions }
  }
}
