// The negotiation sheet: the whole contract in one place.
import json { Json }
import ./briefing { Briefing, Rung }
import ./history { OfferJson, offer_json }
import ./matter { Matter }
import ./negotiation { Negotiation }
import ./playbook_json { CombinationJson, combination_json }

// The risks of each topic's `ours` and the `penalties` add up to the briefing's `risk`.
pub data Sheet is Json {
  briefing: Briefing,
  topics: List<SheetTopic>,
  penalties: List<CombinationJson>,
  rejected_offers: List<OfferJson>,
}

// `ours` is the rung that was agreed, or else the one where we stand. `theirs` is left out until
// the supplier has been heard.
pub data SheetTopic {
  topic: Text,
  is_agreed: Bool,
  ours: Rung,
  theirs: Demand?,
  ladder: List<Rung>,
}

// Wording that's off the ladder has no rung.
pub data Demand { rung: Int?, wording: Text }

pub fn Sheet.of(id: Str, matter: Matter) -> Sheet {
  deal = matter.deal
  topics = deal.playbook.topics
  due = deal.playbook.combinations.filter(combination => combination.applies_to(deal.standing))
  Sheet {
    briefing: Briefing.of(id, matter),
    topics: List.filled_by(topics.size, topic => sheet_topic(deal, topic)),
    penalties: due.map(combination => combination_json(topics, combination)),
    rejected_offers: deal.rejected.map(offer => offer_json(topics, offer)),
  }
}

fn sheet_topic(deal: Negotiation, topic: Size) -> SheetTopic {
  ladder = briefing.rungs(deal, topic)
  ours = ladder[deal.standing[topic]]
  theirs: Demand? = match deal.stances[topic] {
    :unheard => none
    :asks(rung) => Demand { rung, wording: ladder[rung].wording }
    :off_ladder(wording) => Demand { rung: none, wording }
    :agreed => Demand { rung: ours.rung, wording: ours.wording }
  }

  is_agreed = deal.stances[topic] is :agreed
  SheetTopic { topic: deal.playbook.topics[topic].name, is_agreed, ours, theirs, ladder }
}
