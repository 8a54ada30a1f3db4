// The negotiation sheet: the whole contract in one place.
import json { Json }
import ./briefing { Briefing, Rung, describes }
import ./history { OfferJson, offers_json }
import ./matter { Matter }
import ./negotiation { Negotiation }
import ./playbook { penalty_for, points_at }
import ./playbook_json { CombinationJson, combination_json }

// The risks of each topic's `ours` and the `penalties` add up to the briefing's `risk`.
pub data Sheet is Json {
  briefing: Briefing,
  topics: List<SheetTopic>,
  penalties: List<CombinationJson>,
  rejected_offers: List<OfferJson>,
}

// `ours` is the rung that was agreed, or else the one where we stand. `theirs` is left out until
// the supplier has been heard.
pub data SheetTopic {
  topic: Text,
  is_agreed: Bool,
  ours: Rung,
  theirs: Demand?,
  ladder: List<Rung>,
}

// Wording that's off the ladder has no rung.
pub data Demand { rung: Int?, wording: Text }

pub fn Sheet.of(id: Str, matter: Matter) -> Sheet {
  claim describes(result.briefing.next, matter.deal)
  claim result.topics.size == matter.deal.standing.size
    and every topic, shown in result.topics { shows_topic(shown, matter.deal, topic) }

  // The lines add up to the risk that we're committed to.
  claim result.briefing.risk == matter.deal.playbook.exact_risk(matter.deal.standing)
  claim result.topics.sum(shown => shown.ours.risk) + result.penalties.sum(due => due.penalty)
    == result.briefing.risk

  deal = matter.deal
  Sheet {
    briefing: Briefing.of(id, matter),
    topics: sheet_topics(deal),
    penalties: due_penalties(deal),
    rejected_offers: offers_json(deal.playbook.topics, deal.rejected),
  }
}

fn due_penalties(deal: Negotiation) -> List<CombinationJson> {
  claim result.sum(due => due.penalty)
    == deal.playbook.combinations.sum(combination => penalty_for(combination, deal.standing))

  var penalties = List<CombinationJson>()
  for combination in deal.playbook.combinations {
    if combination.applies_to(deal.standing) {
      penalties.push(combination_json(deal.playbook.topics, combination))
    }
  }

  penalties
}

fn sheet_topics(deal: Negotiation) -> List<SheetTopic> {
  claim result.size == deal.standing.size
  claim every topic, shown in result { shows_topic(shown, deal, topic) }
  claim result.sum(shown => shown.ours.risk) == range_list(0, result.size)
    .sum(topic => points_at(deal.playbook.topics, deal.standing, topic))

  List.filled_by(deal.standing.size, topic => sheet_topic(deal, topic))
}

// Whether the line has the rung where we stand, and is marked as agreed only if it is.
pub spec fn shows_topic(shown: SheetTopic, deal: Negotiation, topic: Size) -> Bool {
  deal.playbook.topics.get(topic) is some(written)
    and deal.standing.get(topic) is some(rung)
    and written.ladder.get(rung) is some(position)
    and shown.topic == written.name
    and shown.ours.rung == rung
    and shown.ours.wording == position.wording
    and shown.ours.risk == position.risk
    and shown.is_agreed == (deal.stances.get(topic) == :agreed)
}

fn sheet_topic(deal: Negotiation, topic: Size) -> SheetTopic {
  claim shows_topic(result, deal, topic)

  ladder = briefing.rungs(deal, topic)
  ours = ladder[deal.standing[topic]]
  theirs: Demand? = match deal.stances[topic] {
    :unheard => none
    :asks(rung) => Demand { rung, wording: ladder[rung].wording }
    :off_ladder(wording) => Demand { rung: none, wording }
    :agreed => Demand { rung: ours.rung, wording: ours.wording }
  }

  is_agreed = deal.stances[topic] is :agreed
  SheetTopic { topic: deal.playbook.topics[topic].name, is_agreed, ours, theirs, ladder }
}
