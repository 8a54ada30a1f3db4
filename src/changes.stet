// How a saved negotiation may change. `State.rules` asks these of every save. They compare two
// values, so they also stop a negotiation from being replaced by a fresh or an earlier one.
import ./history { Event }
import ./matter { Matter }
import ./negotiation { Negotiation }
import ./playbook { Position }

// Whether everything that counsel decides is as it was.
pub fn keeps_rulings(was: Matter, now: Matter) -> Bool {
  now.deal.allowance == was.deal.allowance
    and now.deal.playbook == was.deal.playbook
    and now.deal.is_abandoned == was.deal.is_abandoned
    and now.supplier == was.supplier
    and now.reviewer_id == was.reviewer_id
    and now.reviewer_name == was.reviewer_name
}

pub fn keeps_the_past(was: Negotiation, now: Negotiation) -> Bool {
  keeps_rejections(was, now) and keeps_agreements(was, now) and keeps_rungs(was, now)
}

fn keeps_rejections(was: Negotiation, now: Negotiation) -> Bool {
  now.rejected.first_items(was.rejected.size) == was.rejected
}

fn keeps_agreements(was: Negotiation, now: Negotiation) -> Bool {
  now.stances.size == was.stances.size and every topic, stance in was.stances {
    stance is not :agreed
      or (now.stances[topic] is :agreed and now.standing[topic] == was.standing[topic])
  }
}

// Rejections and agreements are kept as rung numbers, so a rung has to go on meaning the same.
fn keeps_rungs(was: Negotiation, now: Negotiation) -> Bool {
  topics = now.playbook.topics
  now.playbook.combinations == was.playbook.combinations
    and topics.size == was.playbook.topics.size
    and every index, topic in was.playbook.topics {
      topics[index].name == topic.name and keeps_ladder(topic.ladder, topics[index].ladder)
    }
}

// All that can change in a rung is that it loses its mark.
fn keeps_ladder(was: [Position], now: [Position]) -> Bool {
  now.size >= was.size and every rung, position in was {
    now[rung].wording == position.wording
      and now[rung].risk == position.risk
      and (position.trade_only or not now[rung].trade_only)
  }
}

// Whether each offer that was listed as withdrawn still is, or else is out again.
pub fn keeps_withdrawn(was: Negotiation, now: Negotiation) -> Bool {
  was.withdrawn.all(offer => now.withdrawn.has(offer) or now.offers.has(offer))
}

// Whether the tally has grown by just what this turn adds to the history.
pub fn counts_positions(was: Matter, now: Matter, event: Event) -> Bool {
  :round(round) = event else return now.tally == was.tally
  now.tally.positions - was.tally.positions == round.positions.size
    and now.tally.wording_bytes - was.tally.wording_bytes
      == round.positions.sum(position => position.wording?.size else 0)
}

// A negotiation that's over takes no more turns.
pub fn is_next_turn(was: Matter, now: Matter) -> Bool {
  was.deal.is_open() and now.turn - 1 == was.turn
}
