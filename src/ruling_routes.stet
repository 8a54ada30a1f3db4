// The routes with which counsel answers a negotiation that's stuck, or steps into one that isn't.
import json { Json }
import server/http { Request, Response, Staff }
import server/verbs { Verbs }
import ./history { Allowance, Assignment, Event, Fallback, OfferJson, Release, offer_json }
import ./matter_routes { active_person }
import ./negotiation { Negotiation }
import ./playbook { Points, Position }
import ./state { database }
import ./topic_names { TopicNames }
import ./turns

pub fn add_routes(edit router: http.Router<Text>) {
  router.write("PUT /negotiations/:id/allowance", set_allowance)
  router.write("POST /negotiations/:id/fallbacks", add_fallback)
  router.write("POST /negotiations/:id/releases", release)
  router.write("PUT /negotiations/:id/reviewer", reassign)
  router.write("POST /negotiations/:id/walk-away", walk_away)
}

data NewAllowance is Json { allowance: Points }

fn set_allowance(counsel: Staff<Text>, request: Request, id: Str, sent: NewAllowance) -> Response {
  database.write(request, counsel, (state, tx) => {
    turns.take_turn(edit state, tx, id, matter => {
      withdrawn = apply_allowance(edit matter.deal, sent.allowance)
      Event.allowance_set(Allowance { allowance: sent.allowance, withdrawn })
    })
  })
}

// Returns the offers that it withdraws, for the history.
fn apply_allowance(edit deal: Negotiation, allowance: Points) -> List<OfferJson> {
  were_out = copy deal.offers
  deal.set_allowance(allowance)
  withdrawn = were_out.filter(offer => not deal.offers.has(offer))
  withdrawn.map(offer => offer_json(deal.playbook.topics, offer))
}

fn add_fallback(counsel: Staff<Text>, request: Request, id: Str, sent: Fallback) -> Response {
  database.write(request, counsel, (state, tx) => {
    turns.take_turn(edit state, tx, id, matter => {
      topic = TopicNames(matter.deal.playbook.topics).index_of(sent.topic, "topic")
      position = Position { wording: sent.wording, risk: sent.risk, trade_only: sent.trade_only }
      matter.deal.add_fallback(topic, position)
      Event.fallback_added(sent)
    })
  })
}

fn release(counsel: Staff<Text>, request: Request, id: Str, sent: Release) -> Response {
  database.write(request, counsel, (state, tx) => {
    turns.take_turn(edit state, tx, id, matter => {
      topic = TopicNames(matter.deal.playbook.topics).index_of(sent.topic, "topic")
      matter.deal.release(topic)
      Event.released(Release { topic: matter.deal.playbook.topics[topic].name })
    })
  })
}

// The allowance is required, so that a junior never inherits a senior's by accident.
data Handover is Json { reviewer: Text, allowance: Points }

fn reassign(counsel: Staff<Text>, request: Request, id: Str, sent: Handover) -> Response {
  database.write(request, counsel, (state, tx) => {
    reviewer = active_person(tx, sent.reviewer)

    // Otherwise the former reviewer could still get a briefing, by repeating an old request.
    if state.matters.get(id) is some(stored) { tx.withhold_stored_responses(stored.owner) }

    turns.take_turn(edit state, tx, id, matter => {
      withdrawn = apply_allowance(edit matter.deal, sent.allowance)
      matter.reviewer_id = reviewer.id
      matter.reviewer_name = reviewer.name
      Event.reassigned(Assignment { reviewer: reviewer.name, allowance: sent.allowance, withdrawn })
    })
  })
}

fn walk_away(counsel: Staff<Text>, request: Request, id: Str) -> Response {
  database.write(request, counsel, (state, tx) => {
    turns.take_turn(edit state, tx, id, matter => {
      matter.deal.abandon()
      Event.walked_away
    })
  })
}
