// The routes with which counsel answers a negotiation that's stuck, or steps into one that isn't.
import error
import json { Json }
import server/http { Request, Response, Staff }
import server/saved_state { Tx }
import server/verbs { Verbs }
import ./access
import ./history { Allowance, Assignment, Event, Fallback, Release, offers_json }
import ./matter { Matter }
import ./negotiation { Refusal }
import ./playbook { Name, Points, Position, Wording }
import ./state { State, database }
import ./topic_names { TopicNames }
import ./turns

pub fn add_routes(edit router: http.Router<Text>) {
  router.write("PUT /negotiations/:id/allowance", set_allowance)
  router.write("POST /negotiations/:id/fallbacks", add_fallback)
  router.write("POST /negotiations/:id/releases", release)
  router.write("PUT /negotiations/:id/reviewer", reassign)
  router.with(http.Options { ignores_unknown_names: true }, group => {
    group.write("POST /negotiations/:id/walk-away", walk_away)
  })
}

// Makes a ruling as the matter's next turn. `turn` is the one that counsel saw, if they named it.
fn rule(
  edit state: State,
  tx: Tx,
  id: Str,
  turn: Size?,
  ruling: fn(edit Matter) -> Event fails Refusal | error.Error,
) -> Response {
  claim before turns.save(_, _, _, _, _) {
    last access.matter_to_change returned was and (turn is none or turn == was.turn)
  }

  turns.take_turn(edit state, tx, id, matter => {
    if turn is some(seen) { turns.check_turn(matter, seen) }
    ruling(edit matter)
  })
}

data NewAllowance is Json { turn: Size? = none, allowance: Points }

fn set_allowance(counsel: Staff<Text>, request: Request, id: Str, sent: NewAllowance) -> Response {
  database.write(request, counsel, (state, tx) => {
    rule(edit state, tx, id, sent.turn, matter => {
      taken_back = matter.deal.set_allowance(sent.allowance)
      withdrawn = offers_json(matter.deal.playbook.topics, taken_back)
      Event.allowance_set(Allowance { allowance: sent.allowance, withdrawn })
    })
  })
}

data NewFallback is Json {
  turn: Size? = none,
  topic: Name,
  wording: Wording,
  risk: Points,
  trade_only: Bool = false,
}

fn add_fallback(counsel: Staff<Text>, request: Request, id: Str, sent: NewFallback) -> Response {
  database.write(request, counsel, (state, tx) => {
    rule(edit state, tx, id, sent.turn, matter => {
      topic = TopicNames(matter.deal.playbook.topics).index_of(sent.topic, "topic")
      NewFallback { wording, risk, trade_only, .. } = sent
      matter.deal.add_fallback(topic, Position { wording, risk, trade_only })
      Event.fallback_added(Fallback { topic: sent.topic, wording, risk, trade_only })
    })
  })
}

data NewRelease is Json { turn: Size? = none, topic: Name }

fn release(counsel: Staff<Text>, request: Request, id: Str, sent: NewRelease) -> Response {
  database.write(request, counsel, (state, tx) => {
    rule(edit state, tx, id, sent.turn, matter => {
      topic = TopicNames(matter.deal.playbook.topics).index_of(sent.topic, "topic")
      matter.deal.release(topic)
      Event.released(Release { topic: matter.deal.playbook.topics[topic].name })
    })
  })
}

// The allowance is required, so that a junior never inherits a senior's by accident.
data Handover is Json { turn: Size? = none, reviewer: Text, allowance: Points }

fn reassign(counsel: Staff<Text>, request: Request, id: Str, sent: Handover) -> Response {
  database.write(request, counsel, (state, tx) => {
    reviewer = access.active_person(tx, sent.reviewer)

    // Otherwise the former reviewer could still get a briefing, by repeating an old request.
    if state.matters.get(id) is some(stored) { tx.withhold_stored_responses(stored.owner) }

    rule(edit state, tx, id, sent.turn, matter => {
      taken_back = matter.deal.set_allowance(sent.allowance)
      withdrawn = offers_json(matter.deal.playbook.topics, taken_back)
      matter.reviewer_id = reviewer.id
      matter.reviewer_name = reviewer.name
      Event.reassigned(Assignment { reviewer: reviewer.name, allowance: sent.allowance, withdrawn })
    })
  })
}

data Ending is Json { turn: Size? = none }

// It needs no body, and reads nothing from one but its turn.
fn walk_away(
  counsel: Staff<Text>,
  request: Request,
  id: Str,
  body: http.Body,
  sent: http.Later<Ending>,
) -> Response {
  turn = if body.bytes.trim().is_empty() { none } else { sent.read().turn }
  database.write(request, counsel, (state, tx) => {
    rule(edit state, tx, id, turn, matter => {
      matter.deal.abandon()
      Event.walked_away
    })
  })
}
