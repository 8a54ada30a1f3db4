// Saves a change to a negotiation, together with its entry in the history.
import error
import server/http { Response }
import server/private_rows { Private }
import server/saved_state { Tx }
import ./access
import ./briefing { Briefing }
import ./history { Entry, Event }
import ./matter { Matter }
import ./negotiation { Refusal }
import ./refusals
import ./state { State }

// Makes the change to the caller's matter as its next turn, and responds with what to do next.
pub fn take_turn(
  edit state: State,
  tx: Tx,
  id: Str,
  change: fn(edit Matter) -> Event fails Refusal | error.Error,
) -> Response {
  var matter = access.matter_to_change(state, tx, id)
  event = change(edit matter) catch Refusal(refusal) {
    fail refusals.to_error(refusal, matter.deal.playbook.topics)
  }

  matter.turn += 1
  save(edit state, tx, id, matter, event)
  http.json_of(200, Briefing.of(id, matter))
}

// Refuses a change whose sender hasn't seen the matter as it is now.
pub fn check_turn(matter: Matter, turn: Size) {
  if turn != matter.turn {
    fail error.conflict("the negotiation is at turn {matter.turn}", code: "stale_turn")
  }
}

// This and the tally bound what one negotiation's rounds store. Without marks, the largest playbook
// has fewer than 4,000 offers.
const max_turns = 10_000

// The limit is only on rounds, so that counsel can always make a ruling.
pub fn check_turn_limit(matter: Matter) {
  if matter.turn >= max_turns {
    fail error.conflict("the negotiation has had too many turns", code: "too_many_turns")
  }
}

pub fn save(edit state: State, tx: Tx, id: Str, matter: Matter, take event: Event) {
  author = tx.members.get(tx.user_id) else panic("accounts are never removed")
  entry = Entry { turn: matter.turn, at: tx.now, by: author.name, event }
  state.history.insert((id, matter.turn), Private(id, entry))
  state.matters.put(id, Private(matter.reviewer_id, matter))
}
