// These tests break each rule in `State.rules` on purpose, which the routes never do.
import ./history { Assignment }
import ./negotiation { Negotiation }
import ./samples { playbook_of }

// Returns whether the rules let this person make this edit.
fn is_allowed(before: State, user_id: Str, role: Int, make_edit: fn(edit State)) -> Bool {
  var after = copy before, tx = saved_state.fake_tx(user_id, Moment.epoch(), role)
  make_edit(edit after)
  saved_state.run_rules(before, after, edit tx)
  tx.broken_rule is none
}

test "only counsel changes a playbook" {
  stored = stored_playbook(playbook_of([[0]]))
  expect is_allowed(State {}, "cleo", counsel_role, state => state.playbooks.put("p", stored))
  expect not is_allowed(State {}, "ann", 0, state => state.playbooks.put("p", stored))
}

fn new_deal() -> Negotiation { Negotiation(playbook_of([[0, 1], [0, 1]]), 5) }

fn file_matter(edit state: State, reviewer_id: Str, turn: Size, deal: Negotiation) {
  matter = Matter { supplier: "Acme", reviewer_id, reviewer_name: reviewer_id, turn, deal }
  state.matters.put("m", Private(reviewer_id, matter))
}

test "a reviewer changes only their own negotiations" {
  var before = State {}
  deal = new_deal()
  expect not is_allowed(before, "ann", 0, state => file_matter(edit state, "ann", 0, deal))

  file_matter(edit before, "ann", 0, deal)
  expect is_allowed(before, "ann", 0, state => file_matter(edit state, "ann", 1, deal))
  expect is_allowed(before, "cleo", counsel_role, state => file_matter(edit state, "bo", 1, deal))
  expect not is_allowed(before, "bo", 0, state => file_matter(edit state, "ann", 1, deal))
  expect not is_allowed(before, "ann", 0, state => file_matter(edit state, "bo", 1, deal))
}

test "the history is never rewritten" {
  event = Assignment { reviewer: "ann", allowance: 5 }
  entry = Entry { turn: 0, at: Moment.epoch(), by: "cleo", event: :opened(event) }
  var before = State {}
  before.history.put(("m", 0), Private("m", entry))
  expect is_allowed(before, "ann", 0, state => state.history.put(("m", 1), Private("m", entry)))
  expect not is_allowed(before, "cleo", counsel_role, state => state.history.remove(("m", 0)))
}
