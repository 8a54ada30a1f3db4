// These tests break each rule in `State.rules` on purpose, which the routes never do.
import ./playbook { Position, Topic }

// Returns whether the rules let this person make this edit.
fn is_allowed(before: State, user_id: Str, role: Int, make_edit: fn(edit State)) -> Bool {
  var after = copy before, tx = saved_state.fake_tx(user_id, Moment.epoch(), role)
  make_edit(edit after)
  saved_state.run_rules(before, after, edit tx)
  tx.broken_rule is none
}

test "only counsel changes a playbook" {
  topic = Topic { name: "law", ladder: [Position { wording: "Ours", risk: 0 }] }
  stored = stored_playbook(Playbook { name: "Supply", topics: [topic] })
  expect is_allowed(State {}, "cleo", counsel_role, state => state.playbooks.put("p", stored))
  expect not is_allowed(State {}, "ann", 0, state => state.playbooks.put("p", stored))
}
