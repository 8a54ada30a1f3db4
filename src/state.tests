// These tests break each rule in `State.rules` on purpose, which the routes never do.
import ./history { Assignment, PositionJson }
import ./negotiation { Heard, Negotiation }
import ./playbook { Position }
import ./samples { matter_after, new_matter, playbook_of, term, topic_of, with_marks }
import ./tally { Tally }

// Returns whether the rules let this person make this edit.
fn is_allowed(before: State, user_id: Str, role: Int, make_edit: fn(edit State)) -> Bool {
  var after = copy before, tx = saved_state.fake_tx(user_id, Moment.epoch(), role)
  make_edit(edit after)
  saved_state.run_rules(before, after, edit tx)
  tx.broken_rule is none
}

test "only counsel changes a playbook" {
  stored = stored_playbook(playbook_of([[0]]))
  expect is_allowed(State {}, "cleo", counsel_role, state => state.playbooks.put("p", stored))
  expect not is_allowed(State {}, "ann", 0, state => state.playbooks.put("p", stored))
}

const counsel = ("cleo", counsel_role)
const ann = ("id of ann", 0)
const bo = ("id of bo", 0)

fn entry_for(turn: Size) -> Private<Entry> {
  Private("m", Entry { turn, at: Moment.epoch(), by: "cleo", event: :walked_away })
}

fn file_matter(edit state: State, matter: Matter) {
  state.matters.put("m", Private(matter.reviewer_id, matter))
  state.history.put(("m", matter.turn), entry_for(matter.turn))
}

fn state_with(matter: Matter) -> State {
  var state = State {}
  file_matter(edit state, matter)
  state
}

// Returns whether this person may save `now` as the turn after `was`.
fn may_save(person: (Str, Int), was: Matter, now: Matter) -> Bool {
  is_allowed(state_with(was), person.0, person.1, state => {
    file_matter(edit state, Matter { ..now, turn: was.turn + 1 })
  })
}

test "a reviewer changes only their own negotiations" {
  expect is_allowed(State {}, "cleo", counsel_role, state => file_matter(edit state, new_matter()))
  expect not is_allowed(State {}, ann.0, 0, state => file_matter(edit state, new_matter()))

  (was, now) = (matter_after(0), matter_after(1))
  handed_over = Matter { ..was, reviewer_id: bo.0 }
  expect may_save(ann, was, now) and may_save(counsel, was, handed_over)
  expect not may_save(bo, was, now) and not may_save(ann, was, handed_over)
}

test "only counsel makes a ruling" {
  was = matter_after(4)
  var now = copy was
  match each(0..5) {
    0 => _ = now.deal.set_allowance(21)
    1 => now.deal.add_fallback(2, Position { wording: "On signing", risk: 5 })
    2 => now.deal.abandon()
    3 => now.reviewer_name = "cleo"
    else => now.supplier = "Someone else"
  }

  expect may_save(counsel, was, now) and not may_save(ann, was, now)
}

test "nobody undoes a rejection or an agreement" {
  person = each(ann, counsel)
  expect may_save(person, matter_after(4), matter_after(5))
  expect not may_save(person, matter_after(5), matter_after(4))  // A trade was rejected.
  expect not may_save(person, matter_after(8), matter_after(7))  // Audit was agreed.

  // Payment is agreed in both, with the same rejections, but at different rungs.
  var at_first = matter_after(9), at_second = matter_after(9)
  at_first.deal.record_round(none, [Heard { topic: 2, ask: :rung(0) }])
  at_second.deal.record_round(none, [Heard { topic: 2, ask: :rung(1) }])
  expect not may_save(person, at_first, at_second)
}

test "only a negotiation's reviewer takes a withdrawn offer off its list, unless it's out again" {
  var was = matter_after(4)
  _ = was.deal.set_allowance(1)
  var cleared = copy was, out_again = copy was
  cleared.deal.clear_withdrawn()
  _ = out_again.deal.set_allowance(20)
  expect may_save(ann, was, cleared) and not may_save(counsel, was, cleared)
  expect may_save(counsel, was, out_again) and out_again.deal.withdrawn.is_empty()
}

test "even counsel can't change what a rung means" {
  was = new_matter()
  var playbook = copy was.deal.playbook
  match each(0..5) {
    0 => playbook.topics[3] = topic_of("law", [("Their courts", 0)])
    1 => playbook.topics[3] = topic_of("law", [("Our courts", 1)])
    2 => playbook.topics[3].name = "venue"
    3 => playbook.topics.push(topic_of("notice", [("A month", 0)]))
    else => playbook.combinations = []
  }

  expect not may_save(counsel, was, Matter { ..was, deal: Negotiation(playbook, 20) })
}

test "only counsel removes a mark, and nobody marks a rung that a negotiation already has" {
  plain = new_matter()
  playbook = with_marks(plain.deal.playbook, [term(1, 1)])
  marked = Matter { ..plain, deal: Negotiation(playbook, 20) }
  expect may_save(counsel, marked, plain) and not may_save(ann, marked, plain)
  expect not may_save(each(counsel, ann), plain, marked)
}

test "each save of a negotiation is its next turn, and has an entry in the history" {
  (before, next) = (state_with(matter_after(4)), matter_after(5))
  expect is_allowed(before, ann.0, 0, state => file_matter(edit state, next))
  expect not is_allowed(before, ann.0, 0, state => state.matters.put("m", Private(ann.0, next)))

  out_of_turn = Matter { ..next, turn: each(3, 4, 6) }
  expect not is_allowed(before, ann.0, 0, state => file_matter(edit state, out_of_turn))
}

test "a negotiation is never deleted, filed under someone else or changed once it's over" {
  var matter = matter_after(4)
  before = state_with(matter)
  expect not is_allowed(before, "cleo", counsel_role, state => state.matters.remove("m"))
  expect not is_allowed(before, "cleo", counsel_role, state => {
    file_matter(edit state, matter_after(5))
    state.matters.put("m", Private(bo.0, matter_after(5)))
  })

  matter.deal.abandon()
  expect not may_save(counsel, matter, matter)
}

test "a round is saved only with its positions and its wording counted" {
  was = Matter { ..new_matter(), tally: Tally { positions: 1, wording_bytes: 10 } }
  positions: List<PositionJson> = [
    PositionJson { topic: "audit", rung: 1 },
    PositionJson { topic: "payment", wording: "Délai" },
  ]
  event = history.Event.round(history.Round { offer: none, answer: none, positions })
  tally = Tally { positions: each(1, 2, 3), wording_bytes: each(10, 15, 16) }
  is_saved = is_allowed(state_with(was), ann.0, 0, state => {
    file_matter(edit state, Matter { ..was, turn: 1, tally })
    state.history.put(("m", 1), Private("m", Entry {
      turn: 1,
      at: Moment.epoch(),
      by: "ann",
      event,
    }))
  })

  expect is_saved == (tally == Tally { positions: 3, wording_bytes: 16 })
  expect not may_save(counsel, was, Matter { ..was, tally: Tally {} })
}

test "the history is never rewritten" {
  event = Assignment { reviewer: "ann", allowance: 5 }
  entry = Entry { turn: 0, at: Moment.epoch(), by: "cleo", event: :opened(event) }
  var before = State {}
  before.history.put(("m", 0), Private("m", entry))
  expect is_allowed(before, "ann", 0, state => state.history.put(("m", 1), Private("m", entry)))
  expect not is_allowed(before, "cleo", counsel_role, state => state.history.remove(("m", 0)))
}
