// Proves that a reviewer who asks for a negotiation learns nothing of anyone else's, even from a
// refusal. Nothing calls this code. The list of negotiations is only tested, in main.tests.
import error
import server/http { SignedIn }
import server/private_rows { Private }
import server/saved_state { Tx }
import ./access { counsel_role }
import ./matter { Matter }
import ./paging { Paging }
import ./state { State }

type Outcome<T> = replied(T) | refused(error.Error)

fn outcome<T>(ask: fn() -> T fails error.Error) -> Outcome<T> {
  :replied(ask() catch refusal { return :refused(refusal) })
}

// Adds, replaces or removes a matter, unless it is or would be this reviewer's.
fn change_hidden(edit state: State, reviewer_id: Str, id: Str, other: Private<Matter>?) {
  if state.matters.get(id)?.owner == reviewer_id or other?.owner == reviewer_id { return }
  match other {
    some(row) => state.matters.put(id, row)
    none => state.matters.remove(id)
  }
}

// The briefing, the sheet and its page are all made from what `access.matter` returns.
pub fn reading_reveals_nothing(
  edit state: State,
  caller: SignedIn<Text>,
  asked_id: Str,
  hidden_id: Str,
  other: Private<Matter>?,
) -> ProofOnly<Bool> fails nothing {
  claim result

  if caller.role >= counsel_role { return proof_only(true) }
  before = outcome(() => access.matter(state, caller, asked_id))
  change_hidden(edit state, caller.id, hidden_id, other)
  after = outcome(() => access.matter(state, caller, asked_id))
  proof_only(identical(before, after))
}

// A round starts from what `access.matter_to_change` returns.
pub fn changing_reveals_nothing(
  edit state: State,
  tx: Tx,
  asked_id: Str,
  hidden_id: Str,
  other: Private<Matter>?,
) -> ProofOnly<Bool> fails nothing {
  claim result

  if tx.role >= counsel_role { return proof_only(true) }
  before = outcome(() => access.matter_to_change(state, tx, asked_id))
  change_hidden(edit state, tx.user_id, hidden_id, other)
  after = outcome(() => access.matter_to_change(state, tx, asked_id))
  proof_only(identical(before, after))
}

// Another reviewer's history is refused just as if there were no such negotiation.
pub fn history_reveals_nothing(
  edit state: State,
  caller: SignedIn<Text>,
  id: Str,
  paging: Paging,
) -> ProofOnly<Bool> fails nothing {
  claim result

  is_theirs = state.matters.get(id)?.owner == caller.id
  if is_theirs or caller.role >= counsel_role { return proof_only(true) }
  before = outcome(() => access.history(state, caller, id, paging))
  state.matters.remove(id)
  after = outcome(() => access.history(state, caller, id, paging))
  proof_only(before is :refused(_) and identical(before, after))
}
