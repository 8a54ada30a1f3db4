// Who may do what. The server belongs to one company, whose people are counsel or reviewers.
// Handlers look inside stored rows only through these functions.
import error
import server/http { SignedIn, Staff }
import server/members { Member }
import server/private_rows { Private }
import server/saved_state { Tx }
import server/store
import ./history { Entry }
import ./matter { Matter, Status }
import ./paging { Paging }
import ./playbook { Playbook }
import ./state { State, list_key }

// Counsel are the server's staff, so a route that takes `Staff` is for counsel alone.
pub const counsel_role = 1

// The person with this id, if they may be given a negotiation.
pub fn active_person(tx: Tx, id: Str) -> Member {
  member = tx.members.get(id) else fail error.not_found("there's no such reviewer")
  if member.disabled {
    fail error.conflict("that reviewer is disabled", code: "disabled")
  }

  member
}

pub fn read_playbook(_: Staff<Text>, stored: Private<Playbook>) -> read Playbook? {
  stored.read(private_rows.read_as(stored.owner))
}

pub fn playbook(state: State, counsel: Staff<Text>, id: Str) -> Playbook {
  stored = error.found(state.playbooks.get(id))
  error.found(read_playbook(counsel, stored))
}

// A matter's owner is its reviewer. Returns none unless the caller is that reviewer, or counsel.
pub fn read_matter(caller: SignedIn<Text>, stored: Private<Matter>) -> read Matter? {
  claim (result is not none) == (stored.owner == caller.id or caller.role >= counsel_role)

  reader_id = if caller.role >= counsel_role { stored.owner } else { caller.id }
  stored.read(private_rows.read_as(reader_id))
}

// Another reviewer's matter gets 404, as if it didn't exist.
pub fn matter(state: State, caller: SignedIn<Text>, id: Str) -> Matter {
  stored = error.found(state.matters.get(id))
  error.found(read_matter(caller, stored))
}

// The same, for whoever a change is made for. The rules on each save go by that person.
pub fn matter_to_change(state: State, tx: Tx, id: Str) -> Matter {
  claim if succeeds {
    state.matters.get(id) is some(row) and (row.owner == tx.user_id or tx.role >= counsel_role)
  }

  stored = error.found(state.matters.get(id))
  reader_id = if tx.role >= counsel_role { stored.owner } else { tx.user_id }
  matter = error.found(stored.read(private_rows.read_as(reader_id)))
  if matter.reviewer_id != stored.owner { panic("a matter is filed under its reviewer") }
  matter
}

// A matter's history is seen by whoever may see the matter now.
pub fn history(state: State, caller: SignedIn<Text>, id: Str, paging: Paging) -> store.Page<Entry> {
  claim if succeeds {
    state.matters.get(id) is some(row) and (row.owner == caller.id or caller.role >= counsel_role)
  }

  stored = error.found(state.matters.get(id))
  if read_matter(caller, stored) is none { fail error.not_found() }
  reader = private_rows.read_as(id)
  state.history.all()
    .under(id)
    .page(paging.from, paging.limit, (_, entry) => copy try entry.read(reader))
}

// The index key of the matters that the caller may list.
pub fn list_for(caller: SignedIn<Text>, status: Status?) -> (Text, Text) {
  if caller.role >= counsel_role { list_key(none, status) } else { list_key(caller.id, status) }
}
