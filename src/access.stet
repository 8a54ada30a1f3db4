// Who may do what. The server belongs to one company, whose people are counsel or reviewers.
// Handlers look inside stored rows only through these functions.
import error
import server/http { Staff }
import server/private_rows { Private }
import ./playbook { Playbook }
import ./state { State }

// Counsel are the server's staff, so a route that takes `Staff` is for counsel alone.
pub const counsel_role = 1

pub fn read_playbook(_: Staff<Text>, stored: Private<Playbook>) -> read Playbook? {
  stored.read(private_rows.read_as(stored.owner))
}

pub fn playbook(state: State, counsel: Staff<Text>, id: Str) -> Playbook {
  stored = error.found(state.playbooks.get(id))
  error.found(read_playbook(counsel, stored))
}
