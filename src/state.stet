// The stored data, and the rules that every change to it follows.
import server/private_rows { Private }
import server/saved_state { Tx }
import server/store
import ./access { counsel_role }
import ./playbook { Playbook }

pub type State { pub playbooks: store.Table<Text, Private<Playbook>> = store.Table() }
pub State is store.Tables

pub const database = saved_state.Database<State>.new()

// Playbooks belong to counsel as a group. No member has this id.
const playbook_owner = "counsel"

pub fn stored_playbook(take playbook: Playbook) -> Private<Playbook> {
  Private(playbook_owner, playbook)
}

pub State is saved_state.Stored {
  keeps_members = true

  fn rules(before: State, after: State, edit tx: Tx) {
    State { playbooks } = after  // A new table won't compile until it's listed here.

    is_counsel = tx.role >= counsel_role
    only_counsel = playbooks.all_changes(before.playbooks, (_, _, _) => is_counsel)
    tx.guard_rule("only counsel changes a playbook", only_counsel)
  }
}
