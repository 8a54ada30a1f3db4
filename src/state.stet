// The stored data, and the rules that every change to it follows.
part save_rules

import server/private_rows { Private }
import server/saved_state { Tx }
import server/store
import ./access { counsel_role }
import ./changes
import ./history { Entry }
import ./matter { Matter, Status }
import ./playbook { Playbook }

pub type State {
  pub playbooks: store.Table<Text, Private<Playbook>> = store.Table(),
  pub matters: store.Table<Text, Private<Matter>, store.InMemory, MatterIndexes> = store.Table(),

  // By matter and turn. An entry's owner is its matter's id.
  pub history: store.Table<(Text, Int), Private<Entry>> = store.Table(),
}

pub State is store.Tables

pub const database = saved_state.Database<State>.new()

// Playbooks belong to counsel as a group. No member has this id.
const playbook_owner = "counsel"

pub fn stored_playbook(take playbook: Playbook) -> Private<Playbook> {
  Private(playbook_owner, playbook)
}

pub data MatterIndexes { lists: store.Index<(Text, Text)> }

// The key of one list of matters. None stands for any reviewer, or any status.
pub fn list_key(reviewer_id: Str?, status: Status?) -> (Text, Text) {
  (reviewer_id else "", status?.name else "")
}

pub MatterIndexes is store.Indexes<Text, Private<Matter>> {
  fn add_keys(edit self, _id: Text, stored: Private<Matter>) {
    status = stored.read_for_index(@lists).status()
    @lists.add(list_key(none, none))
    @lists.add(list_key(none, status))
    @lists.add(list_key(stored.owner, none))
    @lists.add(list_key(stored.owner, status))
  }
}

pub State is saved_state.Stored {
  keeps_members = true

  // `keeps_rule` refuses a save that breaks a rule, and the `proved require` after it shows that no
  // route makes such a save. That has to be written here, and not in a helper.
  fn rules(before: State, after: State, edit tx: Tx) {
    // A new table won't compile until it's listed here.
    State { playbooks: _, matters: _, history: _ } = after

    var kept = tx.keeps_rule(
      "only counsel changes a playbook",
      only_counsel_changes_playbooks(before, after, tx),
    )
    proved require kept

    kept = tx.keeps_rule(
      "a reviewer changes only their own negotiations",
      reviewers_change_only_their_own(before, after, tx),
    )
    proved require kept

    kept = tx.keeps_rule(
      "a negotiation stays on file for its reviewer, with each turn",
      negotiations_stay_on_file(before, after),
    )
    proved require kept

    kept = tx.keeps_rule(
      "only counsel changes an allowance, a ladder or a reviewer",
      only_counsel_makes_rulings(before, after, tx),
    )
    proved require kept

    kept = tx.keeps_rule("what was rejected or agreed stays so", the_past_stands(before, after))
    proved require kept

    kept = tx.keeps_rule(
      "only its reviewer clears a negotiation's withdrawn offers",
      only_the_reviewer_clears_withdrawn(before, after, tx),
    )
    proved require kept

    kept = tx.keeps_rule(
      "a negotiation moves one turn at a time until it's over",
      turns_come_one_at_a_time(before, after),
    )
    proved require kept

    kept = tx.keeps_rule(
      "each position counts toward its negotiation's limits",
      positions_are_counted(before, after),
    )
    proved require kept

    kept =
      tx.keeps_rule("the history is never rewritten", history_is_never_rewritten(before, after))
    proved require kept
  }
}
