// The stored data, and the rules that every change to it follows.
import server/private_rows { Private }
import server/saved_state { Tx }
import server/store
import ./access { counsel_role }
import ./changes
import ./history { Entry }
import ./matter { Matter, Status }
import ./playbook { Playbook }

pub type State {
  pub playbooks: store.Table<Text, Private<Playbook>> = store.Table(),
  pub matters: store.Table<Text, Private<Matter>, store.InMemory, MatterIndexes> = store.Table(),

  // By matter and turn. An entry's owner is its matter's id.
  pub history: store.Table<(Text, Int), Private<Entry>> = store.Table(),
}

pub State is store.Tables

pub const database = saved_state.Database<State>.new()

// Playbooks belong to counsel as a group. No member has this id.
const playbook_owner = "counsel"

pub fn stored_playbook(take playbook: Playbook) -> Private<Playbook> {
  Private(playbook_owner, playbook)
}

pub data MatterIndexes { lists: store.Index<(Text, Text)> }

// The key of one list of matters. None stands for any reviewer, or any status.
pub fn list_key(reviewer_id: Str?, status: Status?) -> (Text, Text) {
  (reviewer_id else "", status?.name else "")
}

pub MatterIndexes is store.Indexes<Text, Private<Matter>> {
  fn add_keys(edit self, _id: Text, stored: Private<Matter>) {
    status = stored.read_for_index(@lists).status()
    @lists.add(list_key(none, none))
    @lists.add(list_key(none, status))
    @lists.add(list_key(stored.owner, none))
    @lists.add(list_key(stored.owner, status))
  }
}

pub State is saved_state.Stored {
  keeps_members = true

  fn rules(before: State, after: State, edit tx: Tx) {
    // A new table won't compile until it's listed here.
    State { playbooks, matters, history } = after

    is_counsel = tx.role >= counsel_role
    only_counsel = playbooks.all_changes(before.playbooks, (_, _, _) => is_counsel)
    kept_only_counsel = tx.keeps_rule("only counsel changes a playbook", only_counsel)
    proved require kept_only_counsel

    only_own = matters.all_changes(before.matters, (_, was, now) => {
      is_counsel or (was?.owner == tx.user_id and now?.owner == tx.user_id)
    })

    kept_only_own = tx.keeps_rule("a reviewer changes only their own negotiations", only_own)
    proved require kept_only_own

    is_filed_right = matters.all_changes(before.matters, (id, _, now) => {
      now is some(row)
        and opened(row) is some(matter)
        and matter.reviewer_id == row.owner
        and history.has((id, matter.turn))
    })

    kept_is_filed_right =
      tx.keeps_rule("a negotiation stays on file for its reviewer, with each turn", is_filed_right)
    proved require kept_is_filed_right

    only_rulings = is_counsel or every_edit(before, after, changes.keeps_rulings)
    kept_only_rulings =
      tx.keeps_rule("only counsel changes an allowance, a ladder or a reviewer", only_rulings)
    proved require kept_only_rulings

    is_past_kept =
      every_edit(before, after, (was, now) => changes.keeps_the_past(was.deal, now.deal))
    kept_is_past_kept = tx.keeps_rule("what was rejected or agreed stays so", is_past_kept)
    proved require kept_is_past_kept

    is_still_listed = every_edit(before, after, (was, now) => {
      was.reviewer_id == tx.user_id or changes.keeps_withdrawn(was.deal, now.deal)
    })

    kept_is_still_listed =
      tx.keeps_rule("only its reviewer clears a negotiation's withdrawn offers", is_still_listed)
    proved require kept_is_still_listed

    is_in_turn = every_edit(before, after, changes.is_next_turn)
    kept_is_in_turn =
      tx.keeps_rule("a negotiation moves one turn at a time until it's over", is_in_turn)
    proved require kept_is_in_turn

    is_counted = matters.all_changes(before.matters, (id, was, now) => {
      old_row = was else return true
      row = now else return true
      opened(old_row) is some(earlier)
        and opened(row) is some(later)
        and history.get((id, later.turn)) is some(stored)
        and stored.read(private_rows.read_as(id)) is some(entry)
        and changes.counts_positions(earlier, later, entry.event)
    })

    kept_is_counted =
      tx.keeps_rule("each position counts toward its negotiation's limits", is_counted)
    proved require kept_is_counted

    is_history_kept = history.all_old_rows(before.history, _ => false)
    kept_is_history_kept = tx.keeps_rule("the history is never rewritten", is_history_kept)
    proved require kept_is_history_kept
  }
}

// Whether `holds` is true of each matter that was edited, as it was and as it is now.
inline fn every_edit(before: State, after: State, holds: fn(Matter, Matter) -> Bool) -> Bool {
  after.matters.all_changes(before.matters, (_, was, now) => {
    old_row = was else return true
    row = now else return true
    opened(old_row) is some(earlier) and opened(row) is some(later) and holds(earlier, later)
  })
}

// This opens anyone's matter, so it's for the rules alone.
inline fn opened(row: Private<Matter>) -> read Matter? { row.read(private_rows.read_as(row.owner)) }
