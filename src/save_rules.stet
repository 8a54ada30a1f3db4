// The rules that `State.rules` asks of every save. Each looks only at the rows that changed.
// state.tests breaks each of them on purpose.
part of state

inline fn only_counsel_changes_playbooks(before: State, after: State, tx: Tx) -> Bool {
  after.playbooks.all_changes(before.playbooks, (_, _, _) => is_counsel(tx))
}

inline fn reviewers_change_only_their_own(before: State, after: State, tx: Tx) -> Bool {
  after.matters.all_changes(before.matters, (_, was, now) => {
    is_counsel(tx) or (was?.owner == tx.user_id and now?.owner == tx.user_id)
  })
}

inline fn negotiations_stay_on_file(before: State, after: State) -> Bool {
  after.matters.all_changes(before.matters, (id, _, now) => {
    now is some(row)
      and opened(row) is some(matter)
      and matter.reviewer_id == row.owner
      and after.history.has((id, matter.turn))
  })
}

inline fn only_counsel_makes_rulings(before: State, after: State, tx: Tx) -> Bool {
  is_counsel(tx) or every_edit(before, after, (_, was, now) => changes.keeps_rulings(was, now))
}

inline fn the_past_stands(before: State, after: State) -> Bool {
  every_edit(before, after, (_, was, now) => changes.keeps_the_past(was.deal, now.deal))
}

inline fn only_the_reviewer_clears_withdrawn(before: State, after: State, tx: Tx) -> Bool {
  every_edit(before, after, (_, was, now) => {
    was.reviewer_id == tx.user_id or changes.keeps_withdrawn(was.deal, now.deal)
  })
}

inline fn turns_come_one_at_a_time(before: State, after: State) -> Bool {
  every_edit(before, after, (_, was, now) => changes.is_next_turn(was, now))
}

inline fn positions_are_counted(before: State, after: State) -> Bool {
  every_edit(before, after, (id, was, now) => {
    after.history.get((id, now.turn)) is some(stored)
      and stored.read(private_rows.read_as(id)) is some(entry)
      and changes.counts_positions(was, now, entry.event)
  })
}

inline fn history_is_never_rewritten(before: State, after: State) -> Bool {
  after.history.all_old_rows(before.history, _ => false)
}

fn is_counsel(tx: Tx) -> Bool { tx.role >= counsel_role }

// Whether `holds` is true of each matter that was edited, given its id, how it was and how it is
// now.
inline fn every_edit(before: State, after: State, holds: fn(Str, Matter, Matter) -> Bool) -> Bool {
  after.matters.all_changes(before.matters, (id, was, now) => {
    old_row = was else return true
    row = now else return true
    opened(old_row) is some(earlier) and opened(row) is some(later) and holds(id, earlier, later)
  })
}

// This opens anyone's matter, so it's for the rules alone.
inline fn opened(row: Private<Matter>) -> read Matter? { row.read(private_rows.read_as(row.owner)) }
