// A negotiation as the company files it: who it's with, who leads it, and how far it has got.
import ./history { Event, PositionJson, Round }
import ./negotiation { Heard, Negotiation, Refusal }
import ./offers { Reply }
import ./playbook { Name }
import ./tally { Tally }

// `turn` counts the changes so far. A round names the turn that it answers, so that it can't be
// applied twice, or to an offer that its sender hasn't seen. A ruling may name it too.
pub data Matter {
  supplier: Name,
  reviewer_id: Text,
  reviewer_name: Text,
  turn: Size = 0,
  deal: Negotiation,
  tally: Tally = Tally {},
}

pub type Status = open | needs_counsel | agreed | abandoned

pub fn Matter.status(self) -> Status {
  match @deal.next() {
    :review(_) | :propose(_) => :open
    :ask_counsel => :needs_counsel
    :sign => :agreed
    :walk_away => :abandoned
  }
}

// What the supplier said in one round. `as_sent` has the same positions as the client spelled them,
// which is how the history keeps them and the tally counts them.
pub data Report { reply: Reply?, positions: List<Heard>, as_sent: List<PositionJson> }

// Returns the round's event, for the history. The caller discards a matter whose round is refused.
pub fn Matter.record_round(edit self, author_id: Str, take report: Report) -> Event {
  Report { reply, positions, as_sent } = take report
  round = Round.of(@deal, reply, as_sent)
  @deal.record_round(reply, positions)

  // Only the reviewer's own round shows that they've seen what was withdrawn.
  if author_id == @reviewer_id { @deal.clear_withdrawn() }
  @tally = @tally.plus(round.positions) else fail Refusal.too_many_positions
  :round(round)
}
