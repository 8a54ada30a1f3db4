// A negotiation as the company files it: who it's with, who leads it, and how far it has got.
import ./negotiation { Negotiation }
import ./playbook { Name }
import ./tally { Tally }

// `turn` counts the changes so far. A round names the turn that it answers, so that it can't be
// applied twice, or to an offer that its sender hasn't seen. A ruling may name it too.
pub data Matter {
  supplier: Name,
  reviewer_id: Text,
  reviewer_name: Text,
  turn: Size = 0,
  deal: Negotiation,
  tally: Tally = Tally {},
}

pub type Status = open | needs_counsel | agreed | abandoned

pub fn Matter.status(self) -> Status {
  match @deal.next() {
    :review(_) | :propose(_) => :open
    :ask_counsel => :needs_counsel
    :sign => :agreed
    :walk_away => :abandoned
  }
}
