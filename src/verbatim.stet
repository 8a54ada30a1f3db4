// A verbatim copy is a rung whose wording is exactly that of an earlier one on its ladder. The
// supplier sees wording and not rung numbers, so to them the two are one offer, and the strategy
// passes over the copy. Only a ladder that was saved before repeats were refused can have one.
//
// Every name with "verbatim" in it goes word for word, and not by the rule in wordings.stet.
import ./playbook { Position, Topic }

pub spec fn has_no_verbatim_copy(topics: [Topic]) -> Bool {
  every topic in topics {
    every later in 0..topic.ladder.size {
      every earlier in 0..later { topic.ladder[earlier].wording != topic.ladder[later].wording }
    }
  }
}

pub fn is_verbatim_copy(ladder: [Position], rung: Size) -> Bool {
  rung < ladder.size and ladder[..rung].any(earlier => earlier.wording == ladder[rung].wording)
}
