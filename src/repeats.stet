// Finds wording on a ladder, and wording that's on one twice. The supplier sees wording and not
// rung numbers, so to them two such rungs are one offer.
//
// Having no repeat isn't part of `Ladder`'s type, since a saved ladder may be older than the rule.
import unicode
import ./playbook { Position, Term, Topic }

// Wording that differs only in case or spacing has the same key.
fn wording_key(wording: Str) -> Text { unicode.name_key(unicode.words(wording).join(" ")) }

pub spec fn is_same_wording(one: Str, other: Str) -> Bool { wording_key(one) == wording_key(other) }

// No ladder has the same wording twice, word for word.
pub spec fn has_no_repeat(topics: [Topic]) -> Bool {
  every topic in topics {
    every later in 0..topic.ladder.size {
      every earlier in 0..later { topic.ladder[earlier].wording != topic.ladder[later].wording }
    }
  }
}

// Whether an earlier rung has this one's wording, word for word.
pub fn is_repeat(ladder: [Position], rung: Size) -> Bool {
  rung < ladder.size and ladder[..rung].any(earlier => earlier.wording == ladder[rung].wording)
}

// The first rung that has this wording.
pub fn rung_of(ladder: [Position], wording: Str) -> Size? {
  claim match result {
    some(rung) => rung < ladder.size and is_same_wording(ladder[rung].wording, wording)
    none => every position in ladder { not is_same_wording(position.wording, wording) }
  }

  key = wording_key(wording)
  ladder.find_where(position => wording_key(position.wording) == key)
}

// The first rung that has the wording of an earlier one on its ladder.
pub fn first_repeat(topics: [Topic]) -> Term? {
  claim if result is none { has_no_repeat(topics) }

  for index, topic in topics {
    keys = topic.ladder.map(position => wording_key(position.wording))
    for rung, key in keys {
      if keys[..rung].has(key) { return Term { topic: index, rung } }
    }
  }

  none
}
