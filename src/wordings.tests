import json
import ./matter { Matter }
import ./negotiation { Negotiation, Refusal }
import ./playbook { Playbook }
import ./samples { new_matter, term, topic_of }
import ./sent_round { SentRound }

fn repeat_in(first: Str, last: Str) -> Term? {
  first_repeat([
    topic_of("audit", [("None", 0)]),
    topic_of("payment", [(first, 0), ("None", 1), (last, 2)]),
  ])
}

test "wording is repeated whatever its spacing or the way its accents were typed" {
  expect repeat_in("Net 30", each("Net 30", "Net 3 0", " Net\n 30", "Net\u{a0}30")) == term(1, 2)
  expect repeat_in("D\u{e9}lai", "De\u{301}lai") == term(1, 2)
}

test "other wording isn't a repeat, and nor is the same on another topic" {
  expect repeat_in("Net 30", each("Net 300", "NET 30", "Net 10")) is none
}

// A character that a reader sees, the letter or digit that it is, and two ways to type it.
table Glyph        | letter: Str | typed: Str        | retyped: Str {
  e                | "e"         | "e"               | "e"
  capital_e        | "e"         | "E"               | "E"
  e_acute          | "é"         | "\u{e9}"          | "e\u{301}"
  capital_e_acute  | "é"         | "\u{c9}"          | "E\u{301}"
  two_accents      | "ệ"         | "e\u{323}\u{302}" | "e\u{302}\u{200b}\u{323}"
  i                | "i"         | "i"               | "i"
  dotless_i        | "i"         | "ı"               | "ı"
  capital_i        | "i"         | "I"               | "I"
  dotted_capital_i | "i"         | "\u{130}"         | "I\u{307}"
  sharp_s          | "ss"        | "ß"               | "ß"
  capital_s_twice  | "ss"        | "SS"              | "S S"
  one              | "1"         | "1"               | "1"
  five             | "5"         | "5"               | "5"
  stop             | ""          | "."               | "."
  apostrophe       | ""          | "'"               | "'"
  curly_apostrophe | ""          | "’"               | "’"
  not_equal        | ""          | "\u{2260}"        | "=\u{338}"
}

table Gap          | typed: Str {
  nothing          | ""
  space            | " "
  line_break       | "\r\n"
  no_break_space   | "\u{a0}"
  zero_width_space | "\u{200b}"
  soft_hyphen      | "\u{ad}"
  control          | "\u{1f}"
}

type Keystrokes = List<(Glyph, Bool, Gap)> where 1 <= it.size <= 4

// How a rung differs from the supplier's wording. One small change is often near it.
type Change = keep | swap(u8, Glyph) | insert(u8, Glyph)
type Changes = List<Change> where 1 <= it.size <= 4

fn changed(take glyphs: List<Glyph>, change: Change) -> List<Glyph> {
  match change {
    :keep => {}
    :swap(at, glyph) => glyphs[Int(at) % glyphs.size] = glyph
    :insert(at, glyph) => glyphs.insert(Int(at) % (glyphs.size + 1), glyph)
  }

  glyphs
}

fn letters_of(glyphs: [Glyph]) -> Text { glyphs.map(glyph => glyph.letter).join("") }

test "however it's typed, wording is a rung, is asked about or is off the ladder, by how it reads" (
  keystrokes: Keystrokes,
  changes: Changes,
  off_ladder: Bool,
) {
  theirs = keystrokes.map(((glyph, _, _)) => glyph)
  var wording = ""
  for (glyph, is_retyped, gap) in keystrokes {
    wording += if is_retyped { glyph.retyped } else { glyph.typed }
    wording += gap.typed
  }

  var ladder: List<List<Glyph>> = [List.filled(6, Glyph.one)]  // Rung 0 is like nothing else.
  for change in changes { _ = ladder.push_unique(changed(theirs, change)) }
  wordings = ladder.map(glyphs => glyphs.map(glyph => glyph.typed).join(" "))
  topic = topic_of("liability", wordings.map(ours => (ours[..], playbook.Points(0))))
  var matter = Matter {
    ..new_matter(),
    deal: Negotiation(Playbook { name: "Any", topics: [topic] }, 0),
  }

  var position = json.object().put("topic", "liability").put("wording", wording)
  if off_ladder { position = position.put("off_ladder", true) }
  round = json.decode<SentRound>(`{"turn": 0, "positions": [` + position.finish() + "]}")
  report = round.to_report([topic])
  same = ladder.find(theirs)
  near = ladder.find_where(ours => letters_of(ours) == letters_of(theirs))
  if same is none and not off_ladder and near is some(rung) {
    expect matter.record_round(matter.reviewer_id, report) fails Refusal.near_wording(named)
      and named == term(0, rung)
    return
  }

  _ = matter.record_round(matter.reviewer_id, report)
  expect matter.deal.stances[0]
    == if same is some(rung) { :asks(rung) } else { :off_ladder(wording) }
}
