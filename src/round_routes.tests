import error
import json
import ./negotiation { Negotiation, Refusal }
import ./offers { Answer }
import ./playbook { Playbook }
import ./refusals
import ./samples { matter_after, new_matter, term, topic_of }
import ./sent_round { SentPosition, TopicAnswer }
import ./tally { Tally }

const ann = "id of ann"

test "a round is taken until the 10,000th turn" {
  var matter = Matter { ..matter_after(1), turn: 9999 }
  expect play(edit matter, ann, SentRound { turn: 9999, answer: :rejected }) succeeds

  matter.turn = 10_000
  expect play(edit matter, ann, SentRound { turn: 10_000, answer: :rejected }) fails error.Error {
    status: 409,
    ..,
  }
}

test "a round is taken if it reaches a limit, but not if it passes one" {
  (room, byte_room) = (each(0..=3), each(0, 7, 8, 9))
  tally = Tally { positions: 20_000 - room, wording_bytes: 10_000_000 - byte_room }
  var matter = Matter { ..matter_after(1), tally }
  expect play(edit matter, ann, SentRound { turn: 1, answer: :rejected }) succeeds

  positions: List<SentPosition> = [
    SentPosition { topic: "audit", rung: 1 },
    SentPosition { topic: "payment", wording: "Net  30 " },
  ]
  round = SentRound { turn: 1, answer: :rejected, positions }
  if room >= 2 and byte_room >= 8 {
    expect play(edit matter, ann, round) succeeds
  } else {
    expect play(edit matter, ann, round) fails Refusal.too_many_positions
  }
}

test "positions go to the topics that they name, in whatever order they come" {
  var matter = new_matter()
  positions: List<SentPosition> = [
    SentPosition { topic: " Payment", wording: "On signing" },
    SentPosition { topic: "LAW", rung: 0 },
    SentPosition { topic: "liability", rung: 2 },
  ]

  _ = play(edit matter, ann, SentRound { turn: 0, positions })
  expect matter.deal.stances == [:asks(2), :unheard, :off_ladder("On signing"), :agreed]
}

// What a round has on one topic.
data Mention { answer: Answer?, has_position: Bool }

test "a markup's round is refused just when a topic is at fault, and the client is told of one" (
  mentions: [Mention; 4],
) {
  var matter = matter_after(each(1..=3), :markup)
  (topics, offers) = (copy matter.deal.playbook.topics, copy matter.deal.offers)
  var answers = List<TopicAnswer>(), positions = List<SentPosition>()
  var strays = List<Text>(), unanswered = List<Text>()
  for index, mention in mentions {
    topic = topics[index].name
    offer = offers.first_where(one => one.is_about(index))
    if mention.has_position { positions.push(SentPosition { topic, rung: 0 }) }
    if mention.answer is some(answer) {
      answers.push(TopicAnswer { topic, answer })
      if offer is none { strays.push(topic) }
    } else if offer is some(out) {
      is_half = any other in 0..4 { out.is_about(other) and mentions[other].answer is not none }
      if is_half or mention.has_position { unanswered.push(topic) }
    }
  }

  (code, at_fault) = if strays.is_empty() {
    ("answer_needed", unanswered)
  } else {
    ("no_offer", strays)
  }

  _ = play(edit matter, ann, SentRound {
    turn: matter.turn,
    answers,
    positions,
  }) catch Refusal(refusal) {
    failure = refusals.to_error(refusal, topics)
    if at_fault.is_empty() {
      expect refusal is :already_agreed
    } else {
      expect failure.code == code
      expect refusals.unlogged_message(failure) is some(message)
        and at_fault.any(named => message.words().has(named))
    }

    return
  }

  expect at_fault.is_empty()
}

// A character that a reader sees, the letter or digit that it is, and two ways to type it.
table Glyph        | letter: Str | typed: Str        | retyped: Str {
  e                | "e"         | "e"               | "e"
  capital_e        | "e"         | "E"               | "E"
  e_acute          | "é"         | "\u{e9}"          | "e\u{301}"
  capital_e_acute  | "é"         | "\u{c9}"          | "E\u{301}"
  two_accents      | "ệ"         | "e\u{323}\u{302}" | "e\u{302}\u{200b}\u{323}"
  i                | "i"         | "i"               | "i"
  dotless_i        | "i"         | "ı"               | "ı"
  capital_i        | "i"         | "I"               | "I"
  dotted_capital_i | "i"         | "\u{130}"         | "I\u{307}"
  sharp_s          | "ss"        | "ß"               | "ß"
  capital_s_twice  | "ss"        | "SS"              | "S S"
  one              | "1"         | "1"               | "1"
  five             | "5"         | "5"               | "5"
  stop             | ""          | "."               | "."
  apostrophe       | ""          | "'"               | "'"
  curly_apostrophe | ""          | "’"               | "’"
  not_equal        | ""          | "\u{2260}"        | "=\u{338}"
}

table Gap          | typed: Str {
  nothing          | ""
  space            | " "
  line_break       | "\r\n"
  no_break_space   | "\u{a0}"
  zero_width_space | "\u{200b}"
  soft_hyphen      | "\u{ad}"
  control          | "\u{1f}"
}

type Keystrokes = List<(Glyph, Bool, Gap)> where 1 <= it.size <= 4

// How a rung differs from the supplier's wording. One small change is often near it.
type Change = keep | swap(u8, Glyph) | insert(u8, Glyph)
type Changes = List<Change> where 1 <= it.size <= 4

fn changed(take glyphs: List<Glyph>, change: Change) -> List<Glyph> {
  match change {
    :keep => {}
    :swap(at, glyph) => glyphs[Int(at) % glyphs.size] = glyph
    :insert(at, glyph) => glyphs.insert(Int(at) % (glyphs.size + 1), glyph)
  }

  glyphs
}

fn letters_of(glyphs: [Glyph]) -> Text { glyphs.map(glyph => glyph.letter).join("") }

test "however it's typed, wording is a rung, is asked about or is off the ladder, by how it reads" (
  keystrokes: Keystrokes,
  changes: Changes,
  off_ladder: Bool,
) {
  theirs = keystrokes.map(((glyph, _, _)) => glyph)
  var wording = ""
  for (glyph, is_retyped, gap) in keystrokes {
    wording += if is_retyped { glyph.retyped } else { glyph.typed }
    wording += gap.typed
  }

  var ladder: List<List<Glyph>> = [List.filled(6, Glyph.one)]  // Rung 0 is like nothing else.
  for change in changes { _ = ladder.push_unique(changed(theirs, change)) }
  wordings = ladder.map(glyphs => glyphs.map(glyph => glyph.typed).join(" "))
  topic = topic_of("liability", wordings.map(ours => (ours[..], playbook.Points(0))))
  var matter = Matter {
    ..new_matter(),
    deal: Negotiation(Playbook { name: "Any", topics: [topic] }, 0),
  }

  var position = json.object().put("topic", "liability").put("wording", wording)
  if off_ladder { position = position.put("off_ladder", true) }
  round = json.decode<SentRound>(`{"turn": 0, "positions": [` + position.finish() + "]}")
  same = ladder.find(theirs)
  near = ladder.find_where(ours => letters_of(ours) == letters_of(theirs))
  if same is none and not off_ladder and near is some(rung) {
    expect play(edit matter, ann, round) fails Refusal.near_wording(named)
      and named == term(0, rung)
    return
  }

  _ = play(edit matter, ann, round)
  expect matter.deal.stances[0]
    == if same is some(rung) { :asks(rung) } else { :off_ladder(wording) }
}
