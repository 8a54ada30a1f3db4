// The route with which a reviewer records what the supplier said.
import error
import json { Json }
import server/http { Request, Response, SignedIn }
import server/verbs { Verbs }
import ./history { AnsweredOffer, Event, PositionJson, offer_json }
import ./matter { Matter }
import ./negotiation { Ask, Heard, Negotiation, Pace }
import ./offers { Answer, Reply, outcome }
import ./playbook { Name, Topic, Wording }
import ./refusals { bad_field }
import ./state { database }
import ./topic_names { TopicNames }
import ./turns

pub fn add_routes(edit router: http.Router<Text>) {
  router.write("POST /negotiations/:id/rounds", record)
}

// This and the tally bound what one negotiation's rounds store. Without marks, the largest playbook
// has fewer than 4,000 offers.
const max_turns = 10_000

// `answer` is for the clause pace, and `answers` for a markup.
data Round is Json {
  turn: Size,
  answer: Answer? = none,
  answers: List<TopicAnswer>? = none,
  positions: List<SentPosition> = [],
}

data TopicAnswer { topic: Name, answer: Answer }

data SentPosition {
  topic: Name,
  rung: Size? = none,
  wording: Wording? = none,
  off_ladder: Bool? = none,
}

fn record(caller: SignedIn<Text>, request: Request, id: Str, round: Round) -> Response {
  has_answer = round.answer is not none or round.answers is some([_, ..])
  error.check(has_answer or not round.positions.is_empty(), "a round needs an answer or a position")
  database.write(request, caller, (state, tx) => {
    turns.take_turn(edit state, tx, id, matter => play(edit matter, tx.user_id, round))
  })
}

fn play(edit matter: Matter, author_id: Str, round: Round) -> Event {
  claim if succeeds { round.turn == old matter.turn }
  claim if succeeds and author_id == matter.reviewer_id { matter.deal.withdrawn.is_empty() }

  check_pace(matter.deal.pace, round)
  turns.check_turn(matter, round.turn)
  if matter.turn >= max_turns {
    fail error.conflict("the negotiation has had too many turns", code: "too_many_turns")
  }

  names = TopicNames(matter.deal.playbook.topics)
  reply = read_reply(names, round)
  positions = read_positions(names, round.positions)
  entry = history_of(matter.deal, reply, round)
  matter.deal.record_round(reply, positions)
  if author_id == matter.reviewer_id { matter.deal.clear_withdrawn() }
  matter.tally = matter.tally.plus(entry.positions) else fail error.conflict(
    "a negotiation takes at most 20,000 positions and 10,000,000 bytes of wording",
    code: "too_many_positions",
  )

  :round(entry)
}

fn check_pace(pace: Pace, round: Round) {
  match pace {
    :clause => if round.answers is not none { fail bad_field("answers", "is only for a markup") }
    :markup => if round.answer is not none { fail bad_field("answer", "isn't for a markup") }
  }
}

fn read_reply(names: TopicNames, round: Round) -> Reply? {
  if round.answer is some(answer) { return :to_all(answer) }
  var answers = Map<Size, Answer>()
  for index, sent in try round.answers {
    field = "answers[{index}].topic"
    topic = names.index_of(sent.topic, field)
    if answers.has(topic) { fail bad_field(field, "is named twice") }
    answers[topic] = sent.answer
  }

  :by_topic(answers)
}

// `deal` is as it was before the round.
fn history_of(deal: Negotiation, reply: Reply?, round: Round) -> history.Round {
  answered = deal.offers.filter_map(offer => {
    AnsweredOffer {
      offer: offer_json(deal.playbook.topics, offer),
      outcome: try outcome(reply, offer),
    }
  })

  positions = round.positions.map(sent => PositionJson {
    topic: sent.topic,
    rung: sent.rung,
    wording: sent.wording,
  })

  match deal.pace {
    :clause => history.Round { offer: answered.first()?.offer, answer: round.answer, positions }
    :markup => history.Round { offer: none, answer: none, answered, positions }
  }
}

fn read_positions(names: TopicNames, sent: [SentPosition]) -> List<Heard> {
  var positions = List<Heard>()
  for index, position in sent {
    field = "positions[{index}]"
    topic = names.index_of(position.topic, "{field}.topic")
    if positions.any(heard => heard.topic == topic) {
      fail bad_field("{field}.topic", "is named twice")
    }

    ask: Ask = match (position.rung, position.wording) {
      (some(rung), none) => :rung(rung)
      (none, some(wording)) => :wording(wording)
      else => fail bad_field(field, "needs either a rung or a wording")
    }

    if ask is :rung(_) and position.off_ladder is not none {
      fail bad_field("{field}.off_ladder", "is only for a wording")
    }

    positions.push(Heard { topic, ask, off_ladder: position.off_ladder == true })
  }

  positions
}
