// A round as a client sends it, with each topic called by its name. One that makes no sense
// gets 400.
import error
import json { Json }
import ./history { PositionJson }
import ./matter { Report }
import ./negotiation { Ask, Heard, Pace }
import ./offers { Answer, Reply }
import ./playbook { Name, Topic, Wording }
import ./refusals { bad_field }
import ./topic_names { TopicNames }

// `answer` is for the clause pace, and `answers` for a markup.
pub data SentRound is Json {
  turn: Size,
  answer: Answer? = none,
  answers: List<TopicAnswer>? = none,
  positions: List<SentPosition> = [],
}

pub data TopicAnswer { topic: Name, answer: Answer }

pub data SentPosition {
  topic: Name,
  rung: Size? = none,
  wording: Wording? = none,
  off_ladder: Bool? = none,
}

pub fn SentRound.check_not_empty(self) {
  has_answer = @answer is not none or @answers is some([_, ..])
  error.check(has_answer or not @positions.is_empty(), "a round needs an answer or a position")
}

pub fn SentRound.check_pace(self, pace: Pace) {
  match pace {
    :clause => if @answers is not none { fail bad_field("answers", "is only for a markup") }
    :markup => if @answer is not none { fail bad_field("answer", "isn't for a markup") }
  }
}

pub fn SentRound.to_report(self, topics: [Topic]) -> Report {
  names = TopicNames(topics)
  Report {
    reply: read_reply(names, self),
    positions: read_positions(names, @positions),
    as_sent: @positions.map(sent => PositionJson {
      topic: sent.topic,
      rung: sent.rung,
      wording: sent.wording,
    }),
  }
}

fn read_reply(names: TopicNames, round: SentRound) -> Reply? {
  if round.answer is some(answer) { return :to_all(answer) }
  var answers = Map<Size, Answer>()
  for index, sent in try round.answers {
    field = "answers[{index}].topic"
    topic = names.index_of(sent.topic, field)
    if answers.has(topic) { fail bad_field(field, "is named twice") }
    answers[topic] = sent.answer
  }

  :by_topic(answers)
}

fn read_positions(names: TopicNames, sent: [SentPosition]) -> List<Heard> {
  var positions = List<Heard>()
  for index, position in sent {
    field = "positions[{index}]"
    topic = names.index_of(position.topic, "{field}.topic")
    if positions.any(heard => heard.topic == topic) {
      fail bad_field("{field}.topic", "is named twice")
    }

    ask: Ask = match (position.rung, position.wording) {
      (some(rung), none) => :rung(rung)
      (none, some(wording)) => :wording(wording)
      else => fail bad_field(field, "needs either a rung or a wording")
    }

    if ask is :rung(_) and position.off_ladder is not none {
      fail bad_field("{field}.off_ladder", "is only for a wording")
    }

    positions.push(Heard { topic, ask, off_ladder: position.off_ladder == true })
  }

  positions
}
