import error
import ./negotiation { Refusal }
import ./offers { Answer }
import ./refusals
import ./samples { matter_after, new_matter }
import ./sent_round { SentPosition, TopicAnswer }
import ./tally { Tally }

const ann = "id of ann"

test "a round is taken until the 10,000th turn" {
  var matter = Matter { ..matter_after(1), turn: 9999 }
  expect play(edit matter, ann, SentRound { turn: 9999, answer: :rejected }) succeeds

  matter.turn = 10_000
  expect play(edit matter, ann, SentRound { turn: 10_000, answer: :rejected }) fails error.Error {
    status: 409,
    ..,
  }
}

test "a round is taken if it reaches a limit, but not if it passes one" {
  (room, byte_room) = (each(0..=3), each(0, 7, 8, 9))
  tally = Tally { positions: 20_000 - room, wording_bytes: 10_000_000 - byte_room }
  var matter = Matter { ..matter_after(1), tally }
  expect play(edit matter, ann, SentRound { turn: 1, answer: :rejected }) succeeds

  positions: List<SentPosition> = [
    SentPosition { topic: "audit", rung: 1 },
    SentPosition { topic: "payment", wording: "Net  30 " },
  ]
  round = SentRound { turn: 1, answer: :rejected, positions }
  if room >= 2 and byte_room >= 8 {
    expect play(edit matter, ann, round) succeeds
  } else {
    expect play(edit matter, ann, round) fails Refusal.too_many_positions
  }
}

test "positions go to the topics that they name, in whatever order they come" {
  var matter = new_matter()
  positions: List<SentPosition> = [
    SentPosition { topic: " Payment", wording: "On signing" },
    SentPosition { topic: "LAW", rung: 0 },
    SentPosition { topic: "liability", rung: 2 },
  ]

  _ = play(edit matter, ann, SentRound { turn: 0, positions })
  expect matter.deal.stances == [:asks(2), :unheard, :off_ladder("On signing"), :agreed]
}

// What a round has on one topic.
data Mention { answer: Answer?, has_position: Bool }

test "a markup's round is refused just when a topic is at fault, and the client is told of one" (
  mentions: [Mention; 4],
) {
  var matter = matter_after(each(1..=3), :markup)
  (topics, offers) = (copy matter.deal.playbook.topics, copy matter.deal.offers)
  var answers = List<TopicAnswer>(), positions = List<SentPosition>()
  var strays = List<Text>(), unanswered = List<Text>()
  for index, mention in mentions {
    topic = topics[index].name
    offer = offers.first_where(one => one.is_about(index))
    if mention.has_position { positions.push(SentPosition { topic, rung: 0 }) }
    if mention.answer is some(answer) {
      answers.push(TopicAnswer { topic, answer })
      if offer is none { strays.push(topic) }
    } else if offer is some(out) {
      is_half = any other in 0..4 { out.is_about(other) and mentions[other].answer is not none }
      if is_half or mention.has_position { unanswered.push(topic) }
    }
  }

  (code, at_fault) = if strays.is_empty() {
    ("answer_needed", unanswered)
  } else {
    ("no_offer", strays)
  }

  _ = play(edit matter, ann, SentRound {
    turn: matter.turn,
    answers,
    positions,
  }) catch Refusal(refusal) {
    failure = refusals.to_error(refusal, topics)
    if at_fault.is_empty() {
      expect refusal is :already_agreed
    } else {
      expect failure.code == code
      expect refusals.unlogged_message(failure) is some(message)
        and at_fault.any(named => message.words().has(named))
    }

    return
  }

  expect at_fault.is_empty()
}
