// The route with which a reviewer records what the supplier said.
import error
import json { Json }
import server/http { Request, Response, SignedIn }
import server/verbs { Verbs }
import ./history { Event, PositionJson }
import ./matter { Matter }
import ./negotiation { Answer, Ask, Heard }
import ./playbook { Name, Topic, Wording }
import ./refusals { bad_field }
import ./replies { Reply }
import ./state { database }
import ./topic_names { TopicNames }
import ./turns

pub fn add_routes(edit router: http.Router<Text>) {
  router.write("POST /negotiations/:id/rounds", record)
}

// This bounds what one negotiation stores. The largest playbook has fewer than 4,000 offers.
const max_turns = 10_000

data Round is Json { turn: Size, answer: Answer? = none, positions: List<PositionJson> = [] }

fn record(caller: SignedIn<Text>, request: Request, id: Str, round: Round) -> Response {
  error.check(
    round.answer is not none or not round.positions.is_empty(),
    "a round needs an answer or a position",
  )
  database.write(request, caller, (state, tx) => {
    turns.take_turn(edit state, tx, id, matter => play(edit matter, round))
  })
}

fn play(edit matter: Matter, round: Round) -> Event {
  claim if succeeds { round.turn == old matter.turn }

  if round.turn != matter.turn {
    fail error.conflict("the negotiation is at turn {matter.turn}", code: "stale_turn")
  }

  if matter.turn >= max_turns {
    fail error.conflict("the negotiation has had too many turns", code: "too_many_turns")
  }

  topics = matter.deal.playbook.topics
  offer = matter.deal.offers.first().map(out => history.offer_json(topics, out))
  positions = read_positions(topics, round.positions)
  matter.deal.record_round(round.answer.map(answer => Reply.to_all(answer)), positions)
  :round(history.Round { offer, answer: round.answer, positions: round.positions })
}

fn read_positions(topics: [Topic], sent: [PositionJson]) -> List<Heard> {
  names = TopicNames(topics)
  var positions = List<Heard>()
  for index, position in sent {
    field = "positions[{index}]"
    topic = names.index_of(position.topic, "{field}.topic")
    if positions.any(heard => heard.topic == topic) {
      fail bad_field("{field}.topic", "is named twice")
    }

    ask: Ask = match (position.rung, position.wording) {
      (some(rung), none) => :rung(rung)
      (none, some(wording)) => :wording(wording)
      else => fail bad_field(field, "needs either a rung or a wording")
    }

    positions.push(Heard { topic, ask })
  }

  positions
}
