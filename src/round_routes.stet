// The route with which a reviewer records what the supplier said.
import error
import json { Json }
import server/http { Request, Response, SignedIn }
import server/private_rows { Private }
import server/verbs { Verbs }
import ./access
import ./briefing { Briefing }
import ./negotiation { Answer, Ask, Heard }
import ./playbook { Name, Topic, Wording }
import ./playbook_json { bad_field, topic_named }
import ./refusals
import ./state { database }

pub fn add_routes(edit router: http.Router<Text>) {
  router.write("POST /negotiations/:id/rounds", record)
}

// A position is a rung of the ladder, or else the supplier's own wording.
data PositionJson { topic: Name, rung: Size? = none, wording: Wording? = none }
data Round is Json { turn: Size, answer: Answer? = none, positions: List<PositionJson> = [] }

fn record(caller: SignedIn<Text>, request: Request, id: Str, round: Round) -> Response {
  error.check(
    round.answer is not none or not round.positions.is_empty(),
    "a round needs an answer or a position",
  )
  database.write(request, caller, (state, _) => {
    var matter = access.matter(state, caller, id)
    if round.turn != matter.turn {
      fail error.conflict("the negotiation is at turn {matter.turn}", code: "stale_turn")
    }

    positions = read_positions(matter.deal.playbook.topics, round.positions)
    matter.deal.record_round(round.answer, positions) catch refusal {
      fail refusals.to_error(refusal)
    }

    matter.turn += 1
    reviewer_id = error.found(state.matters.get(id)).owner
    state.matters.put(id, Private(reviewer_id, matter))
    http.json_of(200, Briefing.of(id, matter))
  })
}

fn read_positions(topics: [Topic], sent: [PositionJson]) -> List<Heard> {
  var positions = List<Heard>()
  for index, position in sent {
    field = "positions[{index}]"
    topic = topic_named(topics, position.topic, "{field}.topic")
    if positions.any(heard => heard.topic == topic) {
      fail bad_field("{field}.topic", "is named twice")
    }

    ask: Ask = match (position.rung, position.wording) {
      (some(rung), none) => :rung(rung)
      (none, some(wording)) => :wording(wording)
      else => fail bad_field(field, "needs either a rung or a wording")
    }

    positions.push(Heard { topic, ask })
  }

  positions
}
