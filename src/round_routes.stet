// The route with which a reviewer records what the supplier said.
import server/http { Request, Response, SignedIn }
import server/verbs { Verbs }
import ./history { Event }
import ./matter { Matter }
import ./sent_round { SentRound }
import ./state { database }
import ./turns

pub fn add_routes(edit router: http.Router<Text>) {
  router.write("POST /negotiations/:id/rounds", record)
}

fn record(caller: SignedIn<Text>, request: Request, id: Str, round: SentRound) -> Response {
  round.check_not_empty()
  database.write(request, caller, (state, tx) => {
    turns.take_turn(edit state, tx, id, matter => play(edit matter, tx.user_id, round))
  })
}

// The order of these steps decides which refusal a round gets, if it deserves several.
fn play(edit matter: Matter, author_id: Str, round: SentRound) -> Event {
  claim if succeeds { round.turn == old matter.turn }
  claim if succeeds and author_id == matter.reviewer_id { matter.deal.withdrawn.is_empty() }

  round.check_pace(matter.deal.pace)
  turns.check_turn(matter, round.turn)
  turns.check_turn_limit(matter)
  report = round.to_report(matter.deal.playbook.topics)
  matter.record_round(author_id, report)
}
