// Opening a negotiation.
import json
import server/scenarios
import ../main { with_server }
import ./desks {
  Desk, Opening, add_person, add_playbook, is_conflict, log_in, new_desk, new_reviewer,
  open_negotiation,
}
import ./playbook_samples { four_topics, penalty_playbook }

with scenarios

test "a negotiation is seen by its reviewer and counsel, and outlasts its playbook" {
  with_server(() => {
    desk = new_desk(penalty_playbook, allowance: 5)
    Desk { cleo, ann, path } = desk
    expect cleo.delete("/playbooks/{desk.playbook_id()}").status() == 204

    for person in [ann, cleo] {
      shown = person.get(path)
      expect shown.text_at("next.action") == "review" and shown.text_at("next.topic") == "liability"
      expect shown.text_at("next.ladder.1.wording") == "Capped at 200 %"
      expect person.get("/negotiations").text_at("negotiations.0.supplier") == "Acme"
      expect person.get("/negotiations?status=agreed").int_at("negotiations.size") == 0
    }

    bo = new_reviewer(cleo, "bo")
    expect bo.get(path).status() == 404 and bo.get("/negotiations").int_at("negotiations.size") == 0
  })
}

test "a negotiation needs an active reviewer and an allowance in whole points" {
  with_server(() => {
    cleo = log_in("cleo")
    reviewer = add_person(cleo, "ann", "reviewer")
    opening = Opening { playbook: add_playbook(cleo, penalty_playbook), reviewer }
    expect open_negotiation(cleo, Opening { ..opening, reviewer: "nobody" }).status() == 404
    expect open_negotiation(cleo, Opening { ..opening, allowance: -1 }).status() == 400
    expect cleo.delete("/people/{reviewer}").status() == 204
    expect is_conflict(open_negotiation(cleo, opening), "disabled")
  })
}

test "a negotiation isn't opened if even our preferred package is over its allowance" {
  with_server(() => {
    cleo = log_in("cleo")
    risky = add_playbook(cleo, penalty_playbook.replace(`"risk": 0`, `"risk": 1`))
    reviewer = add_person(cleo, "ann", "reviewer")
    refused = open_negotiation(cleo, Opening { playbook: risky, reviewer, allowance: 1 })
    expect refused.text_at("message") == "the allowance has to be at least 2"
    expect cleo.get("/negotiations").int_at("negotiations.size") == 0
  })
}

test "counsel chooses a negotiation's pace" {
  with_server(() => {
    cleo = log_in("cleo")
    reviewer = add_person(cleo, "ann", "reviewer")
    opening = Opening { playbook: add_playbook(cleo, four_topics), reviewer }
    expect open_negotiation(cleo, opening).text_at("pace") == "clause"

    body = json.encode(Opening { ..opening, pace: :markup })
    for pace in [`"clause"`, `"markup"`] {
      expect cleo.post("/negotiations", body.replace(`"markup"`, pace)).json_at("pace") == pace
    }

    for pace in [`"fast"`, `"Markup"`, `""`, "null", "1", `["markup"]`, `{"markup":[]}`] {
      expect cleo.post("/negotiations", body.replace(`"markup"`, pace)).status() == 400
    }
  })
}
