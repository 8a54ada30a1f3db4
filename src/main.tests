// Starts the server for a scene, and checks all of its routes at once for who may see and do what.
// The scenes of each subject are in src/scenes.
import server/access_test { Customer }
import server/request_search
import server/scenarios { Reply, TestClient, anonymous }
import server/two_worlds
import ./scenes/desks {
  Desk, Opening, add_person, add_playbook, answers, four_demands, hard_opening, log_in, new_desk,
  new_reviewer, open_negotiation, path_of,
}
import ./scenes/playbook_samples { four_topics, marked_playbook, penalty_playbook }

pub fn with_server(scenario: fn()) {
  scenarios.run(main, settings: ["COUNSEL_NAME=cleo", "COUNSEL_PASSWORD=cleo password"], scenario)
}

fn open_on_new_playbook(cleo: TestClient, supplier: Str, reviewer: Str, allowance: Int) -> Reply {
  playbook = add_playbook(cleo, penalty_playbook)
  open_negotiation(cleo, Opening { supplier, playbook, reviewer, allowance })
}

// To the next two tests, each reviewer is a customer, and counsel are the staff who serve them all.
// They find every route by themselves.
fn set_up_reviewer(name: Str) -> Customer {
  cleo = log_in("cleo")
  id = add_person(cleo, name, "reviewer")
  path = path_of(open_on_new_playbook(cleo, "{name} supplies", id, 5))
  desk = Desk { cleo, ann: log_in(name), path }
  _ = desk.stonewall(2)
  _ = cleo.put("{path}/allowance", `{"allowance": 4}`)
  _ = cleo.post("{path}/fallbacks", `{"topic": "audit", "wording": "Never", "risk": 3}`)
  _ = desk.hand_over(id, allowance: 9)
  _ = cleo.put("/playbooks/{desk.playbook_id()}", penalty_playbook)
  for mark in ["false", "true"] {
    playbook = marked_playbook.replace("true", mark)
    _ = cleo.put("/playbooks/{add_playbook(cleo, playbook)}", playbook)
    fallback = `{"topic": "audit", "wording": "Marked: MARK", "risk": 3, "trade_only": MARK}`
    _ = cleo.post("{path}/fallbacks", fallback.replace("MARK", mark))
  }

  _ = desk.release("audit")
  _ = cleo.post(
    "{path}/fallbacks",
    `{"topic": "audit", "wording": "Held", "risk": 3, "trade_only": true}`,
  )

  opening = Opening { playbook: add_playbook(cleo, four_topics), reviewer: id, pace: :markup }
  by_markups = "{path_of(open_negotiation(cleo, opening))}/rounds"
  _ = desk.ann.post(by_markups, four_demands)
  _ = desk.ann.post(by_markups, answers(1, accepted: "audit", rejected: "payment"))

  spare = log_in(name)
  Customer {
    people: [desk.ann],
    staff: [cleo],
    staff_only: [
      "/people/*",
      "/playbooks/*",
      "POST /negotiations",
      "/negotiations/:id/allowance",
      "/negotiations/:id/fallbacks",
      "/negotiations/:id/releases",
      "/negotiations/:id/reviewer",
      "/negotiations/:id/walk-away",
    ],
    leavers: [(spare, spare.new_request("POST", "/logout", ""))],
  }
}

test "each route keeps reviewers apart, and counsel's routes refuse them" with scenarios {
  set_time_limit(5m)
  access_test.run(with_server, set_up_reviewer)
}

test "no sequence of requests breaks a rule" (seed: request_search.Seed) with scenarios {
  set_time_limit(5m)
  request_search.run(with_server, seed, set_up_reviewer)
}

test "another reviewer can't tell that a round was recorded" with scenarios {
  set_time_limit(2m)
  two_worlds.run(with_server, worlds => {
    desk = new_desk(penalty_playbook, allowance: 5)
    outsiders = [new_reviewer(desk.cleo, "bo"), anonymous()]
    _ = worlds.secretly(owner: desk.ann, outsiders, () => desk.round(hard_opening))
  })
}

// Bo has a negotiation of his own on either side of Ann's, so that his list has pages to compare.
test "another reviewer can't tell that a negotiation was opened" with scenarios {
  set_time_limit(2m)
  two_worlds.run(with_server, worlds => {
    cleo = log_in("cleo")
    (ann_id, bo_id) = (add_person(cleo, "ann", "reviewer"), add_person(cleo, "bo", "reviewer"))
    bo = log_in("bo")
    own = open_on_new_playbook(cleo, "Bolts", bo_id, 5).text_at("id")
    hidden = worlds.secretly(owner: log_in("ann"), outsiders: [bo, anonymous()], () => {
      open_on_new_playbook(cleo, "Acme", ann_id, 7)
    })

    _ = open_on_new_playbook(cleo, "Nuts", bo_id, 5)
    expect bo.post("/negotiations/{own}/rounds", hard_opening).status() == 200
    expect bo.post("/negotiations/{hidden.text_at("id")}/rounds", hard_opening).status() == 404
    worlds.also_get(["/negotiations?limit=1", "/negotiations?status=open&limit=1"])
  })
}
