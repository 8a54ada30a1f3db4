// These tests run the real server on a simulated network, disk and clock.
import json
import tasks
import server/access_test { Customer }
import server/request_search
import server/scenarios { Reply, TestClient, anonymous, kill, start }
import server/two_worlds
import ./scenes/desks {
  Desk, Opening, add_person, add_playbook, all_four, answers, desk_with_trades, four_demands,
  hard_opening, is_conflict, liability_round, log_in, markup_of, new_desk, new_reviewer, offers_at,
  open_negotiation, path_of, refusal_of,
}
import ./scenes/playbook_samples { four_topics, marked_playbook, penalty_playbook, plain_playbook }

pub fn with_server(scenario: fn()) {
  scenarios.run(main, settings: ["COUNSEL_NAME=cleo", "COUNSEL_PASSWORD=cleo password"], scenario)
}

test "counsel's fallback and allowance get a stuck negotiation signed" with scenarios {
  with_server(() => {
    desk = new_desk(penalty_playbook, allowance: 0)
    Desk { cleo, ann, path } = desk
    _ = desk.round(
      `{"turn": 0, "positions": [{"topic": "liability", "rung": 0}, {"topic": "audit", "wording": "Never"}]}`
    )
    expect desk.answer("rejected").text_at("status") == "needs_counsel"
    expect ann.put("{path}/allowance", `{"allowance": 7}`).status() == 403
    expect cleo.put("{path}/allowance", `{"allowance": 7}`).int_at("next.offer.rung") == 1
    expect desk.answer("rejected").text_at("next.stuck.0.reason") == "no_fallback_left"
    expect is_conflict(cleo.put("{path}/allowance", `{"allowance": 1}`), "allowance_too_low")

    repeat = `{"topic": "audit", "wording": "Once a year", "risk": 7}`
    expect is_conflict(cleo.post("{path}/fallbacks", repeat), "repeated_wording")

    fallback = `{"topic": "audit", "wording": "Never", "risk": 7}`
    expect cleo.post("{path}/fallbacks", fallback).text_at("next.offer.wording") == "Never"
    expect desk.answer("accepted").text_at("status") == "agreed"
    expect is_conflict(cleo.post("{path}/walk-away", ""), "closed")

    // The fallback was for that contract alone.
    expect desk.saved_playbook().int_at("topics.1.ladder.size") == 2
  })
}

test "an offer that counsel has withdrawn can't be accepted, even at the same moment"
    with scenarios {
  with_server(() => {
    desk = new_desk(penalty_playbook, allowance: 5)
    expect desk.stonewall(2).int_at("next.package_risk") == 2
    statuses = simulate(only: [], () => tasks.map_index(2, i => {
      if i == 0 {
        desk.round(`{"turn": 3, "answer": "accepted"}`).status()
      } else {
        desk.cleo.put("{desk.path}/allowance", `{"allowance": 1}`).status()
      }
    }))

    now = desk.ann.get(desk.path)
    expect statuses.has(200) and statuses.has(409) and now.int_at("risk") <= now.int_at("allowance")
  })
}

test "a negotiation is handed over with its rejections, and its first reviewer loses it"
    with scenarios {
  with_server(() => {
    desk = new_desk(penalty_playbook, allowance: 5)
    Desk { cleo, ann, path } = desk
    repeater = ann.with_header("idempotency-key", "k")
    expect repeater.post("{path}/rounds", hard_opening).status() == 200
    for _ in 0..2 { _ = desk.answer("rejected") }

    expect desk.hand_over(add_person(cleo, "bo", "reviewer"), allowance: 1).text_at("status")
      == "needs_counsel"
    bo = log_in("bo")
    expect bo.get(path).int_at("allowance") == 1 and bo.get(path).text_at("reviewer") == "bo"
    expect cleo.get("/negotiations").text_at("negotiations.0.reviewer") == "bo"
    expect bo.get("{path}/sheet").int_at("rejected_offers.size") == 2
    expect bo.get("{path}/sheet").text_at("briefing.withdrawn.0.give.topic") == "audit"
    expect bo.get("{path}/sheet.html").body.contains("Reviewer: bo.")
    expect bo.get("{path}/history").body == cleo.get("{path}/history").body
    expect desk.event(4)
      == `{"type":"reassigned","reviewer":"bo","allowance":1,"withdrawn":[` + audit_trade + "]}"

    expect ann.get(path).status() == 404 and ann.get("{path}/history").status() == 404
    expect ann.get("/negotiations").int_at("negotiations.size") == 0
    expect repeater.post("{path}/rounds", hard_opening).status() == 409

    expect cleo.post("{path}/walk-away", "").text_at("status") == "abandoned"
    expect desk.event(5) == `{"type":"walked_away"}`
  })
}

test "a handover withdraws part of a markup, and the sheet shows both parts" with scenarios {
  with_server(() => {
    desk = desk_with_trades()
    Desk { cleo, path, .. } = desk
    _ = desk.round(answers(2, rejected: all_four))
    expect markup_of(desk.hand_over(add_person(cleo, "bo", "reviewer"), allowance: 1))
      == ("renewal 1", 1)
    kill()
    start([])

    bo = log_in("bo")
    sheet = bo.get("{path}/sheet")
    expect offers_at(sheet, "briefing.next.offers") == "renewal 1"
    expect offers_at(sheet, "briefing.withdrawn") == "audit 1 for liability 0, payment 1"
    expect desk.event(4)
      == `{"type":"reassigned","reviewer":"bo","allowance":1,"withdrawn":[`
        + audit_trade
        + `,{"give":{"topic":"payment","rung":1}}]}`
    expect bo.get("{path}/sheet.html").body.contains("<li><q>Net 30</q> on <b>payment</b>.</li>")
    expect is_conflict(bo.post("{path}/rounds", answers(4, accepted: "payment")), "no_offer")
  })
}

const audit_trade = `{"give":{"topic":"audit","rung":1},"get":{"topic":"liability","rung":0}}`

test "a withdrawn trade stays listed through counsel's round, until the reviewer records one"
    with scenarios {
  with_server(() => {
    desk = new_desk()
    Desk { cleo, ann, path } = desk
    _ = desk.stonewall(2)
    _ = cleo.put("{path}/allowance", `{"allowance": 1}`)
    position = `{"turn": 4, "positions": [{"topic": "liability", "wording": "None"}]}`
    expect offers_at(cleo.post("{path}/rounds", position), "withdrawn") == "audit 1 for liability 0"
    kill()
    start([])

    expect offers_at(ann.get(path), "withdrawn") == "audit 1 for liability 0"
    expect ann.get("{path}/sheet.html").body.contains("Withdrawn offers (1)")
    own = desk.round(`{"turn": 5, "positions": [{"topic": "liability", "rung": 2}]}`)
    expect own.json_at("withdrawn") == "[]"
  })
}

test "a ruling's entry in the history has the offers that it withdrew, and no others"
    with scenarios {
  (route, fields, event) = each(
    ("allowance", "", `{"type":"allowance_set","allowance":1`),
    ("reviewer", `"reviewer": "ID", `, `{"type":"reassigned","reviewer":"bob","allowance":1`),
  )
  with_server(() => {
    desk = new_desk()
    _ = desk.stonewall(2)
    body = `{` + fields.replace("ID", add_person(desk.cleo, "bob", "reviewer")) + `"allowance": 1}`
    for _ in 0..2 { _ = desk.cleo.put("{desk.path}/{route}", body) }
    expect desk.event(4) == event + `,"withdrawn":[` + audit_trade + "]}"
    expect desk.event(5) == event + "}"
    expect desk.cleo.put("{desk.path}/{route}", body.replace("1}", `1, "withdrawn": []}`)).status()
      == 400
  })
}

test "a counsel who leads a negotiation clears its withdrawn offers with a round" with scenarios {
  with_server(() => {
    desk = new_desk()
    Desk { cleo, path, .. } = desk
    _ = desk.stonewall(2)
    _ = desk.hand_over(add_person(cleo, "dev", "counsel"), allowance: 1)
    position = `{"turn": 4, "positions": [{"topic": "liability", "rung": 2}]}`
    expect cleo.post("{path}/rounds", position).int_at("withdrawn.size") == 1
    expect log_in("dev").post("{path}/rounds", position.replace("4", "5")).int_at("withdrawn.size")
      == 0
  })
}

test "when counsel and the reviewer record a round at once, only the reviewer's clears the list"
    with scenarios {
  with_server(() => {
    desk = new_desk()
    _ = desk.stonewall(2)
    _ = desk.cleo.put("{desk.path}/allowance", `{"allowance": 1}`)
    people = [desk.ann, desk.cleo]
    position = `{"turn": 4, "positions": [{"topic": "liability", "rung": 2}]}`
    statuses = simulate(only: [], () => tasks.map_index(2, i => {
      people[i].post("{desk.path}/rounds", position).status()
    }))

    listed = desk.ann.get(desk.path).int_at("withdrawn.size")
    expect (statuses[0], statuses[1], listed) is (200, 409, 0) | (409, 200, 1)
  })
}

test "counsel's allowance doesn't land on a reviewer whom they haven't seen" with scenarios {
  with_server(() => {
    desk = new_desk()
    Desk { cleo, path, .. } = desk
    _ = desk.hand_over(add_person(cleo, "bob", "reviewer"), allowance: 1)
    expect is_conflict(cleo.put("{path}/allowance", `{"allowance": 9, "turn": 0}`), "stale_turn")
    expect is_conflict(cleo.post("{path}/walk-away", `{"turn": 0}`), "stale_turn")
    expect log_in("bob").get(path).int_at("allowance") == 1

    expect cleo.put("{path}/allowance", `{"allowance": 9, "turn": 1}`).int_at("allowance") == 9
    expect cleo.post("{path}/walk-away", "").text_at("status") == "abandoned"
  })
}

type Ruling = allowance | handover | fallback | release | walk_away

// Makes a ruling that a new negotiation on the marked playbook takes.
fn Desk.rule(self, ruling: Ruling, turn: Int?) -> Reply {
  var body = json.object()
  if turn is some(named) { body = body.put("turn", named) }
  match ruling {
    :allowance => @cleo.put("{@path}/allowance", body.put("allowance", 9).finish())
    :handover => {
      body = body.put("reviewer", @cleo.get("/people").text_at("people.0.id"))
      @cleo.put("{@path}/reviewer", body.put("allowance", 1).finish())
    }
    :fallback => {
      body = body.put("topic", "audit").put("wording", "Never")
      @cleo.post("{@path}/fallbacks", body.put("risk", 4).finish())
    }
    :release => @cleo.post("{@path}/releases", body.put("topic", "audit").finish())
    :walk_away => @cleo.post("{@path}/walk-away", body.finish())
  }
}

test "every ruling is taken for the current turn or for none, and for any other changes nothing"
    with scenarios {
  (ruling, turn) = (each(Ruling.all), each(none, some(0), some(1), some(2)))
  with_server(() => {
    desk = new_desk(marked_playbook)
    Desk { ann, path, .. } = desk
    repeater = ann.with_header("idempotency-key", "k")
    briefing = repeater.post("{path}/rounds", hard_opening).body
    before = ["sheet", "history"].map(page => ann.get("{path}/{page}").body)
    reply = desk.rule(ruling, turn)
    if turn is none or turn == 1 {
      expect reply.int_at("turn") == 2 and not desk.event(2).contains("turn")
    } else {
      expect is_conflict(reply, "stale_turn")
      expect ["sheet", "history"].map(page => ann.get("{path}/{page}").body) == before
      expect repeater.post("{path}/rounds", hard_opening).body == briefing
    }
  })
}

test "of any two rulings for one turn at once, just one is taken" with scenarios {
  set_time_limit(2m)
  rulings = [each(Ruling.all), each(Ruling.all)]
  with_server(() => {
    desk = new_desk(marked_playbook)
    replies = simulate(only: [], () => tasks.map_index(2, i => desk.rule(rulings[i], 0)))
    expect replies.count(reply => is_conflict(reply, "stale_turn")) == 1
    expect desk.cleo.get(desk.path).int_at("turn") == 1
  })
}

test "walking away ignores a body's other fields, but not a turn that it can't read"
    with scenarios {
  taken = each("\n", `{}`, `{"turn": null}`, `{"why": "price"}`, `{"why": "price", "turn": 0}`)
  with_server(() => {
    Desk { cleo, path, .. } = new_desk(marked_playbook)
    for body in [`{"turn": "1"}`, `{"turn": -1}`, `{"turn": 0.5}`, `{"turn": 1`, "turn=1"] {
      expect cleo.post("{path}/walk-away", body).status() == 400
    }

    expect cleo.post("{path}/walk-away", taken).text_at("status") == "abandoned"
  })
}

fn open_on_new_playbook(cleo: TestClient, supplier: Str, reviewer: Str, allowance: Int) -> Reply {
  playbook = add_playbook(cleo, penalty_playbook)
  open_negotiation(cleo, Opening { supplier, playbook, reviewer, allowance })
}

// To the next two tests, each reviewer is a customer, and counsel are the staff who serve them all.
// They find every route by themselves.
fn set_up_reviewer(name: Str) -> Customer {
  cleo = log_in("cleo")
  id = add_person(cleo, name, "reviewer")
  path = path_of(open_on_new_playbook(cleo, "{name} supplies", id, 5))
  desk = Desk { cleo, ann: log_in(name), path }
  _ = desk.stonewall(2)
  _ = cleo.put("{path}/allowance", `{"allowance": 4}`)
  _ = cleo.post("{path}/fallbacks", `{"topic": "audit", "wording": "Never", "risk": 3}`)
  _ = desk.hand_over(id, allowance: 9)
  _ = cleo.put("/playbooks/{desk.playbook_id()}", penalty_playbook)
  for mark in ["false", "true"] {
    playbook = marked_playbook.replace("true", mark)
    _ = cleo.put("/playbooks/{add_playbook(cleo, playbook)}", playbook)
    fallback = `{"topic": "audit", "wording": "Marked: MARK", "risk": 3, "trade_only": MARK}`
    _ = cleo.post("{path}/fallbacks", fallback.replace("MARK", mark))
  }

  _ = desk.release("audit")
  _ = cleo.post(
    "{path}/fallbacks",
    `{"topic": "audit", "wording": "Held", "risk": 3, "trade_only": true}`,
  )

  opening = Opening { playbook: add_playbook(cleo, four_topics), reviewer: id, pace: :markup }
  by_markups = "{path_of(open_negotiation(cleo, opening))}/rounds"
  _ = desk.ann.post(by_markups, four_demands)
  _ = desk.ann.post(by_markups, answers(1, accepted: "audit", rejected: "payment"))

  spare = log_in(name)
  Customer {
    people: [desk.ann],
    staff: [cleo],
    staff_only: [
      "/people/*",
      "/playbooks/*",
      "POST /negotiations",
      "/negotiations/:id/allowance",
      "/negotiations/:id/fallbacks",
      "/negotiations/:id/releases",
      "/negotiations/:id/reviewer",
      "/negotiations/:id/walk-away",
    ],
    leavers: [(spare, spare.new_request("POST", "/logout", ""))],
  }
}

test "each route keeps reviewers apart, and counsel's routes refuse them" with scenarios {
  set_time_limit(5m)
  access_test.run(with_server, set_up_reviewer)
}

test "no sequence of requests breaks a rule" (seed: request_search.Seed) with scenarios {
  set_time_limit(5m)
  request_search.run(with_server, seed, set_up_reviewer)
}

test "another reviewer can't tell that a round was recorded" with scenarios {
  set_time_limit(2m)
  two_worlds.run(with_server, worlds => {
    desk = new_desk(penalty_playbook, allowance: 5)
    outsiders = [new_reviewer(desk.cleo, "bo"), anonymous()]
    _ = worlds.secretly(owner: desk.ann, outsiders, () => desk.round(hard_opening))
  })
}

// Bo has a negotiation of his own on either side of Ann's, so that his list has pages to compare.
test "another reviewer can't tell that a negotiation was opened" with scenarios {
  set_time_limit(2m)
  two_worlds.run(with_server, worlds => {
    cleo = log_in("cleo")
    (ann_id, bo_id) = (add_person(cleo, "ann", "reviewer"), add_person(cleo, "bo", "reviewer"))
    bo = log_in("bo")
    own = open_on_new_playbook(cleo, "Bolts", bo_id, 5).text_at("id")
    hidden = worlds.secretly(owner: log_in("ann"), outsiders: [bo, anonymous()], () => {
      open_on_new_playbook(cleo, "Acme", ann_id, 7)
    })

    _ = open_on_new_playbook(cleo, "Nuts", bo_id, 5)
    expect bo.post("/negotiations/{own}/rounds", hard_opening).status() == 200
    expect bo.post("/negotiations/{hidden.text_at("id")}/rounds", hard_opening).status() == 404
    worlds.also_get(["/negotiations?limit=1", "/negotiations?status=open&limit=1"])
  })
}
