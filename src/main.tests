// These tests run the real server on a simulated network, disk and clock.
import json
import tasks
import server/access_test { Customer }
import server/request_search
import server/scenarios { Reply, TestClient, anonymous, kill, start }
import server/two_worlds
import ./scenes/desks {
  Desk, Opening, add_person, add_playbook, all_four, answers, desk_with_trades, four_demands,
  hard_opening, is_conflict, liability_round, log_in, markup_of, new_desk, new_reviewer, offers_at,
  open_negotiation, path_of, refusal_of,
}
import ./scenes/playbook_samples { four_topics, marked_playbook, penalty_playbook, plain_playbook }

pub fn with_server(scenario: fn()) {
  scenarios.run(main, settings: ["COUNSEL_NAME=cleo", "COUNSEL_PASSWORD=cleo password"], scenario)
}

test "wording that's pasted from the supplier's draft is found on the ladder" with scenarios {
  with_server(() => {
    desk = new_desk(penalty_playbook, allowance: 5)
    _ = desk.round(`
      {"turn": 0, "positions": [
        {"topic": "liability", "wording": "Uncapped"}, {"topic": "audit", "wording": "Once a year"}]}
      `)
    sheet = desk.ann.get("{desk.path}/sheet")
    expect sheet.json_at("topics.0.is_agreed") == "true"
    expect sheet.json_at("topics.1.theirs") == `{"rung":1,"wording":"Once a year"}`
  })
}

test "counsel's fallback and allowance get a stuck negotiation signed" with scenarios {
  with_server(() => {
    desk = new_desk(penalty_playbook, allowance: 0)
    Desk { cleo, ann, path } = desk
    _ = desk.round(
      `{"turn": 0, "positions": [{"topic": "liability", "rung": 0}, {"topic": "audit", "wording": "Never"}]}`
    )
    expect desk.answer("rejected").text_at("status") == "needs_counsel"
    expect ann.put("{path}/allowance", `{"allowance": 7}`).status() == 403
    expect cleo.put("{path}/allowance", `{"allowance": 7}`).int_at("next.offer.rung") == 1
    expect desk.answer("rejected").text_at("next.stuck.0.reason") == "no_fallback_left"
    expect is_conflict(cleo.put("{path}/allowance", `{"allowance": 1}`), "allowance_too_low")

    repeat = `{"topic": "audit", "wording": "Once a year", "risk": 7}`
    expect is_conflict(cleo.post("{path}/fallbacks", repeat), "repeated_wording")

    fallback = `{"topic": "audit", "wording": "Never", "risk": 7}`
    expect cleo.post("{path}/fallbacks", fallback).text_at("next.offer.wording") == "Never"
    expect desk.answer("accepted").text_at("status") == "agreed"
    expect is_conflict(cleo.post("{path}/walk-away", ""), "closed")

    // The fallback was for that contract alone.
    expect desk.saved_playbook().int_at("topics.1.ladder.size") == 2
  })
}

test "an offer that counsel has withdrawn can't be accepted, even at the same moment"
    with scenarios {
  with_server(() => {
    desk = new_desk(penalty_playbook, allowance: 5)
    expect desk.stonewall(2).int_at("next.package_risk") == 2
    statuses = simulate(only: [], () => tasks.map_index(2, i => {
      if i == 0 {
        desk.round(`{"turn": 3, "answer": "accepted"}`).status()
      } else {
        desk.cleo.put("{desk.path}/allowance", `{"allowance": 1}`).status()
      }
    }))

    now = desk.ann.get(desk.path)
    expect statuses.has(200) and statuses.has(409) and now.int_at("risk") <= now.int_at("allowance")
  })
}

test "a negotiation is handed over with its rejections, and its first reviewer loses it"
    with scenarios {
  with_server(() => {
    desk = new_desk(penalty_playbook, allowance: 5)
    Desk { cleo, ann, path } = desk
    repeater = ann.with_header("idempotency-key", "k")
    expect repeater.post("{path}/rounds", hard_opening).status() == 200
    for _ in 0..2 { _ = desk.answer("rejected") }

    expect desk.hand_over(add_person(cleo, "bo", "reviewer"), allowance: 1).text_at("status")
      == "needs_counsel"
    bo = log_in("bo")
    expect bo.get(path).int_at("allowance") == 1 and bo.get(path).text_at("reviewer") == "bo"
    expect cleo.get("/negotiations").text_at("negotiations.0.reviewer") == "bo"
    expect bo.get("{path}/sheet").int_at("rejected_offers.size") == 2
    expect bo.get("{path}/sheet").text_at("briefing.withdrawn.0.give.topic") == "audit"
    expect bo.get("{path}/sheet.html").body.contains("Reviewer: bo.")
    expect bo.get("{path}/history").body == cleo.get("{path}/history").body
    expect desk.event(4)
      == `{"type":"reassigned","reviewer":"bo","allowance":1,"withdrawn":[` + audit_trade + "]}"

    expect ann.get(path).status() == 404 and ann.get("{path}/history").status() == 404
    expect ann.get("/negotiations").int_at("negotiations.size") == 0
    expect repeater.post("{path}/rounds", hard_opening).status() == 409

    expect cleo.post("{path}/walk-away", "").text_at("status") == "abandoned"
    expect desk.event(5) == `{"type":"walked_away"}`
  })
}

test "a handover withdraws part of a markup, and the sheet shows both parts" with scenarios {
  with_server(() => {
    desk = desk_with_trades()
    Desk { cleo, path, .. } = desk
    _ = desk.round(answers(2, rejected: all_four))
    expect markup_of(desk.hand_over(add_person(cleo, "bo", "reviewer"), allowance: 1))
      == ("renewal 1", 1)
    kill()
    start([])

    bo = log_in("bo")
    sheet = bo.get("{path}/sheet")
    expect offers_at(sheet, "briefing.next.offers") == "renewal 1"
    expect offers_at(sheet, "briefing.withdrawn") == "audit 1 for liability 0, payment 1"
    expect desk.event(4)
      == `{"type":"reassigned","reviewer":"bo","allowance":1,"withdrawn":[`
        + audit_trade
        + `,{"give":{"topic":"payment","rung":1}}]}`
    expect bo.get("{path}/sheet.html").body.contains("<li><q>Net 30</q> on <b>payment</b>.</li>")
    expect is_conflict(bo.post("{path}/rounds", answers(4, accepted: "payment")), "no_offer")
  })
}

test "a marked rung shows its mark wherever its ladder is sent, and no other rung does"
    with scenarios {
  with_server(() => {
    desk = new_desk(marked_playbook)
    review = desk.round(`{"turn": 0, "positions": [{"topic": "liability", "rung": 2}]}`)
    ladders = [
      (desk.saved_playbook(), "topics.1.ladder"),
      (review, "next.ladder"),
      (desk.ann.get("{desk.path}/sheet"), "topics.1.ladder"),
    ]
    for (reply, ladder) in ladders {
      expect reply.json_at("{ladder}.1.trade_only") == "true"
      expect not reply.json_at("{ladder}.0").contains("trade_only")
      expect not reply.body.contains(`"trade_only":false`)
    }

    expect desk.saved_playbook().body.count("trade_only") == 1
  })
}

test "a mark is true or false, and isn't on rung 0" with scenarios {
  with_server(() => {
    Desk { cleo, path, .. } = new_desk(marked_playbook)
    on_first = marked_playbook.replace(`"At any time",`, `"At any time", "trade_only": true,`)
    refused = cleo.post("/playbooks", on_first)
    expect refused.status() == 400 and refused.text_at("field") == "topics[1].ladder"
    expect cleo.post("/playbooks", on_first.replace("true", "false")).status() == 201

    fallback = `{"topic": "audit", "wording": "Never", "risk": 4, "trade_only": true}`
    for value in [`"yes"`, `"true"`, "1", "null"] {
      expect cleo.post("/playbooks", marked_playbook.replace("true", value)).status() == 400
      expect cleo.post("{path}/fallbacks", fallback.replace("true", value)).status() == 400
    }
  })
}

test "a fallback's mark is on its ladder and in the history" with scenarios {
  with_server(() => {
    desk = new_desk(marked_playbook)
    Desk { cleo, path, .. } = desk
    fields = [
      `"topic":"audit","wording":"Seldom","risk":3}`,
      `"topic":"audit","wording":"Never","risk":4,"trade_only":true}`,
    ]
    for index, sent in fields {
      _ = cleo.post("{path}/fallbacks", `{` + sent)
      expect desk.event(index + 1) == `{"type":"fallback_added",` + sent
    }

    sheet = cleo.get("{path}/sheet")
    expect sheet.json_at("topics.1.ladder.2") == `{"rung":2,"wording":"Seldom","risk":3}`
    expect sheet.json_at("topics.1.ladder.3.trade_only") == "true"
  })
}

const audit_is_held = `{"topic":"audit","reason":"trade_only"}`

test "a marked rung is given in a trade, at its usual points" with scenarios {
  with_server(() => {
    desk = new_desk(marked_playbook)
    expect desk.stonewall(2).json_at("next")
      == `{"action":"trade","give":{"topic":"audit","rung":1,"wording":"Once a year"},`
        + `"get":{"topic":"liability","rung":0,"wording":"Uncapped"},"package_risk":2}`

    signed = desk.answer("accepted")
    expect signed.text_at("next.action") == "sign" and signed.int_at("risk") == 2
  })
}

test "a marked rung isn't offered for nothing once its trade is refused" with scenarios {
  with_server(() => {
    desk = new_desk(marked_playbook, allowance: 2)
    stuck = desk.stonewall(3)
    expect stuck.text_at("next.action") == "ask_counsel" and stuck.int_at("risk") == 0
    expect stuck.json_at("next.stuck")
      == `[{"topic":"liability","reason":"over_allowance","allowance_needed":3},`
        + "{audit_is_held}]"
    expect desk.ann.get("{desk.path}/sheet.html").body.contains(
      "<li><b>audit</b>: the next fallback is trade only, until counsel releases it.</li>"
    )
  })
}

// The supplier takes our position on liability, asks for audit 1, and rejects the first markup.
fn Desk.reject_audit(self) -> Reply {
  expect markup_of(@round(hard_opening.replace(`"rung": 2`, `"rung": 0`))) == ("audit 0", 0)
  @round(answers(1, rejected: "audit"))
}

test "a markup has no marked rung alone, and counsel hears first of an allowance that's short"
    with scenarios {
  (allowance, reason) = each(
    (8, audit_is_held),
    (1, `{"topic":"audit","reason":"over_allowance","allowance_needed":2}`),
  )
  with_server(() => {
    stuck = new_desk(marked_playbook, allowance, :markup).reject_audit()
    expect stuck.text_at("next.action") == "ask_counsel"
    expect stuck.json_at("next.stuck") == "[{reason}]"
  })
}

test "counsel releases a topic, for one contract" with scenarios {
  with_server(() => {
    desk = new_desk(marked_playbook, allowance: 2)
    Desk { cleo, ann, path } = desk
    reviewer = add_person(cleo, "bo", "reviewer")
    opening = Opening { supplier: "Bolts", playbook: desk.playbook_id(), reviewer, allowance: 2 }
    other = path_of(open_negotiation(cleo, opening))

    stuck = desk.stonewall(3)
    expect ann.post("{path}/releases", `{"topic": "audit"}`).status() == 403
    expect is_conflict(desk.release("liability"), "not_marked")
    expect desk.release("tax").status() == 400
    expect ann.get(path).body == stuck.body

    released = desk.release(" Audit")
    expect released.int_at("turn") == stuck.int_at("turn") + 1
    expect released.json_at("next")
      == `{"action":"counteroffer",`
        + `"offer":{"topic":"audit","rung":1,"wording":"Once a year"},"package_risk":2}`
    kill()
    start([])

    expect ann.get(path).body == released.body
    expect desk.event(5) == `{"type":"released","topic":"audit"}`
    expect not ann.get("{path}/sheet").contains("trade_only")
    for kept in [desk.saved_playbook(), cleo.get("{other}/sheet")] {
      expect kept.json_at("topics.1.ladder.1.trade_only") == "true"
    }

    _ = desk.cleo.post("{path}/walk-away", "")
    expect is_conflict(desk.release("audit"), "closed")
  })
}

test "an unmarked fallback doesn't get round a mark above it" with scenarios {
  with_server(() => {
    desk = new_desk(marked_playbook, pace: :markup)
    stuck = desk.reject_audit()
    fallback = `{"topic": "audit", "wording": "Never", "risk": 4}`
    expect desk.cleo.post("{desk.path}/fallbacks", fallback).json_at("next")
      == stuck.json_at("next")
    expect is_conflict(desk.release("liability"), "already_agreed")
    expect markup_of(desk.release("audit")) == ("audit 1", 2)
  })
}

test "a marked fallback waits for its release" with scenarios {
  with_server(() => {
    desk = new_desk()
    _ = desk.round(`
      {"turn": 0, "positions": [
        {"topic": "liability", "rung": 0}, {"topic": "audit", "wording": "No audits"}]}
      `)
    _ = desk.answer("rejected")
    expect desk.answer("rejected").text_at("next.stuck.0.reason") == "no_fallback_left"

    fallback = `{"topic": "audit", "wording": "On notice", "risk": 4, "trade_only": true}`
    stuck = desk.cleo.post("{desk.path}/fallbacks", fallback)
    expect stuck.json_at("next.stuck") == "[{audit_is_held}]" and stuck.int_at("risk") == 2
    expect desk.release("audit").json_at("next")
      == `{"action":"counteroffer",`
        + `"offer":{"topic":"audit","rung":2,"wording":"On notice"},"package_risk":4}`
  })
}

test "of two releases and a round at once, one release counts, and the round only in its turn"
    with scenarios {
  with_server(() => {
    desk = new_desk(marked_playbook, allowance: 2)
    _ = desk.stonewall(2)
    statuses = simulate(only: [], () => tasks.map_index(3, i => match i {
      0 => desk.round(`{"turn": 3, "answer": "rejected"}`).status()
      else => desk.release("audit").status()
    }))

    expect statuses[1..].sorted() == [200, 409]
    now = desk.ann.get(desk.path)
    expect (statuses[0], now.int_at("turn"), now.text_at("next.action")) is (200, 5, "counteroffer")
      | (409, 4, "trade")
  })
}

fn Desk.their_liability(self) -> Text { @ann.get("{@path}/sheet").json_at("topics.0.theirs") }

fn is_near(reply: Reply, rung: Int) -> Bool {
  is_conflict(reply, "near_wording")
    and reply.text_at("message").starts_with("the wording on liability is near rung {rung}:")
}

test "wording that differs in spacing or invisible characters is offered no more than its rung"
    with scenarios {
  wording = each("Capped at 200%", "Cap\u{200b}ped at 200 %", "Cap\u{ad}ped at 200 %")
  off_ladder = each(false, true)
  with_server(() => {
    desk = new_desk()
    expect desk.open_with(wording, off_ladder).int_at("next.offer.rung") == 0
    expect desk.their_liability() == `{"rung":1,"wording":"Capped at 200 %"}`
    expect desk.answer("rejected").int_at("next.offer.rung") == 1
    review = desk.answer("rejected")
    expect review.text_at("next.action") == "review" and review.text_at("next.topic") == "liability"
  })
}

test "a defined term isn't signed as our wording, but can be offered as counsel's fallback"
    with scenarios {
  with_server(() => {
    desk = new_desk(plain_playbook.replace("Uncapped", "Liable for all losses"))
    before = desk.ann.get("{desk.path}/sheet").body
    expect is_near(desk.open_with("Liable for all Losses"), 0)
    expect desk.ann.get("{desk.path}/sheet").body == before

    expect desk.open_with("Liable for all Losses", off_ladder: true).status() == 200
    expect desk.their_liability() == `{"wording":"Liable for all Losses"}`
    expect desk.event(1)
      == `{"type":"round","positions":[{"topic":"audit","rung":0},`
        + `{"topic":"liability","wording":"Liable for all Losses"}]}`
    for rung in 0..3 {
      expect desk.ann.get(desk.path).int_at("next.offer.rung") == rung
      _ = desk.answer("rejected")
    }

    fallback = `{"topic": "liability", "wording": "Liable for all Losses", "risk": 7}`
    expect desk.cleo.post("{desk.path}/fallbacks", fallback).int_at("next.offer.rung") == 3
    signed = desk.answer("accepted")
    expect signed.text_at("next.action") == "sign" and signed.int_at("risk") == 7
  })
}

test "the reviewer is asked about wording that differs in case or punctuation" with scenarios {
  (ours, theirs) = each(
    ("Capped at 200 %", "Capped at 200 %."),
    ("Capped at 200 %", "CAPPED AT 200 %"),
    ("A year's fees", "A year’s fees"),
    ("Sorumluluk sınırlıdır", "SORUMLULUK SINIRLIDIR"),
  )
  with_server(() => {
    desk = new_desk(plain_playbook.replace("Capped at 200 %", ours))
    expect is_near(desk.open_with(theirs), 1)
  })
}

test "other wording needs no off_ladder, and a rung takes none" with scenarios {
  with_server(() => {
    desk = new_desk()
    by_rung = `{"turn": 0, "positions": [{"topic": "liability", "rung": 1, "off_ladder": true}]}`
    for flag in ["true", "false"] {
      refused = desk.round(by_rung.replace("true", flag))
      expect refused.status() == 400 and refused.text_at("field") == "positions[0].off_ladder"
    }

    expect desk.open_with("Capped at 300 %").status() == 200
    expect desk.their_liability() == `{"wording":"Capped at 300 %"}`
  })
}

test "a ladder can't have the same wording twice" with scenarios {
  with_server(() => {
    Desk { cleo, path, .. } = new_desk()
    twice = plain_playbook.replace("The fees", "Capped at 200%")
    expect cleo.post("/playbooks", twice).status() == 400
    fallback = `{"topic": "liability", "wording": "Capped at 200%", "risk": 7}`
    expect is_conflict(cleo.post("{path}/fallbacks", fallback), "repeated_wording")
  })
}

test "on a ladder with near wordings, the same one counts, or else the first is named"
    with scenarios {
  with_server(() => {
    playbook =
      plain_playbook.replace("Uncapped", "Cap of 1.5x").replace("Capped at 200 %", "Cap of 15x")
    desk = new_desk(playbook)
    expect is_near(desk.open_with("Cap of 1,5x"), 0)
    expect desk.open_with("Cap of 15x").status() == 200
    expect desk.their_liability() == `{"rung":1,"wording":"Cap of 15x"}`
  })
}

test "a refusal names a topic as the playbook spells it, whatever is in the name" with scenarios {
  name = each(`"Caps" {rung} {topic} \`, "É".repeat(100))
  with_server(() => {
    desk = new_desk(plain_playbook.replace(`"liability"`, json.quote(name)))
    position = json.object().put("topic", name.lower_ascii()).put("wording", "the fees").finish()
    near = `{"turn": 0, "positions": [` + position + "]}"
    repeater = desk.ann.with_header("idempotency-key", "k")
    for _ in 0..2 {
      expect repeater.post("{desk.path}/rounds", near).text_at("message")
        == "the wording on {name} is near rung 2: send the rung that it means, or set off_ladder"
    }
  })
}

const audit_trade = `{"give":{"topic":"audit","rung":1},"get":{"topic":"liability","rung":0}}`

test "a withdrawn trade stays listed through counsel's round, until the reviewer records one"
    with scenarios {
  with_server(() => {
    desk = new_desk()
    Desk { cleo, ann, path } = desk
    _ = desk.stonewall(2)
    _ = cleo.put("{path}/allowance", `{"allowance": 1}`)
    position = `{"turn": 4, "positions": [{"topic": "liability", "wording": "None"}]}`
    expect offers_at(cleo.post("{path}/rounds", position), "withdrawn") == "audit 1 for liability 0"
    kill()
    start([])

    expect offers_at(ann.get(path), "withdrawn") == "audit 1 for liability 0"
    expect ann.get("{path}/sheet.html").body.contains("Withdrawn offers (1)")
    own = desk.round(`{"turn": 5, "positions": [{"topic": "liability", "rung": 2}]}`)
    expect own.json_at("withdrawn") == "[]"
  })
}

test "a ruling's entry in the history has the offers that it withdrew, and no others"
    with scenarios {
  (route, fields, event) = each(
    ("allowance", "", `{"type":"allowance_set","allowance":1`),
    ("reviewer", `"reviewer": "ID", `, `{"type":"reassigned","reviewer":"bob","allowance":1`),
  )
  with_server(() => {
    desk = new_desk()
    _ = desk.stonewall(2)
    body = `{` + fields.replace("ID", add_person(desk.cleo, "bob", "reviewer")) + `"allowance": 1}`
    for _ in 0..2 { _ = desk.cleo.put("{desk.path}/{route}", body) }
    expect desk.event(4) == event + `,"withdrawn":[` + audit_trade + "]}"
    expect desk.event(5) == event + "}"
    expect desk.cleo.put("{desk.path}/{route}", body.replace("1}", `1, "withdrawn": []}`)).status()
      == 400
  })
}

test "a counsel who leads a negotiation clears its withdrawn offers with a round" with scenarios {
  with_server(() => {
    desk = new_desk()
    Desk { cleo, path, .. } = desk
    _ = desk.stonewall(2)
    _ = desk.hand_over(add_person(cleo, "dev", "counsel"), allowance: 1)
    position = `{"turn": 4, "positions": [{"topic": "liability", "rung": 2}]}`
    expect cleo.post("{path}/rounds", position).int_at("withdrawn.size") == 1
    expect log_in("dev").post("{path}/rounds", position.replace("4", "5")).int_at("withdrawn.size")
      == 0
  })
}

test "when counsel and the reviewer record a round at once, only the reviewer's clears the list"
    with scenarios {
  with_server(() => {
    desk = new_desk()
    _ = desk.stonewall(2)
    _ = desk.cleo.put("{desk.path}/allowance", `{"allowance": 1}`)
    people = [desk.ann, desk.cleo]
    position = `{"turn": 4, "positions": [{"topic": "liability", "rung": 2}]}`
    statuses = simulate(only: [], () => tasks.map_index(2, i => {
      people[i].post("{desk.path}/rounds", position).status()
    }))

    listed = desk.ann.get(desk.path).int_at("withdrawn.size")
    expect (statuses[0], statuses[1], listed) is (200, 409, 0) | (409, 200, 1)
  })
}

test "counsel's allowance doesn't land on a reviewer whom they haven't seen" with scenarios {
  with_server(() => {
    desk = new_desk()
    Desk { cleo, path, .. } = desk
    _ = desk.hand_over(add_person(cleo, "bob", "reviewer"), allowance: 1)
    expect is_conflict(cleo.put("{path}/allowance", `{"allowance": 9, "turn": 0}`), "stale_turn")
    expect is_conflict(cleo.post("{path}/walk-away", `{"turn": 0}`), "stale_turn")
    expect log_in("bob").get(path).int_at("allowance") == 1

    expect cleo.put("{path}/allowance", `{"allowance": 9, "turn": 1}`).int_at("allowance") == 9
    expect cleo.post("{path}/walk-away", "").text_at("status") == "abandoned"
  })
}

type Ruling = allowance | handover | fallback | release | walk_away

// Makes a ruling that a new negotiation on the marked playbook takes.
fn Desk.rule(self, ruling: Ruling, turn: Int?) -> Reply {
  var body = json.object()
  if turn is some(named) { body = body.put("turn", named) }
  match ruling {
    :allowance => @cleo.put("{@path}/allowance", body.put("allowance", 9).finish())
    :handover => {
      body = body.put("reviewer", @cleo.get("/people").text_at("people.0.id"))
      @cleo.put("{@path}/reviewer", body.put("allowance", 1).finish())
    }
    :fallback => {
      body = body.put("topic", "audit").put("wording", "Never")
      @cleo.post("{@path}/fallbacks", body.put("risk", 4).finish())
    }
    :release => @cleo.post("{@path}/releases", body.put("topic", "audit").finish())
    :walk_away => @cleo.post("{@path}/walk-away", body.finish())
  }
}

test "every ruling is taken for the current turn or for none, and for any other changes nothing"
    with scenarios {
  (ruling, turn) = (each(Ruling.all), each(none, some(0), some(1), some(2)))
  with_server(() => {
    desk = new_desk(marked_playbook)
    Desk { ann, path, .. } = desk
    repeater = ann.with_header("idempotency-key", "k")
    briefing = repeater.post("{path}/rounds", hard_opening).body
    before = ["sheet", "history"].map(page => ann.get("{path}/{page}").body)
    reply = desk.rule(ruling, turn)
    if turn is none or turn == 1 {
      expect reply.int_at("turn") == 2 and not desk.event(2).contains("turn")
    } else {
      expect is_conflict(reply, "stale_turn")
      expect ["sheet", "history"].map(page => ann.get("{path}/{page}").body) == before
      expect repeater.post("{path}/rounds", hard_opening).body == briefing
    }
  })
}

test "of any two rulings for one turn at once, just one is taken" with scenarios {
  set_time_limit(2m)
  rulings = [each(Ruling.all), each(Ruling.all)]
  with_server(() => {
    desk = new_desk(marked_playbook)
    replies = simulate(only: [], () => tasks.map_index(2, i => desk.rule(rulings[i], 0)))
    expect replies.count(reply => is_conflict(reply, "stale_turn")) == 1
    expect desk.cleo.get(desk.path).int_at("turn") == 1
  })
}

test "walking away ignores a body's other fields, but not a turn that it can't read"
    with scenarios {
  taken = each("\n", `{}`, `{"turn": null}`, `{"why": "price"}`, `{"why": "price", "turn": 0}`)
  with_server(() => {
    Desk { cleo, path, .. } = new_desk(marked_playbook)
    for body in [`{"turn": "1"}`, `{"turn": -1}`, `{"turn": 0.5}`, `{"turn": 1`, "turn=1"] {
      expect cleo.post("{path}/walk-away", body).status() == 400
    }

    expect cleo.post("{path}/walk-away", taken).text_at("status") == "abandoned"
  })
}

test "a markup's refusals name the topic that's at fault" with scenarios {
  with_server(() => {
    desk = new_desk(pace: :markup)
    expect markup_of(desk.open_with("The fees")) == ("liability 0", 0)
    expect refusal_of(desk.round(answers(1, accepted: "audit")))
      == "409 no_offer: there's no offer to answer on audit"
    expect refusal_of(desk.round(liability_round(1, "None")))
      == "409 answer_needed: say whether the offer on liability was accepted or rejected"
  })
}

test "half a trade's refusal names the other half" with scenarios {
  with_server(() => {
    desk = new_desk(pace: :markup)
    _ = desk.round(hard_opening)
    trade = desk.round(answers(1, rejected: "liability audit"))
    expect markup_of(trade) == ("audit 1 for liability 0", 2)
    expect refusal_of(desk.round(answers(2, accepted: "audit")))
      == "409 answer_needed: say whether the offer on liability was accepted or rejected"
  })
}

test "the clause pace's refusals name no topic, since its answer names none" with scenarios {
  with_server(() => {
    desk = new_desk(marked_playbook)
    expect refusal_of(desk.answer("accepted")) == "409 no_offer: there's no offer to answer"
    _ = desk.round(hard_opening)
    expect refusal_of(desk.round(liability_round(1, "None")))
      == "409 answer_needed: say whether the offer was accepted or rejected"
  })
}

fn open_on_new_playbook(cleo: TestClient, supplier: Str, reviewer: Str, allowance: Int) -> Reply {
  playbook = add_playbook(cleo, penalty_playbook)
  open_negotiation(cleo, Opening { supplier, playbook, reviewer, allowance })
}

// To the next two tests, each reviewer is a customer, and counsel are the staff who serve them all.
// They find every route by themselves.
fn set_up_reviewer(name: Str) -> Customer {
  cleo = log_in("cleo")
  id = add_person(cleo, name, "reviewer")
  path = path_of(open_on_new_playbook(cleo, "{name} supplies", id, 5))
  desk = Desk { cleo, ann: log_in(name), path }
  _ = desk.stonewall(2)
  _ = cleo.put("{path}/allowance", `{"allowance": 4}`)
  _ = cleo.post("{path}/fallbacks", `{"topic": "audit", "wording": "Never", "risk": 3}`)
  _ = desk.hand_over(id, allowance: 9)
  _ = cleo.put("/playbooks/{desk.playbook_id()}", penalty_playbook)
  for mark in ["false", "true"] {
    playbook = marked_playbook.replace("true", mark)
    _ = cleo.put("/playbooks/{add_playbook(cleo, playbook)}", playbook)
    fallback = `{"topic": "audit", "wording": "Marked: MARK", "risk": 3, "trade_only": MARK}`
    _ = cleo.post("{path}/fallbacks", fallback.replace("MARK", mark))
  }

  _ = desk.release("audit")
  _ = cleo.post(
    "{path}/fallbacks",
    `{"topic": "audit", "wording": "Held", "risk": 3, "trade_only": true}`,
  )

  opening = Opening { playbook: add_playbook(cleo, four_topics), reviewer: id, pace: :markup }
  by_markups = "{path_of(open_negotiation(cleo, opening))}/rounds"
  _ = desk.ann.post(by_markups, four_demands)
  _ = desk.ann.post(by_markups, answers(1, accepted: "audit", rejected: "payment"))

  spare = log_in(name)
  Customer {
    people: [desk.ann],
    staff: [cleo],
    staff_only: [
      "/people/*",
      "/playbooks/*",
      "POST /negotiations",
      "/negotiations/:id/allowance",
      "/negotiations/:id/fallbacks",
      "/negotiations/:id/releases",
      "/negotiations/:id/reviewer",
      "/negotiations/:id/walk-away",
    ],
    leavers: [(spare, spare.new_request("POST", "/logout", ""))],
  }
}

test "each route keeps reviewers apart, and counsel's routes refuse them" with scenarios {
  set_time_limit(5m)
  access_test.run(with_server, set_up_reviewer)
}

test "no sequence of requests breaks a rule" (seed: request_search.Seed) with scenarios {
  set_time_limit(5m)
  request_search.run(with_server, seed, set_up_reviewer)
}

test "another reviewer can't tell that a round was recorded" with scenarios {
  set_time_limit(2m)
  two_worlds.run(with_server, worlds => {
    desk = new_desk(penalty_playbook, allowance: 5)
    outsiders = [new_reviewer(desk.cleo, "bo"), anonymous()]
    _ = worlds.secretly(owner: desk.ann, outsiders, () => desk.round(hard_opening))
  })
}

// Bo has a negotiation of his own on either side of Ann's, so that his list has pages to compare.
test "another reviewer can't tell that a negotiation was opened" with scenarios {
  set_time_limit(2m)
  two_worlds.run(with_server, worlds => {
    cleo = log_in("cleo")
    (ann_id, bo_id) = (add_person(cleo, "ann", "reviewer"), add_person(cleo, "bo", "reviewer"))
    bo = log_in("bo")
    own = open_on_new_playbook(cleo, "Bolts", bo_id, 5).text_at("id")
    hidden = worlds.secretly(owner: log_in("ann"), outsiders: [bo, anonymous()], () => {
      open_on_new_playbook(cleo, "Acme", ann_id, 7)
    })

    _ = open_on_new_playbook(cleo, "Nuts", bo_id, 5)
    expect bo.post("/negotiations/{own}/rounds", hard_opening).status() == 200
    expect bo.post("/negotiations/{hidden.text_at("id")}/rounds", hard_opening).status() == 404
    worlds.also_get(["/negotiations?limit=1", "/negotiations?status=open&limit=1"])
  })
}
