// Recording rounds at the clause pace, and the limits on them.
import tasks
import server/scenarios { kill, start }
import ../main { with_server }
import ./desks {
  Desk, Opening, answers, four_demands, hard_opening, is_conflict, liability_round, new_desk,
  offers_at, open_negotiation, path_of, refusal_of,
}
import ./playbook_samples { four_topics, penalty_playbook }

with scenarios

test "a trade closes the contract" {
  with_server(() => {
    desk = new_desk(penalty_playbook, allowance: 5)
    trade = desk.stonewall(2)
    expect trade.text_at("next.action") == "trade" and trade.int_at("next.package_risk") == 2
    expect trade.text_at("next.give.wording") == "Once a year"
    expect trade.text_at("next.get.wording") == "Uncapped"

    signed = desk.answer("accepted")
    expect signed.text_at("status") == "agreed" and signed.int_at("risk") == 2
    expect is_conflict(desk.answer("accepted"), "closed")
  })
}

test "a stuck negotiation goes to counsel, and no rejection is forgotten in a crash" {
  with_server(() => {
    desk = new_desk(penalty_playbook, allowance: 5)
    expect desk.stonewall(4).text_at("next.offer.wording") == "Once a year"
    kill()
    start([])

    stuck = desk.round(
      `{"turn": 5, "answer": "rejected", "positions": [{"topic": "audit", "wording": "Never"}]}`
    )
    expect stuck.text_at("status") == "needs_counsel" and stuck.int_at("risk") == 2
    expect stuck.json_at("next.stuck.0")
      == `{"topic":"liability","reason":"over_allowance","allowance_needed":9}`
    expect stuck.json_at("next.stuck.1") == `{"topic":"audit","reason":"no_fallback_left"}`
    expect desk.cleo.get("/negotiations?status=needs_counsel").int_at("negotiations.size") == 1
    expect desk.cleo.get("/negotiations?status=open").int_at("negotiations.size") == 0
  })
}

test "a round that's refused changes nothing" {
  with_server(() => {
    desk = new_desk(penalty_playbook, allowance: 5)
    before = desk.stonewall(2).body
    with_positions = `{"turn": 3, "answer": "accepted", "positions": [POSITIONS]}`
    refused = [
      (`{"topic": "tax", "rung": 0}`, 400),
      (`{"topic": "audit"}`, 400),
      (`{"topic": "audit", "rung": 1, "wording": "Never"}`, 400),
      (`{"topic": "audit", "rung": 1}, {"topic": "audit", "rung": 1}`, 400),
      (`{"topic": "liability", "rung": 2}`, 409),  // That refuses the trade's other half.
    ]
    for (positions, status) in refused {
      expect desk.round(with_positions.replace("POSITIONS", positions)).status() == status
    }

    expect desk.round(`{"turn": 3}`).status() == 400
    expect is_conflict(desk.round(`{"turn": 2, "answer": "accepted"}`), "stale_turn")
    expect is_conflict(desk.round(`{"turn": 4, "answer": "accepted"}`), "stale_turn")

    off_ladder = `{"turn": 3, "answer": "rejected", "positions": [{"topic": "audit", "rung": 2}]}`
    expect desk.round(off_ladder).text_at("error") == "not_on_ladder"
    expect desk.ann.get(desk.path).body == before
  })
}

test "the clause pace takes no answers by topic, and lists what's withdrawn" {
  with_server(() => {
    desk = new_desk(four_topics)
    _ = desk.round(four_demands)
    for _ in 0..4 { _ = desk.answer("rejected") }
    trade = desk.ann.get(desk.path)
    expect trade.json_at("next")
      == `{"action":"trade","give":{"topic":"payment","rung":1,"wording":"Net 30"},`
        + `"get":{"topic":"liability","rung":0,"wording":"Uncapped"},"package_risk":1}`
    expect desk.round(answers(5, accepted: "payment liability")).status() == 400
    expect desk.round(`{"turn": 5, "answer": "accepted", "answers": []}`).status() == 400
    position = `{"turn": 5, "positions": [{"topic": "audit", "rung": 0}]}`
    expect is_conflict(desk.round(position), "answer_needed")

    lowered = desk.cleo.put("{desk.path}/allowance", `{"allowance": 0}`)
    expect lowered.text_at("next.action") == "ask_counsel"
    expect offers_at(lowered, "withdrawn") == "payment 1 for liability 0"
  })
}

test "when two people answer the same offer at once, only one answer counts" {
  with_server(() => {
    desk = new_desk(penalty_playbook, allowance: 5)
    _ = desk.round(hard_opening)
    people = [desk.ann, desk.cleo]
    statuses = simulate(only: [], () => tasks.map_index(2, i => {
      people[i].post("{desk.path}/rounds", `{"turn": 1, "answer": "rejected"}`).status()
    }))

    expect statuses.has(200) and statuses.has(409)
    expect desk.ann.get(desk.path).text_at("next.offer.topic") == "audit"
  })
}

test "whatever fails, an acknowledged round is kept and a retry isn't counted twice" {
  with_server(() => {
    desk = new_desk(penalty_playbook, allowance: 5)
    _ = desk.round(hard_opening)
    rejection = `{"turn": 1, "answer": "rejected"}`
    reply = simulate(() => desk.round(rejection))
    if reply.end is :status(200) { expect desk.ann.get(desk.path).int_at("turn") == 2 }

    was_saved = desk.ann.get(desk.path).int_at("turn") == 2
    expect desk.round(rejection).status() == if was_saved { 409 } else { 200 }
    now = desk.ann.get(desk.path)
    expect now.int_at("turn") == 2 and now.text_at("next.offer.topic") == "audit"
  })
}

test "a negotiation takes 10,000,000 bytes of wording, and then only rungs, answers and rulings" {
  set_time_limit(2m)
  with_server(() => {
    desk = new_desk()
    Desk { cleo, ann, path } = desk
    long = "é".repeat(5000)
    for turn in 0..1000 {
      expect desk.round(liability_round(turn, long)).status() == 200
    }

    expect refusal_of(desk.round(liability_round(1000, long)))
      == "409 too_many_positions: "
        + "a negotiation takes at most 20,000 positions and 10,000,000 bytes of wording"
    kill()
    start([])

    for person in [ann, cleo] {
      refused = person.post("{path}/rounds", liability_round(1000, "x"))
      expect is_conflict(refused, "too_many_positions")
    }

    expect ann.get(path).int_at("turn") == 1000
    expect desk.round(hard_opening.replace(`"turn": 0`, `"turn": 1000`)).status() == 200
    expect desk.answer("rejected").status() == 200
    expect cleo.put("{path}/allowance", `{"allowance": 9}`).status() == 200

    reviewer = cleo.get("/people").text_at("people.1.id")
    opening = Opening { supplier: "Bolts", playbook: desk.playbook_id(), reviewer }
    other = path_of(open_negotiation(cleo, opening))
    expect ann.post("{other}/rounds", liability_round(0, long)).status() == 200
  })
}
