// Offers that a lower allowance takes back.
import tasks
import server/scenarios { kill, start }
import ../main { with_server }
import ./desks {
  Desk, add_person, all_four, answers, audit_trade, desk_with_trades, is_conflict, log_in,
  markup_of, new_desk, offers_at,
}
import ./playbook_samples { penalty_playbook }

with scenarios

test "an offer that counsel has withdrawn can't be accepted, even at the same moment" {
  with_server(() => {
    desk = new_desk(penalty_playbook, allowance: 5)
    expect desk.stonewall(2).int_at("next.package_risk") == 2
    statuses = simulate(only: [], () => tasks.map_index(2, i => {
      if i == 0 {
        desk.round(`{"turn": 3, "answer": "accepted"}`).status()
      } else {
        desk.cleo.put("{desk.path}/allowance", `{"allowance": 1}`).status()
      }
    }))

    now = desk.ann.get(desk.path)
    expect statuses.has(200) and statuses.has(409) and now.int_at("risk") <= now.int_at("allowance")
  })
}

test "a handover withdraws part of a markup, and the sheet shows both parts" {
  with_server(() => {
    desk = desk_with_trades()
    Desk { cleo, path, .. } = desk
    _ = desk.round(answers(2, rejected: all_four))
    expect markup_of(desk.hand_over(add_person(cleo, "bo", "reviewer"), allowance: 1))
      == ("renewal 1", 1)
    kill()
    start([])

    bo = log_in("bo")
    sheet = bo.get("{path}/sheet")
    expect offers_at(sheet, "briefing.next.offers") == "renewal 1"
    expect offers_at(sheet, "briefing.withdrawn") == "audit 1 for liability 0, payment 1"
    expect desk.event(4)
      == `{"type":"reassigned","reviewer":"bo","allowance":1,"withdrawn":[`
        + audit_trade
        + `,{"give":{"topic":"payment","rung":1}}]}`
    expect bo.get("{path}/sheet.html").body.contains("<li><q>Net 30</q> on <b>payment</b>.</li>")
    expect is_conflict(bo.post("{path}/rounds", answers(4, accepted: "payment")), "no_offer")
  })
}

test "a ruling's entry in the history has the offers that it withdrew, and no others" {
  (route, fields, event) = each(
    ("allowance", "", `{"type":"allowance_set","allowance":1`),
    ("reviewer", `"reviewer": "ID", `, `{"type":"reassigned","reviewer":"bob","allowance":1`),
  )
  with_server(() => {
    desk = new_desk()
    _ = desk.stonewall(2)
    body = `{` + fields.replace("ID", add_person(desk.cleo, "bob", "reviewer")) + `"allowance": 1}`
    for _ in 0..2 { _ = desk.cleo.put("{desk.path}/{route}", body) }
    expect desk.event(4) == event + `,"withdrawn":[` + audit_trade + "]}"
    expect desk.event(5) == event + "}"
    expect desk.cleo.put("{desk.path}/{route}", body.replace("1}", `1, "withdrawn": []}`)).status()
      == 400
  })
}

test "a withdrawn trade stays listed through counsel's round, until the reviewer records one" {
  with_server(() => {
    desk = new_desk()
    Desk { cleo, ann, path } = desk
    _ = desk.stonewall(2)
    _ = cleo.put("{path}/allowance", `{"allowance": 1}`)
    position = `{"turn": 4, "positions": [{"topic": "liability", "wording": "None"}]}`
    expect offers_at(cleo.post("{path}/rounds", position), "withdrawn") == "audit 1 for liability 0"
    kill()
    start([])

    expect offers_at(ann.get(path), "withdrawn") == "audit 1 for liability 0"
    expect ann.get("{path}/sheet.html").body.contains("Withdrawn offers (1)")
    own = desk.round(`{"turn": 5, "positions": [{"topic": "liability", "rung": 2}]}`)
    expect own.json_at("withdrawn") == "[]"
  })
}

test "a counsel who leads a negotiation clears its withdrawn offers with a round" {
  with_server(() => {
    desk = new_desk()
    Desk { cleo, path, .. } = desk
    _ = desk.stonewall(2)
    _ = desk.hand_over(add_person(cleo, "dev", "counsel"), allowance: 1)
    position = `{"turn": 4, "positions": [{"topic": "liability", "rung": 2}]}`
    expect cleo.post("{path}/rounds", position).int_at("withdrawn.size") == 1
    expect log_in("dev").post("{path}/rounds", position.replace("4", "5")).int_at("withdrawn.size")
      == 0
  })
}

test "when counsel and the reviewer record a round at once, only the reviewer's clears the list" {
  with_server(() => {
    desk = new_desk()
    _ = desk.stonewall(2)
    _ = desk.cleo.put("{desk.path}/allowance", `{"allowance": 1}`)
    people = [desk.ann, desk.cleo]
    position = `{"turn": 4, "positions": [{"topic": "liability", "rung": 2}]}`
    statuses = simulate(only: [], () => tasks.map_index(2, i => {
      people[i].post("{desk.path}/rounds", position).status()
    }))

    listed = desk.ann.get(desk.path).int_at("withdrawn.size")
    expect (statuses[0], statuses[1], listed) is (200, 409, 0) | (409, 200, 1)
  })
}

test "a withdrawn trade is still listed when counsel's round ends the negotiation" {
  with_server(() => {
    desk = new_desk()
    Desk { cleo, path, .. } = desk
    _ = desk.stonewall(2)
    _ = cleo.put("{path}/allowance", `{"allowance": 1}`)
    positions = `[{"topic": "liability", "rung": 0}, {"topic": "audit", "rung": 0}]`
    signed = cleo.post("{path}/rounds", `{"turn": 4, "positions": ` + positions + "}")
    expect signed.text_at("status") == "agreed" and signed.text_at("next.action") == "sign"
    expect signed.int_at("risk") == 0
    expect offers_at(signed, "withdrawn") == "audit 1 for liability 0"
  })
}
