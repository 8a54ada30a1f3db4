// Rungs that are marked as trade-only, and counsel's releases of them.
import tasks
import server/scenarios { Reply, kill, start }
import ../main { with_server }
import ./desks {
  Desk, Opening, add_person, answers, hard_opening, is_conflict, markup_of, new_desk,
  open_negotiation, path_of,
}
import ./playbook_samples { marked_playbook }

with scenarios

const audit_is_held = `{"topic":"audit","reason":"trade_only"}`

// The supplier takes our position on liability, asks for audit 1, and rejects the first markup.
fn Desk.reject_audit(self) -> Reply {
  expect markup_of(@round(hard_opening.replace(`"rung": 2`, `"rung": 0`))) == ("audit 0", 0)
  @round(answers(1, rejected: "audit"))
}

test "a marked rung shows its mark wherever its ladder is sent, and no other rung does" {
  with_server(() => {
    desk = new_desk(marked_playbook)
    review = desk.round(`{"turn": 0, "positions": [{"topic": "liability", "rung": 2}]}`)
    ladders = [
      (desk.saved_playbook(), "topics.1.ladder"),
      (review, "next.ladder"),
      (desk.ann.get("{desk.path}/sheet"), "topics.1.ladder"),
    ]
    for (reply, ladder) in ladders {
      expect reply.json_at("{ladder}.1.trade_only") == "true"
      expect not reply.json_at("{ladder}.0").contains("trade_only")
      expect not reply.body.contains(`"trade_only":false`)
    }

    expect desk.saved_playbook().body.count("trade_only") == 1
  })
}

test "a mark is true or false, and isn't on rung 0" {
  with_server(() => {
    Desk { cleo, path, .. } = new_desk(marked_playbook)
    on_first = marked_playbook.replace(`"At any time",`, `"At any time", "trade_only": true,`)
    refused = cleo.post("/playbooks", on_first)
    expect refused.status() == 400 and refused.text_at("field") == "topics[1].ladder"
    expect cleo.post("/playbooks", on_first.replace("true", "false")).status() == 201

    fallback = `{"topic": "audit", "wording": "Never", "risk": 4, "trade_only": true}`
    for value in [`"yes"`, `"true"`, "1", "null"] {
      expect cleo.post("/playbooks", marked_playbook.replace("true", value)).status() == 400
      expect cleo.post("{path}/fallbacks", fallback.replace("true", value)).status() == 400
    }
  })
}

test "a fallback's mark is on its ladder and in the history" {
  with_server(() => {
    desk = new_desk(marked_playbook)
    Desk { cleo, path, .. } = desk
    fields = [
      `"topic":"audit","wording":"Seldom","risk":3}`,
      `"topic":"audit","wording":"Never","risk":4,"trade_only":true}`,
    ]
    for index, sent in fields {
      _ = cleo.post("{path}/fallbacks", `{` + sent)
      expect desk.event(index + 1) == `{"type":"fallback_added",` + sent
    }

    sheet = cleo.get("{path}/sheet")
    expect sheet.json_at("topics.1.ladder.2") == `{"rung":2,"wording":"Seldom","risk":3}`
    expect sheet.json_at("topics.1.ladder.3.trade_only") == "true"
  })
}

test "a marked rung is given in a trade, at its usual points" {
  with_server(() => {
    desk = new_desk(marked_playbook)
    expect desk.stonewall(2).json_at("next")
      == `{"action":"trade","give":{"topic":"audit","rung":1,"wording":"Once a year"},`
        + `"get":{"topic":"liability","rung":0,"wording":"Uncapped"},"package_risk":2}`

    signed = desk.answer("accepted")
    expect signed.text_at("next.action") == "sign" and signed.int_at("risk") == 2
  })
}

test "a marked rung isn't offered for nothing once its trade is refused" {
  with_server(() => {
    desk = new_desk(marked_playbook, allowance: 2)
    stuck = desk.stonewall(3)
    expect stuck.text_at("next.action") == "ask_counsel" and stuck.int_at("risk") == 0
    expect stuck.json_at("next.stuck")
      == `[{"topic":"liability","reason":"over_allowance","allowance_needed":3},`
        + "{audit_is_held}]"
    expect desk.ann.get("{desk.path}/sheet.html").body.contains(
      "<li><b>audit</b>: the next fallback is trade only, until counsel releases it.</li>"
    )
  })
}

test "a markup has no marked rung alone, and counsel hears first of an allowance that's short" {
  (allowance, reason) = each(
    (8, audit_is_held),
    (1, `{"topic":"audit","reason":"over_allowance","allowance_needed":2}`),
  )
  with_server(() => {
    stuck = new_desk(marked_playbook, allowance, :markup).reject_audit()
    expect stuck.text_at("next.action") == "ask_counsel"
    expect stuck.json_at("next.stuck") == "[{reason}]"
  })
}

test "counsel releases a topic, for one contract" {
  with_server(() => {
    desk = new_desk(marked_playbook, allowance: 2)
    Desk { cleo, ann, path } = desk
    reviewer = add_person(cleo, "bo", "reviewer")
    opening = Opening { supplier: "Bolts", playbook: desk.playbook_id(), reviewer, allowance: 2 }
    other = path_of(open_negotiation(cleo, opening))

    stuck = desk.stonewall(3)
    expect ann.post("{path}/releases", `{"topic": "audit"}`).status() == 403
    expect is_conflict(desk.release("liability"), "not_marked")
    expect desk.release("tax").status() == 400
    expect ann.get(path).body == stuck.body

    released = desk.release(" Audit")
    expect released.int_at("turn") == stuck.int_at("turn") + 1
    expect released.json_at("next")
      == `{"action":"counteroffer",`
        + `"offer":{"topic":"audit","rung":1,"wording":"Once a year"},"package_risk":2}`
    kill()
    start([])

    expect ann.get(path).body == released.body
    expect desk.event(5) == `{"type":"released","topic":"audit"}`
    expect not ann.get("{path}/sheet").contains("trade_only")
    for kept in [desk.saved_playbook(), cleo.get("{other}/sheet")] {
      expect kept.json_at("topics.1.ladder.1.trade_only") == "true"
    }

    _ = desk.cleo.post("{path}/walk-away", "")
    expect is_conflict(desk.release("audit"), "closed")
  })
}

test "an unmarked fallback doesn't get round a mark above it" {
  with_server(() => {
    desk = new_desk(marked_playbook, pace: :markup)
    stuck = desk.reject_audit()
    fallback = `{"topic": "audit", "wording": "Never", "risk": 4}`
    expect desk.cleo.post("{desk.path}/fallbacks", fallback).json_at("next")
      == stuck.json_at("next")
    expect is_conflict(desk.release("liability"), "already_agreed")
    expect markup_of(desk.release("audit")) == ("audit 1", 2)
  })
}

test "a marked fallback waits for its release" {
  with_server(() => {
    desk = new_desk()
    _ = desk.round(`
      {"turn": 0, "positions": [
        {"topic": "liability", "rung": 0}, {"topic": "audit", "wording": "No audits"}]}
      `)
    _ = desk.answer("rejected")
    expect desk.answer("rejected").text_at("next.stuck.0.reason") == "no_fallback_left"

    fallback = `{"topic": "audit", "wording": "On notice", "risk": 4, "trade_only": true}`
    stuck = desk.cleo.post("{desk.path}/fallbacks", fallback)
    expect stuck.json_at("next.stuck") == "[{audit_is_held}]" and stuck.int_at("risk") == 2
    expect desk.release("audit").json_at("next")
      == `{"action":"counteroffer",`
        + `"offer":{"topic":"audit","rung":2,"wording":"On notice"},"package_risk":4}`
  })
}

test "of two releases and a round at once, one release counts, and the round only in its turn" {
  with_server(() => {
    desk = new_desk(marked_playbook, allowance: 2)
    _ = desk.stonewall(2)
    statuses = simulate(only: [], () => tasks.map_index(3, i => match i {
      0 => desk.round(`{"turn": 3, "answer": "rejected"}`).status()
      else => desk.release("audit").status()
    }))

    expect statuses[1..].sorted() == [200, 409]
    now = desk.ann.get(desk.path)
    expect (statuses[0], now.int_at("turn"), now.text_at("next.action")) is (200, 5, "counteroffer")
      | (409, 4, "trade")
  })
}
