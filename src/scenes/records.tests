// What can be read of a negotiation afterwards: its history and its sheet.
import server/scenarios
import ../main { with_server }
import ./desks { answers, desk_with_trades, new_desk, new_reviewer }
import ./playbook_samples { penalty_playbook }

with scenarios

test "the history has each round, with the offer that it answered" {
  with_server(() => {
    desk = new_desk(penalty_playbook, allowance: 5)
    _ = desk.stonewall(3)
    first = desk.ann.get("{desk.path}/history?limit=4")
    expect first.text_at("turns.0.by") == "cleo" and first.int_at("turns.0.event.allowance") == 5
    expect first.text_at("turns.1.event.positions.0.topic") == "liability"

    rest = desk.cleo.get("{desk.path}/history?from={first.text_at("next")}")
    expect rest.int_at("turns.size") == 1 and rest.text_at("turns.0.by") == "ann"
    expect rest.text_at("turns.0.event.answer") == "rejected"
    expect rest.json_at("turns.0.event.offer")
      == `{"give":{"topic":"audit","rung":1},"get":{"topic":"liability","rung":0}}`
    expect new_reviewer(desk.cleo, "bo").get("{desk.path}/history").status() == 404
  })
}

test "the history has each offer of a markup that a round answered" {
  with_server(() => {
    desk = desk_with_trades()
    _ = desk.round(answers(2, accepted: "payment", rejected: "liability"))
    _ = desk.round(answers(3, accepted: "audit renewal"))
    history = desk.ann.get("{desk.path}/history")
    expect history.int_at("turns.1.event.answered.size") == 0
    expect history.int_at("turns.2.event.answered.size") == 4
    expect desk.event(3)
      == `{"type":"round","answered":[{"offer":{"give":{"topic":"payment","rung":1},`
        + `"get":{"topic":"liability","rung":0}},"outcome":"rejected"}],"positions":[]}`
    expect history.text_at("turns.4.event.answered.0.outcome") == "accepted"
  })
}

test "the history spells a topic as it was sent, except in a release" {
  with_server(() => {
    desk = new_desk()
    _ = desk.round(`{"turn": 0, "positions": [{"topic": "AUDIT", "rung": 1}]}`)
    fallback = `"topic":"Liability","wording":"None","risk":7,"trade_only":true}`
    _ = desk.cleo.post("{desk.path}/fallbacks", `{` + fallback)
    _ = desk.release("LIABILITY")
    expect desk.event(1) == `{"type":"round","positions":[{"topic":"AUDIT","rung":1}]}`
    expect desk.event(2) == `{"type":"fallback_added",` + fallback
    expect desk.event(3) == `{"type":"released","topic":"liability"}`
  })
}

test "the sheet shows a lapsed concession as not made" {
  with_server(() => {
    desk = new_desk(penalty_playbook, allowance: 5)
    _ = desk.stonewall(3)
    sheet = desk.ann.get("{desk.path}/sheet")
    expect sheet.int_at("topics.1.ours.rung") == 0 and sheet.int_at("topics.1.theirs.rung") == 1
    expect sheet.int_at("rejected_offers.size") == 3 and sheet.int_at("briefing.risk") == 0

    printed = desk.ann.get("{desk.path}/sheet.html").body
    expect printed.contains("Trade, now lapsed: audit at rung 1 for liability at rung 0")
    expect printed.contains("Offer <q>Capped at 200 %</q> on <b>liability</b>, <b>only if</b>")
  })
}

test "the sheet lists the penalties, and escapes the supplier's wording" {
  with_server(() => {
    desk = new_desk(penalty_playbook, allowance: 9)
    _ = desk.stonewall(4)
    _ = desk.answer("accepted")
    _ = desk.round(
      `{"turn": 6, "answer": "rejected", "positions": [{"topic": "liability", "wording": "<b>None"}]}`
    )
    sheet = desk.ann.get("{desk.path}/sheet")
    expect sheet.int_at("topics.0.ours.risk") == 3 and sheet.int_at("topics.1.ours.risk") == 2
    expect sheet.int_at("penalties.0.penalty") == 4 and sheet.int_at("briefing.risk") == 9

    printed = desk.cleo.get("{desk.path}/sheet.html").body
    expect printed.contains("&lt;b&gt;None") and printed.contains("needs an allowance of 12")
  })
}
