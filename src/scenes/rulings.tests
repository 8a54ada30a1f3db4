// Counsel's rulings, and the turn that each may name. Releases are in marks.tests.
import json
import tasks
import server/scenarios { Reply }
import ../main { with_server }
import ./desks {
  Desk, add_person, audit_trade, hard_opening, is_conflict, liability_opening, log_in, new_desk,
  refusal_of,
}
import ./playbook_samples { marked_playbook, penalty_playbook }

with scenarios

type Ruling = allowance | handover | fallback | release | walk_away

// Makes a ruling that a new negotiation on the marked playbook takes.
fn Desk.rule(self, ruling: Ruling, turn: Int?) -> Reply {
  var body = json.object()
  if turn is some(named) { body = body.put("turn", named) }
  match ruling {
    :allowance => @cleo.put("{@path}/allowance", body.put("allowance", 9).finish())
    :handover => {
      body = body.put("reviewer", @cleo.get("/people").text_at("people.0.id"))
      @cleo.put("{@path}/reviewer", body.put("allowance", 1).finish())
    }
    :fallback => {
      body = body.put("topic", "audit").put("wording", "Never")
      @cleo.post("{@path}/fallbacks", body.put("risk", 4).finish())
    }
    :release => @cleo.post("{@path}/releases", body.put("topic", "audit").finish())
    :walk_away => @cleo.post("{@path}/walk-away", body.finish())
  }
}

// At turn 3, liability 1 is conceded and liability 2 is out.
fn desk_at_last_rung() -> Desk {
  desk = new_desk()
  _ = desk.round(liability_opening)
  _ = desk.answer("rejected")
  last = desk.answer("rejected")
  expect (last.int_at("turn"), last.int_at("risk"), last.int_at("next.offer.rung")) == (3, 3, 2)
  desk
}

test "counsel's fallback and allowance get a stuck negotiation signed" {
  with_server(() => {
    desk = new_desk(penalty_playbook, allowance: 0)
    Desk { cleo, ann, path } = desk
    _ = desk.round(
      `{"turn": 0, "positions": [{"topic": "liability", "rung": 0}, {"topic": "audit", "wording": "Never"}]}`
    )
    expect desk.answer("rejected").text_at("status") == "needs_counsel"
    expect ann.put("{path}/allowance", `{"allowance": 7}`).status() == 403
    expect cleo.put("{path}/allowance", `{"allowance": 7}`).int_at("next.offer.rung") == 1
    expect desk.answer("rejected").text_at("next.stuck.0.reason") == "no_fallback_left"
    expect is_conflict(cleo.put("{path}/allowance", `{"allowance": 1}`), "allowance_too_low")

    repeat = `{"topic": "audit", "wording": "Once a year", "risk": 7}`
    expect is_conflict(cleo.post("{path}/fallbacks", repeat), "repeated_wording")

    fallback = `{"topic": "audit", "wording": "Never", "risk": 7}`
    expect cleo.post("{path}/fallbacks", fallback).text_at("next.offer.wording") == "Never"
    expect desk.answer("accepted").text_at("status") == "agreed"
    expect is_conflict(cleo.post("{path}/walk-away", ""), "closed")

    // The fallback was for that contract alone.
    expect desk.saved_playbook().int_at("topics.1.ladder.size") == 2
  })
}

test "a negotiation is handed over with its rejections, and its first reviewer loses it" {
  with_server(() => {
    desk = new_desk(penalty_playbook, allowance: 5)
    Desk { cleo, ann, path } = desk
    repeater = ann.with_header("idempotency-key", "k")
    expect repeater.post("{path}/rounds", hard_opening).status() == 200
    for _ in 0..2 { _ = desk.answer("rejected") }

    expect desk.hand_over(add_person(cleo, "bo", "reviewer"), allowance: 1).text_at("status")
      == "needs_counsel"
    bo = log_in("bo")
    expect bo.get(path).int_at("allowance") == 1 and bo.get(path).text_at("reviewer") == "bo"
    expect cleo.get("/negotiations").text_at("negotiations.0.reviewer") == "bo"
    expect bo.get("{path}/sheet").int_at("rejected_offers.size") == 2
    expect bo.get("{path}/sheet").text_at("briefing.withdrawn.0.give.topic") == "audit"
    expect bo.get("{path}/sheet.html").body.contains("Reviewer: bo.")
    expect bo.get("{path}/history").body == cleo.get("{path}/history").body
    expect desk.event(4)
      == `{"type":"reassigned","reviewer":"bo","allowance":1,"withdrawn":[` + audit_trade + "]}"

    expect ann.get(path).status() == 404 and ann.get("{path}/history").status() == 404
    expect ann.get("/negotiations").int_at("negotiations.size") == 0
    expect repeater.post("{path}/rounds", hard_opening).status() == 409

    expect cleo.post("{path}/walk-away", "").text_at("status") == "abandoned"
    expect desk.event(5) == `{"type":"walked_away"}`
  })
}

test "a handover or a fallback that's refused changes nothing" {
  with_server(() => {
    desk = desk_at_last_rung()
    Desk { cleo, ann, path } = desk
    (bob, gone) = (add_person(cleo, "bob", "reviewer"), add_person(cleo, "gone", "reviewer"))
    _ = cleo.delete("/people/{gone}")
    expect refusal_of(desk.hand_over(bob, allowance: 2))
      == "409 allowance_too_low: the allowance has to be at least 3"
    expect is_conflict(desk.hand_over(gone, allowance: 8), "disabled")
    expect desk.hand_over("nobody", allowance: 8).status() == 404
    fallback = `{"topic": "liability", "wording": "None", "risk": 5}`
    expect is_conflict(cleo.post("{path}/fallbacks", fallback), "fallback_does_not_fit")

    now = ann.get(path)
    expect (now.int_at("turn"), now.text_at("reviewer"), now.int_at("allowance")) == (3, "ann", 8)
    expect log_in("bob").get(path).status() == 404
  })
}

test "walking away withdraws nothing, and a later ruling is stale before it's closed" {
  with_server(() => {
    desk = desk_at_last_rung()
    Desk { cleo, ann, path } = desk
    expect cleo.post("{path}/walk-away", "").json_at("withdrawn") == "[]"
    expect desk.event(4) == `{"type":"walked_away"}`
    expect path.ends_with(ann.get("/negotiations?status=abandoned").text_at("negotiations.0.id"))

    for (turn, code) in [(some(3), "stale_turn"), (some(4), "closed"), (none, "closed")] {
      expect is_conflict(desk.rule(:allowance, turn), code)
    }
  })
}

test "counsel's allowance doesn't land on a reviewer whom they haven't seen" {
  with_server(() => {
    desk = new_desk()
    Desk { cleo, path, .. } = desk
    _ = desk.hand_over(add_person(cleo, "bob", "reviewer"), allowance: 1)
    expect is_conflict(cleo.put("{path}/allowance", `{"allowance": 9, "turn": 0}`), "stale_turn")
    expect is_conflict(cleo.post("{path}/walk-away", `{"turn": 0}`), "stale_turn")
    expect log_in("bob").get(path).int_at("allowance") == 1

    expect cleo.put("{path}/allowance", `{"allowance": 9, "turn": 1}`).int_at("allowance") == 9
    expect cleo.post("{path}/walk-away", "").text_at("status") == "abandoned"
  })
}

test "every ruling is taken for the current turn or for none, and for any other changes nothing" {
  (ruling, turn) = (each(Ruling.all), each(none, some(0), some(1), some(2)))
  with_server(() => {
    desk = new_desk(marked_playbook)
    Desk { ann, path, .. } = desk
    repeater = ann.with_header("idempotency-key", "k")
    briefing = repeater.post("{path}/rounds", hard_opening).body
    before = ["sheet", "history"].map(page => ann.get("{path}/{page}").body)
    reply = desk.rule(ruling, turn)
    if turn is none or turn == 1 {
      expect reply.int_at("turn") == 2 and not desk.event(2).contains("turn")
    } else {
      expect is_conflict(reply, "stale_turn")
      expect ["sheet", "history"].map(page => ann.get("{path}/{page}").body) == before
      expect repeater.post("{path}/rounds", hard_opening).body == briefing
    }
  })
}

test "of any two rulings for one turn at once, just one is taken" {
  set_time_limit(2m)
  rulings = [each(Ruling.all), each(Ruling.all)]
  with_server(() => {
    desk = new_desk(marked_playbook)
    replies = simulate(only: [], () => tasks.map_index(2, i => desk.rule(rulings[i], 0)))
    expect replies.count(reply => is_conflict(reply, "stale_turn")) == 1
    expect desk.cleo.get(desk.path).int_at("turn") == 1
  })
}

test "walking away ignores a body's other fields, but not a turn that it can't read" {
  taken = each("\n", `{}`, `{"turn": null}`, `{"why": "price"}`, `{"why": "price", "turn": 0}`)
  with_server(() => {
    Desk { cleo, path, .. } = new_desk(marked_playbook)
    for body in [`{"turn": "1"}`, `{"turn": -1}`, `{"turn": 0.5}`, `{"turn": 1`, "turn=1"] {
      expect cleo.post("{path}/walk-away", body).status() == 400
    }

    expect cleo.post("{path}/walk-away", taken).text_at("status") == "abandoned"
  })
}
