// Which refusal a round gets, and which topic it names.
import json
import server/scenarios { checkpoint }
import ../main { with_server }
import ../negotiation { Pace }
import ./desks {
  answers, hard_opening, is_conflict, liability_round, markup_of, new_desk, refusal_of,
}
import ./playbook_samples { marked_playbook, plain_playbook }

with scenarios

test "a markup's refusals name the topic that's at fault" {
  with_server(() => {
    desk = new_desk(pace: :markup)
    expect markup_of(desk.open_with("The fees")) == ("liability 0", 0)
    expect refusal_of(desk.round(answers(1, accepted: "audit")))
      == "409 no_offer: there's no offer to answer on audit"
    expect refusal_of(desk.round(liability_round(1, "None")))
      == "409 answer_needed: say whether the offer on liability was accepted or rejected"
  })
}

test "half a trade's refusal names the other half" {
  with_server(() => {
    desk = new_desk(pace: :markup)
    _ = desk.round(hard_opening)
    trade = desk.round(answers(1, rejected: "liability audit"))
    expect markup_of(trade) == ("audit 1 for liability 0", 2)
    expect refusal_of(desk.round(answers(2, accepted: "audit")))
      == "409 answer_needed: say whether the offer on liability was accepted or rejected"
  })
}

test "the clause pace's refusals name no topic, since its answer names none" {
  with_server(() => {
    desk = new_desk(marked_playbook)
    expect refusal_of(desk.answer("accepted")) == "409 no_offer: there's no offer to answer"
    _ = desk.round(hard_opening)
    expect refusal_of(desk.round(liability_round(1, "None")))
      == "409 answer_needed: say whether the offer was accepted or rejected"
  })
}

test "a refusal names a topic as the playbook spells it, whatever is in the name" {
  name = each(`"Caps" {rung} {topic} \`, "É".repeat(100))
  with_server(() => {
    desk = new_desk(plain_playbook.replace(`"liability"`, json.quote(name)))
    position = json.object().put("topic", name.lower_ascii()).put("wording", "the fees").finish()
    near = `{"turn": 0, "positions": [` + position + "]}"
    repeater = desk.ann.with_header("idempotency-key", "k")
    for _ in 0..2 {
      expect repeater.post("{desk.path}/rounds", near).text_at("message")
        == "the wording on {name} is near rung 2: send the rung that it means, or set off_ladder"
    }
  })
}

test "the log has each refusal, but not the topic that it names" {
  with_server(() => {
    desk = new_desk(plain_playbook.replace("audit", "merger"), pace: :markup)
    since = checkpoint()
    near = `{"turn": 0, "positions": [{"topic": "merger", "wording": "ONCE A YEAR"}]}`
    expect desk.round(near).contains("merger")
    expect desk.round(answers(0, accepted: "merger")).contains("merger")
    _ = desk.round(hard_opening.replace("audit", "merger"))
    expect desk.round(near.replace("0", "1")).contains("merger")

    expect since.log_lines().count(line => line.contains("not done")) == 3
    expect since.places_reached("merger").is_empty()
  })
}

test "the other pace's answer is refused before a stale turn, and that before an unknown topic" {
  (pace, field, body) = each(
    (Pace.clause, "answers", `{"turn": 7, "answers": [{"topic": "audit", "answer": "accepted"}]}`),
    (Pace.markup, "answer", `{"turn": 7, "answer": "accepted"}`),
  )
  with_server(() => {
    desk = new_desk(pace: pace)
    refused = desk.round(body)
    expect refused.status() == 400 and refused.text_at("field") == field

    on_tax = `{"turn": 7, "positions": [{"topic": "tax", "rung": 0}]}`
    expect is_conflict(desk.round(on_tax), "stale_turn")
    expect desk.round(on_tax.replace("7", "0")).status() == 400
  })
}
