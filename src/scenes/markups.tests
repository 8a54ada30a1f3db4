// Recording rounds at the markup pace.
import tasks
import server/scenarios { kill, start }
import ../main { with_server }
import ./desks {
  all_four, answers, desk_with_trades, four_demands, is_conflict, markup_of, new_desk,
}
import ./playbook_samples { four_topics }

with scenarios

test "a contract goes by markups until it's signed" {
  with_server(() => {
    desk = new_desk(four_topics, pace: :markup)
    _ = desk.round(four_demands)
    first = desk.ann.get(desk.path)
    expect markup_of(first) == ("liability 0, audit 0, payment 0, renewal 0", 0)
    expect first.json_at("withdrawn") == "[]"
    expect markup_of(desk.round(answers(1, rejected: all_four)))
      == ("payment 1 for liability 0, renewal 1 for audit 0", 2)

    lapsed = desk.round(answers(2, accepted: "payment", rejected: "liability renewal audit"))
    expect markup_of(lapsed) == ("audit 1 for liability 0, renewal 1, payment 1", 8)
    expect lapsed.int_at("risk") == 0

    signed = desk.round(answers(3, accepted: "RENEWAL payment audit liability"))
    expect signed.text_at("next.action") == "sign" and signed.int_at("risk") == 8
  })
}

test "the rest of a markup stays out through a restart" {
  with_server(() => {
    desk = desk_with_trades()
    partly = desk.round(answers(2, accepted: "payment liability"))
    expect markup_of(partly) == ("renewal 1 for audit 0", 2) and partly.int_at("risk") == 1
    kill()
    start([])
    expect desk.ann.get(desk.path).body == partly.body
    expect is_conflict(desk.round(answers(3, accepted: "payment")), "no_offer")
    expect markup_of(desk.round(answers(3, rejected: "renewal audit")))
      == ("audit 1 for renewal 0", 7)
  })
}

test "a markup's round that's refused changes nothing" {
  with_server(() => {
    desk = desk_with_trades()
    before = desk.ann.get(desk.path).body
    with_position = answers(2, accepted: "payment liability")
      .replace("]}", `], "positions": [{"topic": "audit", "rung": 1}]}`)
    for body in [answers(2, accepted: "payment"), with_position] {
      expect is_conflict(desk.round(body), "answer_needed")
    }

    expect is_conflict(desk.round(with_position.replace("audit", "liability")), "already_agreed")
    mistakes: List<Text> = [
      answers(2, accepted: "payment liability Payment"),
      answers(2, accepted: "payment liability tax"),
      answers(2),
      `{"turn": 2}`,
      `{"turn": 2, "answer": "rejected"}`,
    ]
    for body in mistakes { expect desk.round(body).status() == 400 }
    expect desk.ann.get(desk.path).body == before
  })
}

test "of two rounds and a ruling on one markup at once, only what fits is taken" {
  with_server(() => {
    desk = desk_with_trades()
    statuses = simulate(only: [], () => tasks.map_index(3, i => match i {
      0 => desk.round(answers(2, accepted: "payment liability")).status()
      1 => desk.round(answers(2, accepted: "renewal audit")).status()
      else => desk.cleo.put("{desk.path}/allowance", `{"allowance": 1}`).status()
    }))

    now = desk.ann.get(desk.path)
    rounds = statuses[..2].count(status => status == 200)
    expect rounds + statuses.count(status => status == 409) == 2 and statuses[2] == 200
    expect rounds <= 1 and now.int_at("risk") == rounds and now.int_at("turn") == 3 + rounds
    if rounds == 0 {
      expect markup_of(now) == ("payment 1 for liability 0", 1)
    } else {
      expect now.text_at("next.action") == "ask_counsel"
    }
  })
}
