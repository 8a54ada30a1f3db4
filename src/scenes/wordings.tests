// Matching the supplier's wording with the rungs of a ladder.
import server/scenarios { Reply }
import ../main { with_server }
import ./desks { Desk, is_conflict, new_desk }
import ./playbook_samples { penalty_playbook, plain_playbook }

with scenarios

fn Desk.their_liability(self) -> Text { @ann.get("{@path}/sheet").json_at("topics.0.theirs") }

fn is_near(reply: Reply, rung: Int, topic: Str = "liability") -> Bool {
  is_conflict(reply, "near_wording")
    and reply.text_at("message").starts_with("the wording on {topic} is near rung {rung}:")
}

test "wording that's pasted from the supplier's draft is found on the ladder" {
  with_server(() => {
    desk = new_desk(penalty_playbook, allowance: 5)
    _ = desk.round(`
      {"turn": 0, "positions": [
        {"topic": "liability", "wording": "Uncapped"}, {"topic": "audit", "wording": "Once a year"}]}
      `)
    sheet = desk.ann.get("{desk.path}/sheet")
    expect sheet.json_at("topics.0.is_agreed") == "true"
    expect sheet.json_at("topics.1.theirs") == `{"rung":1,"wording":"Once a year"}`
  })
}

test "wording that differs in spacing or invisible characters is offered no more than its rung" {
  wording = each("Capped at 200%", "Cap\u{200b}ped at 200 %", "Cap\u{ad}ped at 200 %")
  off_ladder = each(false, true)
  with_server(() => {
    desk = new_desk()
    expect desk.open_with(wording, off_ladder).int_at("next.offer.rung") == 0
    expect desk.their_liability() == `{"rung":1,"wording":"Capped at 200 %"}`
    expect desk.answer("rejected").int_at("next.offer.rung") == 1
    review = desk.answer("rejected")
    expect review.text_at("next.action") == "review" and review.text_at("next.topic") == "liability"
  })
}

test "the reviewer is asked about wording that differs in case or punctuation" {
  (ours, theirs) = each(
    ("Capped at 200 %", "Capped at 200 %."),
    ("Capped at 200 %", "CAPPED AT 200 %"),
    ("A year's fees", "A year’s fees"),
    ("Sorumluluk sınırlıdır", "SORUMLULUK SINIRLIDIR"),
  )
  with_server(() => {
    desk = new_desk(plain_playbook.replace("Capped at 200 %", ours))
    expect is_near(desk.open_with(theirs), 1)
  })
}

test "a defined term isn't signed as our wording, but can be offered as counsel's fallback" {
  with_server(() => {
    desk = new_desk(plain_playbook.replace("Uncapped", "Liable for all losses"))
    before = desk.ann.get("{desk.path}/sheet").body
    expect is_near(desk.open_with("Liable for all Losses"), 0)
    expect desk.ann.get("{desk.path}/sheet").body == before

    expect desk.open_with("Liable for all Losses", off_ladder: true).status() == 200
    expect desk.their_liability() == `{"wording":"Liable for all Losses"}`
    expect desk.event(1)
      == `{"type":"round","positions":[{"topic":"audit","rung":0},`
        + `{"topic":"liability","wording":"Liable for all Losses"}]}`
    for rung in 0..3 {
      expect desk.ann.get(desk.path).int_at("next.offer.rung") == rung
      _ = desk.answer("rejected")
    }

    fallback = `{"topic": "liability", "wording": "Liable for all Losses", "risk": 7}`
    expect desk.cleo.post("{desk.path}/fallbacks", fallback).int_at("next.offer.rung") == 3
    signed = desk.answer("accepted")
    expect signed.text_at("next.action") == "sign" and signed.int_at("risk") == 7
  })
}

test "other wording needs no off_ladder, and a rung takes none" {
  with_server(() => {
    desk = new_desk()
    by_rung = `{"turn": 0, "positions": [{"topic": "liability", "rung": 1, "off_ladder": true}]}`
    for flag in ["true", "false"] {
      refused = desk.round(by_rung.replace("true", flag))
      expect refused.status() == 400 and refused.text_at("field") == "positions[0].off_ladder"
    }

    expect desk.open_with("Capped at 300 %").status() == 200
    expect desk.their_liability() == `{"wording":"Capped at 300 %"}`
  })
}

test "on a ladder with near wordings, the same one counts, or else the first is named" {
  with_server(() => {
    playbook =
      plain_playbook.replace("Uncapped", "Cap of 1.5x").replace("Capped at 200 %", "Cap of 15x")
    desk = new_desk(playbook)
    expect is_near(desk.open_with("Cap of 1,5x"), 0)
    expect desk.open_with("Cap of 15x").status() == 200
    expect desk.their_liability() == `{"rung":1,"wording":"Cap of 15x"}`
  })
}

test "a ladder can't have the same wording twice" {
  with_server(() => {
    Desk { cleo, path, .. } = new_desk()
    twice = plain_playbook.replace("The fees", "Capped at 200%")
    expect cleo.post("/playbooks", twice).status() == 400
    fallback = `{"topic": "liability", "wording": "Capped at 200%", "risk": 7}`
    expect is_conflict(cleo.post("{path}/fallbacks", fallback), "repeated_wording")
  })
}

test "of two wordings that are near, the round's first is named" {
  audit = `{"topic": "audit", "wording": "ONCE A YEAR"}`
  liability = `{"topic": "liability", "wording": "Capped at 200 %."}`
  (first, second, named) = each((audit, liability, "audit"), (liability, audit, "liability"))
  with_server(() => {
    desk = new_desk()
    refused = desk.round(`{"turn": 0, "positions": [` + "{first}, {second}]}")
    expect is_near(refused, 1, topic: named)
    expect desk.ann.get(desk.path).int_at("turn") == 0
  })
}

test "a superscript is a digit, so wording without it isn't near" {
  with_server(() => {
    desk = new_desk(plain_playbook.replace("Capped at 200 %", "Up to 50 m²"))
    expect is_near(desk.open_with("UP TO 50 M²"), 1)
    expect desk.open_with("Up to 50 m").status() == 200
    expect desk.their_liability() == `{"wording":"Up to 50 m"}`
  })
}
