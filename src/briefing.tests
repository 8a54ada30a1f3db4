// These compare the JSON that a client is sent.
import ./samples { markup_matter, matter_after, new_matter }

fn next_of(matter: Matter) -> Text { json.encode(Briefing.of("m", matter).next) }

test "a briefing has the negotiation's particulars" {
  expect json.encode(Briefing.of("m", matter_after(8))).starts_with(
    `{"id":"m","supplier":"Acme","reviewer":"ann","turn":8,"status":"open","pace":"clause",`
      + `"allowance":20,"risk":3,`
  )
}

test "a review has the ladder of the first topic that hasn't been heard" {
  var matter = new_matter()
  matter.deal.record_round(none, [negotiation.Heard { topic: 0, ask: :rung(2) }])
  expect next_of(matter)
    == `{"action":"review","topic":"audit","ladder":[`
      + `{"rung":0,"wording":"At any time","risk":0},{"rung":1,"wording":"Once a year","risk":2}]}`
}

test "a counteroffer's risk has what's agreed, and the penalty that it would bring" {
  expect next_of(matter_after(8))
    == `{"action":"counteroffer",`
      + `"offer":{"topic":"payment","rung":1,"wording":"Net 30"},"package_risk":14}`
}

test "a trade's risk has what we give, and not what they were asking" {
  expect next_of(matter_after(4))
    == `{"action":"trade",`
      + `"give":{"topic":"audit","rung":1,"wording":"Once a year"},`
      + `"get":{"topic":"payment","rung":0,"wording":"Net 60"},"package_risk":3}`
}

test "a markup has its offers in order, and one risk for them all" {
  expect next_of(markup_matter())
    == `{"action":"markup","offers":[{"action":"trade",`
      + `"give":{"topic":"liability","rung":1,"wording":"Twice the fees"},`
      + `"get":{"topic":"payment","rung":0,"wording":"Net 60"}},`
      + `{"action":"counteroffer","offer":{"topic":"audit","rung":1,"wording":"Once a year"}}],`
      + `"package_risk":16}`
}

test "counsel is told what's in the way on each open topic, and on no other" {
  expect next_of(matter_after(9))
    == `{"action":"ask_counsel","stuck":[`
      + `{"topic":"liability","reason":"over_allowance","allowance_needed":27},`
      + `{"topic":"payment","reason":"no_fallback_left"}]}`
}

test "a withdrawn offer is written as it was, without its risk" {
  var trade = matter_after(4), counter = matter_after(8)
  expect json.encode(Briefing.of("m", trade)).ends_with(`,"withdrawn":[]}`)

  _ = trade.deal.set_allowance(1)
  expect json.encode(Briefing.of("m", trade).withdrawn)
    == `[{"action":"trade",`
      + `"give":{"topic":"audit","rung":1,"wording":"Once a year"},`
      + `"get":{"topic":"payment","rung":0,"wording":"Net 60"}}]`

  _ = counter.deal.set_allowance(3)
  expect json.encode(Briefing.of("m", counter).withdrawn)
    == `[{"action":"counteroffer","offer":{"topic":"payment","rung":1,"wording":"Net 30"}}]`
}
