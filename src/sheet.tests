import ./samples { matter_after }

fn sheet_after(rounds: Size) -> Sheet { Sheet.of("m", matter_after(rounds)) }

test "a topic is marked as agreed only once it is" {
  expect sheet_after(0).topics.map(topic => topic.is_agreed) == [false, false, false, false]
  expect sheet_after(7).topics.map(topic => topic.is_agreed) == [false, false, false, true]
  expect sheet_after(8).topics.map(topic => topic.is_agreed) == [false, true, false, true]
}

test "a penalty is listed once it's due, and not while it's only on offer" {
  expect sheet_after(8).penalties.is_empty()
  expect json.encode(sheet_after(9).penalties)
    == `[{"reason":"Unchecked bills",`
      + `"terms":[{"topic":"audit","rung":1},{"topic":"payment","rung":1}],"penalty":6}]`
}

test "the sheet's lines add up to the briefing's risk" {
  sheet = sheet_after(each(0..=9))
  expect sheet.topics.sum(topic => topic.ours.risk) + sheet.penalties.sum(due => due.penalty)
    == sheet.briefing.risk
}

test "a topic has both sides' positions, and its ladder" {
  expect sheet_after(0).topics.all(topic => topic.theirs is none)

  topics = sheet_after(9).topics
  expect topics[0].theirs == Demand { rung: 2, wording: "The fees" }
  expect topics[1].theirs == Demand { rung: 1, wording: "Once a year" }
  expect topics[2].theirs == Demand { rung: none, wording: "On signing" }
  expect topics[2].ours == Rung { rung: 1, wording: "Net 30", risk: 5 }
  expect topics[2].ladder == [Rung { rung: 0, wording: "Net 60", risk: 0 }, topics[2].ours]
}
