import ./samples { matter_after, new_matter }

test "a round is taken until the 10,000th turn" {
  var matter = Matter { ..matter_after(1), turn: 9999 }
  expect play(edit matter, Round { turn: 9999, answer: :rejected }) succeeds

  matter.turn = 10_000
  expect play(edit matter, Round { turn: 10_000, answer: :rejected }) fails error.Error {
    status: 409,
    ..,
  }
}

test "positions go to the topics that they name, in whatever order they come" {
  var matter = new_matter()
  positions: List<PositionJson> = [
    PositionJson { topic: " Payment", wording: "On signing" },
    PositionJson { topic: "LAW", rung: 0 },
    PositionJson { topic: "liability", rung: 2 },
  ]

  _ = play(edit matter, Round { turn: 0, positions })
  expect matter.deal.stances == [:asks(2), :unheard, :off_ladder("On signing"), :agreed]
}
