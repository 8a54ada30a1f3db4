// Playbooks and negotiations for the tests.
import ./matter { Matter }
import ./negotiation { Heard, Negotiation, Pace }
import ./offers { Offer }
import ./playbook { Combination, Playbook, Points, Position, Term, Topic }

// Makes a playbook from the risk of each rung of each ladder.
pub fn playbook_of(ladders: [List<Points>], combinations: [Combination] = []) -> Playbook {
  var topics = List<Topic>()
  for index, risks in ladders {
    ladder =
      List.filled_by(risks.size, rung => { Position { wording: "rung {rung}", risk: risks[rung] } })

    topics.push(Topic { name: "topic {index}", ladder })
  }

  Playbook { name: "Sample", topics, combinations: copy combinations }
}

// The same playbook, with these rungs marked as trade-only.
pub fn with_marks(take playbook: Playbook, marks: [Term]) -> Playbook {
  for mark in marks {
    var ladder: List<Position> = copy playbook.topics[mark.topic].ladder
    ladder[mark.rung].trade_only = true
    playbook.topics[mark.topic].ladder = ladder
  }

  playbook
}

pub fn term(topic: Size, rung: Size) -> Term { Term { topic, rung } }

pub fn asks(topic: Size, rung: Size) -> Heard { Heard { topic, ask: :rung(rung) } }

pub fn counter(topic: Size, rung: Size) -> Offer { :counter(term(topic, rung)) }

pub fn together(terms: [Term], penalty: Points) -> Combination {
  Combination { reason: "worse together", terms: copy terms, penalty }
}

pub fn topic_of(name: Str, rungs: [(Str, Points)]) -> Topic {
  Topic { name, ladder: rungs.map(((wording, risk)) => Position { wording, risk }) }
}

// Ann's negotiation with Acme, before its first round. Its names and numbers all differ, so that
// none can be shown in place of another.
pub fn new_matter(pace: Pace = :clause) -> Matter {
  playbook = Playbook {
    name: "Supply",
    topics: [
      topic_of("liability", [("Uncapped", 1), ("Twice the fees", 4), ("The fees", 9)]),
      topic_of("audit", [("At any time", 0), ("Once a year", 2)]),
      topic_of("payment", [("Net 60", 0), ("Net 30", 5)]),
      topic_of("law", [("Our courts", 0)]),
    ],
    combinations: [
      Combination { reason: "Cheap breaches", terms: [term(0, 1), term(1, 1)], penalty: 10 },
      Combination { reason: "Unchecked bills", terms: [term(1, 1), term(2, 1)], penalty: 6 },
    ],
  }

  deal = Negotiation(playbook, 20, pace) catch _ { panic("the preferred package fits") }
  Matter { supplier: "Acme", reviewer_id: "id of ann", reviewer_name: "ann", deal }
}

// The same, after this many rounds. The supplier takes our position on law, holds out on the rest,
// and accepts only the plain offer of a yearly audit. Round 4 brings a trade, and round 9 leaves
// no move.
pub fn matter_after(rounds: Size, pace: Pace = :clause) -> Matter {
  opening = [
    Heard { topic: 0, ask: :rung(2) },
    Heard { topic: 1, ask: :rung(1) },
    Heard { topic: 2, ask: :wording("On signing") },
    Heard { topic: 3, ask: :rung(0) },
  ]

  var matter = new_matter(pace)
  for _ in 0..rounds {
    match matter.deal.offers.first() {
      none => matter.deal.record_round(none, opening)
      some(:counter(Term { topic: 1, rung: 1 })) => matter.deal.record_round(:to_all(:accepted), [])
      some(_) => matter.deal.record_round(:to_all(:rejected), [])
    }

    matter.turn += 1
  }

  matter
}

// The same supplier by markups, when a trade and a counteroffer are out.
pub fn markup_matter() -> Matter { matter_after(3, :markup) }
