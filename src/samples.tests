// Playbooks for the tests.
import ./playbook { Combination, Playbook, Points, Position, Term, Topic }

// Makes a playbook from the risk of each rung of each ladder.
pub fn playbook_of(ladders: [List<Points>], combinations: [Combination] = []) -> Playbook {
  var topics = List<Topic>()
  for index, risks in ladders {
    ladder = risks.map(risk => Position { wording: "worth {risk}", risk })
    topics.push(Topic { name: "topic {index}", ladder })
  }

  Playbook { name: "Sample", topics, combinations: copy combinations }
}

pub fn term(topic: Size, rung: Size) -> Term { Term { topic, rung } }

pub fn together(terms: [Term], penalty: Points) -> Combination {
  Combination { reason: "worse together", terms: copy terms, penalty }
}
