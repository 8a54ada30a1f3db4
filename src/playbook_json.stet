// A playbook as clients write and read it, with each topic called by its name.
import json { Json }
import ./playbook { Combination, Name, Playbook, Points, Term, Topic, Topics, max_combinations }
import ./refusals { bad_field }
import ./topic_names { TopicNames }
import ./wordings

pub data TermJson is Json { topic: Name, rung: Size }

pub type TermsJson = List<TermJson> where 2 <= it.size <= 10, "must have 2 to 10 terms"
pub data CombinationJson is Json { reason: Name, terms: TermsJson, penalty: Points }

pub type CombinationsJson = List<CombinationJson>
  where it.size <= max_combinations, "must have at most 500 combinations"

pub data PlaybookJson is Json { name: Name, topics: Topics, combinations: CombinationsJson = [] }

pub fn term_json(topics: [Topic], term: Term) -> TermJson {
  TermJson { topic: topics[term.topic].name, rung: term.rung }
}

pub fn combination_json(topics: [Topic], combination: Combination) -> CombinationJson {
  terms = combination.terms.map(term => term_json(topics, term))
  CombinationJson { reason: combination.reason, terms, penalty: combination.penalty }
}

pub fn PlaybookJson.of(playbook: Playbook) -> PlaybookJson {
  combinations = playbook.combinations.map(one => combination_json(playbook.topics, one))
  PlaybookJson { name: playbook.name, topics: playbook.topics, combinations }
}

// Fails with 400 if the parts don't fit together.
pub fn PlaybookJson.to_playbook(self) -> Playbook {
  names = TopicNames(@topics)
  if wordings.first_repeat(@topics) is some(repeat) {
    field = "topics[{repeat.topic}].ladder[{repeat.rung}].wording"
    fail bad_field(field, "is the wording of an earlier rung")
  }

  var combinations = List<Combination>()
  for index, combination in @combinations {
    combinations.push(combination.to_combination(@topics, names, "combinations[{index}]"))
  }

  Playbook { name: @name, topics: @topics, combinations }
}

fn CombinationJson.to_combination(
  self,
  topics: [Topic],
  names: TopicNames,
  path: Str,
) -> Combination {
  var terms = List<Term>()
  for index, sent in @terms {
    field = "{path}.terms[{index}]"
    topic = names.index_of(sent.topic, "{field}.topic")
    if terms.any(term => term.topic == topic) { fail bad_field("{field}.topic", "is named twice") }
    if sent.rung >= topics[topic].ladder.size {
      fail bad_field("{field}.rung", "isn't on the topic's ladder")
    }

    terms.push(Term { topic, rung: sent.rung })
  }

  Combination { reason: @reason, terms, penalty: @penalty }
}
