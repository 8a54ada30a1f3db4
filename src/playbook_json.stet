// A playbook as clients write it.
import error
import json { Json }
import ./playbook { Name, Playbook, Topics, find_topic }

pub data PlaybookJson is Json { name: Name, topics: Topics }

// Fails with 400 if the parts don't fit together.
pub fn PlaybookJson.to_playbook(self) -> Playbook {
  for index, topic in @topics {
    if find_topic(@topics, topic.name) != index {
      fail bad_field("topics[{index}].name", "is the name of an earlier topic")
    }
  }

  Playbook { name: @name, topics: @topics }
}

fn bad_field(path: Str, take reason: error.Sentence) -> error.Error {
  error.with_field(error.bad_request(reason), path)
}
