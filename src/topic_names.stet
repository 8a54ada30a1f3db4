// Finds the topics that a request names, ignoring case and surrounding space.
import unicode
import ./playbook { Topic }
import ./refusals { bad_field }

pub type TopicNames { indexes: Map<Text, Size> }

// Fails with 400 if two topics have the same name.
pub fn TopicNames.new(topics: [Topic]) -> TopicNames {
  var indexes = Map<Text, Size>()
  for index, topic in topics {
    key = unicode.name_key(topic.name)
    if indexes.has(key) {
      fail bad_field("topics[{index}].name", "is the name of an earlier topic")
    }

    indexes[key] = index
  }

  TopicNames { indexes }
}

// Returns the topic's index, or fails with a 400 about the field at `path`.
pub fn TopicNames.index_of(self, name: Str, path: Str) -> Size {
  @indexes.get(unicode.name_key(name))
    else fail bad_field(path, "isn't one of the playbook's topics")
}
