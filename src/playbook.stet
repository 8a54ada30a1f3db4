// What counsel is prepared to concede: a ladder of positions for each topic.
import json { Json }
import unicode

pub const max_topics = 100
pub const max_rungs = 20

pub type Points = Int where 0 <= it <= 1_000_000
pub type Name = Text where not it.is_blank() and it.size <= 200, "must have 1 to 200 bytes"
pub type Wording = Text where not it.is_blank() and it.size <= 10_000, "must have 1 to 10,000 bytes"

pub data Position is Json { wording: Wording, risk: Points }

// Rung 0 is the position that we prefer, and each later rung concedes more.
pub type Ladder = List<Position>
  where 1 <= it.size <= max_rungs and never_falls(it),
    "must have 1 to 20 positions, each at least as risky as the one before"

fn never_falls(ladder: [Position]) -> Bool {
  every later in 0..ladder.size {
    every earlier in 0..later { ladder[earlier].risk <= ladder[later].risk }
  }
}

pub data Topic is Json { name: Name, ladder: Ladder }

pub type Topics = List<Topic> where 1 <= it.size <= max_topics, "must have 1 to 100 topics"

pub data Playbook { name: Name, topics: Topics }

// Returns the index of the topic with this name, ignoring case and surrounding space.
pub fn find_topic(topics: [Topic], name: Str) -> Size? {
  key = unicode.name_key(name)
  topics.find_where(topic => unicode.name_key(topic.name) == key)
}
