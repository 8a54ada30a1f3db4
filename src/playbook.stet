// What counsel is prepared to concede: a ladder of positions for each topic, and the combinations
// of concessions that are worse together.
import json { Json }
import unicode

pub const max_topics = 100
pub const max_rungs = 20
pub const max_combinations = 500

pub type Points = Int where 0 <= it <= 1_000_000
pub type Name = Text where not it.is_blank() and it.size <= 200, "must have 1 to 200 bytes"
pub type Wording = Text where not it.is_blank() and it.size <= 10_000, "must have 1 to 10,000 bytes"

pub data Position is Json { wording: Wording, risk: Points }

// Rung 0 is the position that we prefer, and each later rung concedes more.
pub type Ladder = List<Position>
  where 1 <= it.size <= max_rungs and never_falls(it),
    "must have 1 to 20 positions, each at least as risky as the one before"

fn never_falls(ladder: [Position]) -> Bool {
  every later in 0..ladder.size {
    every earlier in 0..later { ladder[earlier].risk <= ladder[later].risk }
  }
}

pub data Topic is Json { name: Name, ladder: Ladder }

pub type Topics = List<Topic> where 1 <= it.size <= max_topics, "must have 1 to 100 topics"

// One rung of one topic's ladder.
pub data Term { topic: Size, rung: Size }

// The penalty is due when every one of the terms has been conceded.
pub data Combination { reason: Name, terms: List<Term>, penalty: Points }

pub data Playbook { name: Name, topics: Topics, combinations: List<Combination> = [] }
  where combinations.size <= max_combinations

// A package is a whole contract, given as the rung of each topic, in the playbook's order.
pub fn Playbook.is_package(self, package: [Size]) -> Bool {
  package.size == @topics.size
    and every topic in 0..package.size { package[topic] < @topics[topic].ladder.size }
}

pub fn Playbook.preferred_package(self) -> List<Size> { List.filled(@topics.size, 0) }

// A rung below the one that a term names concedes that term too, so conceding more never removes a
// penalty.
pub fn Combination.applies_to(self, package: [Size]) -> Bool {
  @terms.all(term => term.topic < package.size and package[term.topic] >= term.rung)
}

// The points of the package's positions, plus the penalty of each combination that it concedes.
pub fn Playbook.risk(self, package: [Size]) -> Int {
  require @is_package(package)

  var total = 0
  for topic, rung in package { total += @topics[topic].ladder[rung].risk }
  for combination in @combinations {
    if combination.applies_to(package) { total += combination.penalty }
  }

  total
}

// Returns this playbook with one more rung at the bottom of a ladder, or none if the ladder is full
// or the position is less risky than its last one.
pub fn Playbook.with_fallback(self, topic: Size, take position: Position) -> Playbook? {
  require topic < @topics.size

  var extended = copy self
  extended.topics[topic].ladder = try Ladder.of(@topics[topic].ladder + [position])
  extended
}

// Returns the index of the topic with this name, ignoring case and surrounding space.
pub fn find_topic(topics: [Topic], name: Str) -> Size? {
  key = unicode.name_key(name)
  topics.find_where(topic => unicode.name_key(topic.name) == key)
}
