// What counsel is prepared to concede: a ladder of positions for each topic, and the combinations
// of concessions that are worse together.
import json { Json }

pub const max_topics = 100
pub const max_rungs = 20
pub const max_combinations = 500

pub type Points = Int where 0 <= it <= 1_000_000
pub type Name = Text where not it.is_blank() and it.size <= 200, "must have 1 to 200 bytes"
pub type Wording = Text where not it.is_blank() and it.size <= 10_000, "must have 1 to 10,000 bytes"

// `trade_only` marks a position that counsel gives only for something in return.
pub data Position { wording: Wording, risk: Points, trade_only: Bool = false }
pub Position is Json { omits_defaults = true }

// Rung 0 is the position that we prefer, and each later rung concedes more.
pub type Ladder = List<Position>
  where 1 <= it.size <= max_rungs and never_falls(it),
    "must have 1 to 20 positions, each at least as risky as the one before",
    not it[0].trade_only, "can't have rung 0 marked trade_only"

fn never_falls(ladder: [Position]) -> Bool {
  every later in 0..ladder.size {
    every earlier in 0..later { ladder[earlier].risk <= ladder[later].risk }
  }
}

pub data Topic is Json { name: Name, ladder: Ladder }

pub type Topics = List<Topic> where 1 <= it.size <= max_topics, "must have 1 to 100 topics"

// One rung of one topic's ladder.
pub data Term { topic: Size, rung: Size }

// The penalty is due when every one of the terms has been conceded.
pub data Combination { reason: Name, terms: List<Term>, penalty: Points }

pub data Playbook { name: Name, topics: Topics, combinations: List<Combination> = [] }
  where combinations.size <= max_combinations

// A package is a whole contract, given as the rung of each topic, in the playbook's order.
pub fn Playbook.is_package(self, package: [Size]) -> Bool {
  package.size == @topics.size
    and every topic in 0..package.size { package[topic] < @topics[topic].ladder.size }
}

pub fn Playbook.preferred_package(self) -> List<Size> { List.filled(@topics.size, 0) }

// Whether the term may be given only in a trade. A mark holds back the rungs below it too, since
// they concede even more.
pub fn Playbook.holds_back(self, term: Term) -> Bool {
  @topics[term.topic].ladder[..=term.rung].any(position => position.trade_only)
}

// A rung below the one that a term names concedes that term too, so conceding more never removes a
// penalty.
pub fn Combination.applies_to(self, package: [Size]) -> Bool {
  @terms.all(term => term.topic < package.size and package[term.topic] >= term.rung)
}

// The points of the package's positions, plus the penalty of each combination that it concedes.
pub fn Playbook.risk(self, package: [Size]) -> Int {
  require @is_package(package)
  claim result == @exact_risk(package)
  claim never panics

  var total = 0
  for topic, rung in package { total += @topics[topic].ladder[rung].risk }
  for combination in @combinations {
    if combination.applies_to(package) { total += combination.penalty }
  }

  total
}

pub fn Playbook.fits(self, package: [Size], allowance: Int) -> Bool {
  claim result == (@is_package(package) and @exact_risk(package) <= allowance)

  @is_package(package) and @risk(package) <= allowance
}

// Risk as the spec defines it, for the claims. It shares no code with `risk`.
pub spec fn Playbook.exact_risk(self, package: [Size]) -> Int {
  range_list(0, @topics.size).sum(topic => points_at(@topics, package, topic))
    + @combinations.sum(combination => penalty_for(combination, package))
}

pub spec fn points_at(topics: [Topic], package: [Size], topic: Int) -> Int {
  is_on_ladder =
    0 <= topic < topics.size and topic < package.size and package[topic] < topics[topic].ladder.size
  if is_on_ladder { topics[topic].ladder[package[topic]].risk } else { 0 }
}

pub spec fn penalty_for(combination: Combination, package: [Size]) -> Int {
  is_conceded = every term in combination.terms {
    term.topic < package.size and term.rung <= package[term.topic]
  }

  if is_conceded { combination.penalty } else { 0 }
}

// Nobody can get under an allowance by conceding more.
pub proof fn conceding_never_lowers_risk(playbook: Playbook, less: [Size], more: [Size]) {
  require playbook.is_package(less), playbook.is_package(more)
  require every topic in 0..less.size { less[topic] <= more[topic] }
  claim playbook.exact_risk(less) <= playbook.exact_risk(more)

  sum_le(
    range_list(0, playbook.topics.size),
    topic => points_at(playbook.topics, less, topic),
    topic => points_at(playbook.topics, more, topic),
  )
}

// Whether this is `earlier` with at most some rungs added to the bottom of its ladders.
pub spec fn Playbook.extends(self, earlier: Playbook) -> Bool {
  @topics.size == earlier.topics.size
    and @combinations == earlier.combinations
    and every topic in 0..@topics.size {
      @topics[topic].name == earlier.topics[topic].name
        and @topics[topic].ladder.size >= earlier.topics[topic].ladder.size
        and every rung in 0..earlier.topics[topic].ladder.size {
          @topics[topic].ladder[rung] == earlier.topics[topic].ladder[rung]
        }
    }
}

pub proof fn new_rungs_rescore_nothing(earlier: Playbook, later: Playbook, package: [Size]) {
  require later.extends(earlier), earlier.is_package(package)
  claim later.is_package(package) and later.exact_risk(package) == earlier.exact_risk(package)
}

// Returns this playbook with one more rung at the bottom of a ladder, or none if the ladder is full
// or the position is less risky than its last one.
pub fn Playbook.with_fallback(self, topic: Size, take position: Position) -> Playbook? {
  require topic < @topics.size
  claim if result is some(extended) { extended.extends(self) }
  claim if result is some(extended) {
    every index in 0..@topics.size {
      extended.topics[index].ladder
        == if index == topic {
          @topics[index].ladder + [old position]
        } else {
          @topics[index].ladder
        }
    }
  }

  var extended = copy self
  extended.topics[topic].ladder = try Ladder.of(@topics[topic].ladder + [position])
  extended
}

// Whether this is `earlier` with no marks on one ladder, and nothing else changed.
pub spec fn Playbook.is_released_from(self, earlier: Playbook, topic: Size) -> Bool {
  @name == earlier.name
    and @combinations == earlier.combinations
    and @topics.size == earlier.topics.size
    and every index, was in earlier.topics {
      now = @topics[index]
      now.name == was.name
        and now.ladder.size == was.ladder.size
        and every rung, position in was.ladder {
          now.ladder[rung].wording == position.wording
            and now.ladder[rung].risk == position.risk
            and now.ladder[rung].trade_only == (position.trade_only and index != topic)
        }
    }
}

pub proof fn a_release_rescores_nothing(
  earlier: Playbook,
  later: Playbook,
  topic: Size,
  package: [Size],
) {
  require later.is_released_from(earlier, topic), earlier.is_package(package)
  claim later.is_package(package) and later.exact_risk(package) == earlier.exact_risk(package)
}

pub fn Playbook.without_marks(self, topic: Size) -> Playbook {
  require topic < @topics.size
  claim result.is_released_from(self, topic)

  var released = copy self
  released.topics[topic].ladder =
    @topics[topic].ladder.map(position => Position { ..position, trade_only: false })
  released
}
