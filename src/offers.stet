// The offers that we make, and what the supplier's reply means for each of them.
import ./playbook { Term }

// A trade gives a fallback on one topic, only if the supplier takes our position on another.
pub type Offer = counter(Term) | trade(give: Term, get: Term)

// The term that the offer would commit us to.
pub fn Offer.concession(self) -> Term {
  match self {
    :counter(term) => term
    :trade(give, _) => give
  }
}

pub spec fn Offer.terms(self) -> [Term] {
  match self {
    :counter(term) => [term]
    :trade(give, get) => [give, get]
  }
}

pub fn Offer.is_about(self, topic: Size) -> Bool {
  claim result == @terms().any(term => term.topic == topic)

  match self {
    :counter(term) => term.topic == topic
    :trade(give, get) => give.topic == topic or get.topic == topic
  }
}

// Whether none of the offers is about the topic.
pub fn is_free(offers: [Offer], topic: Size) -> Bool {
  not offers.any(offer => offer.is_about(topic))
}

// No topic is in two of the offers.
pub spec fn are_apart(offers: [Offer]) -> Bool {
  every later in 0..offers.size {
    every earlier in 0..later { not offers[earlier].overlaps(offers[later]) }
  }
}

pub spec fn Offer.overlaps(self, other: Offer) -> Bool {
  match other {
    :counter(term) => @is_about(term.topic)
    :trade(give, get) => @is_about(give.topic) or @is_about(get.topic)
  }
}

pub type Answer = accepted | rejected

// One answer covers all that's out. A markup's offers can also be answered a topic at a time.
pub type Reply = to_all(Answer) | by_topic(Map<Size, Answer>)

pub fn answer_on(reply: Reply?, topic: Size) -> Answer? {
  // The claims of a round are in terms of this, so it's pinned down here.
  claim if reply is some(:to_all(answer)) { result == answer }
  claim if reply is some(:by_topic(answers)) { result == answers.get(topic) }
  claim if reply is none { result is none }

  match try reply {
    :to_all(answer) => answer
    :by_topic(answers) => try answers.get(topic)
  }
}

// Returns none unless each of the offer's topics is answered. A trade is accepted only if both are.
pub fn outcome(reply: Reply?, offer: Offer) -> Answer? {
  match offer {
    :counter(term) => answer_on(reply, term.topic)
    :trade(give, get) => {
      (ours, theirs) = (try answer_on(reply, give.topic), try answer_on(reply, get.topic))
      if ours is :accepted and theirs is :accepted { :accepted } else { :rejected }
    }
  }
}

pub spec fn Offer.is_accepted_in(self, reply: Reply?) -> Bool {
  every term in @terms() { answer_on(reply, term.topic) == :accepted }
}

pub spec fn Offer.is_refused_in(self, reply: Reply?) -> Bool {
  any term in @terms() { answer_on(reply, term.topic) == :rejected }
}

pub spec fn Offer.is_left_out_of(self, reply: Reply?) -> Bool {
  every term in @terms() { answer_on(reply, term.topic) is none }
}
