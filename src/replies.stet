// What the supplier answers in a round, and what that means for each offer that's out.
import ./negotiation { Answer, Offer }

// One answer covers all that's out. A markup's offers can also be answered a topic at a time.
pub type Reply = to_all(Answer) | by_topic(Map<Size, Answer>)

pub fn answer_on(reply: Reply?, topic: Size) -> Answer? {
  // The claims of a round are in terms of this, so it's pinned down here.
  claim if reply is some(:to_all(answer)) { result == answer }
  claim if reply is some(:by_topic(answers)) { result == answers.get(topic) }
  claim if reply is none { result is none }

  match try reply {
    :to_all(answer) => answer
    :by_topic(answers) => try answers.get(topic)
  }
}

// Returns none unless each of the offer's topics is answered. A trade is accepted only if both are.
pub fn outcome(reply: Reply?, offer: Offer) -> Answer? {
  match offer {
    :counter(term) => answer_on(reply, term.topic)
    :trade(give, get) => {
      (ours, theirs) = (try answer_on(reply, give.topic), try answer_on(reply, get.topic))
      if ours is :accepted and theirs is :accepted { :accepted } else { :rejected }
    }
  }
}
