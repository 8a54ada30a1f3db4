// How a client is told why its request was refused.
import error
import ./negotiation { Refusal }

pub fn to_error(refusal: Refusal) -> error.Error {
  match refusal {
    :closed => error.conflict("the negotiation is over", code: "closed")
    :answer_needed => {
      error.conflict("say whether the offer was accepted or rejected", code: "answer_needed")
    }
    :no_offer => error.conflict("there's no offer to answer", code: "no_offer")
    :not_on_ladder => error.bad_request("a rung isn't on its topic's ladder", code: "not_on_ladder")
    :already_agreed => {
      error.conflict("a topic that's agreed can't be changed", code: "already_agreed")
    }
    :fallback_does_not_fit => error.conflict(
      "the ladder is full, or the fallback is less risky than its last rung",
      code: "fallback_does_not_fit",
    )
    :repeated_wording => {
      error.conflict("a ladder can't have the same wording twice", code: "repeated_wording")
    }
    :not_marked => error.conflict("the topic has no trade-only rung", code: "not_marked")
    :allowance_too_low(least) => {
      error.conflict("the allowance has to be at least {least}", code: "allowance_too_low")
    }
  }
}

pub fn bad_field(path: Str, take reason: error.Sentence) -> error.Error {
  error.with_field(error.bad_request(reason), path)
}
