// How a client is told why its request was refused.
import error
import json
import server/http { Request, Response }
import ./negotiation { Refusal }
import ./playbook { Topic }
import ./tally { max_positions, max_wording_bytes }

pub fn to_error(refusal: Refusal, topics: [Topic]) -> error.Error {
  match refusal {
    :closed => error.conflict("the negotiation is over", code: "closed")
    :answer_needed(none) => {
      error.conflict("say whether the offer was accepted or rejected", code: "answer_needed")
    }
    :answer_needed(some(topic)) => with_unlogged_message(
      error.conflict("a topic needs an answer", code: "answer_needed"),
      "say whether the offer on {topics[topic].name} was accepted or rejected",
    )
    :no_offer(none) => error.conflict("there's no offer to answer", code: "no_offer")
    :no_offer(some(topic)) => with_unlogged_message(
      error.conflict("a topic has no offer", code: "no_offer"),
      "there's no offer to answer on {topics[topic].name}",
    )
    :not_on_ladder => error.bad_request("a rung isn't on its topic's ladder", code: "not_on_ladder")
    :already_agreed => {
      error.conflict("a topic that's agreed can't be changed", code: "already_agreed")
    }
    :fallback_does_not_fit => error.conflict(
      "the ladder is full, or the fallback is less risky than its last rung",
      code: "fallback_does_not_fit",
    )
    :repeated_wording => {
      error.conflict("a ladder can't have the same wording twice", code: "repeated_wording")
    }
    :near_wording(term) => with_unlogged_message(
      error.conflict("a wording is near a rung", code: "near_wording"),
      "the wording on {topics[term.topic].name} is near rung {term.rung}: "
        + "send the rung that it means, or set off_ladder",
    )
    :not_marked => error.conflict("the topic has no trade-only rung", code: "not_marked")
    :too_many_positions => with_unlogged_message(
      error.conflict("a negotiation has too many positions", code: "too_many_positions"),
      "a negotiation takes at most {max_positions.with_commas()} positions and "
        + "{max_wording_bytes.with_commas()} bytes of wording",
    )
    :allowance_too_low(least) => {
      error.conflict("the allowance has to be at least {least}", code: "allowance_too_low")
    }
  }
}

pub fn bad_field(path: Str, take reason: error.Sentence) -> error.Error {
  error.with_field(error.bad_request(reason), path)
}

// A failure's reason may be logged, so it can't have text in it, least of all a topic's name. A
// message that needs text travels beside the reason, and the client is sent it instead.
fn with_unlogged_message(take failure: error.Error, take message: Text) -> error.Error {
  error.with_sentence(failure, `{unlogged_message}`, [("unlogged_message", message)])
}

pub fn unlogged_message(failure: error.Error) -> Text? {
  some((_, [("unlogged_message", message)])) = failure.sentence() else return none
  message
}

// The response to any failure.
pub fn respond(request: Request, failure: error.Error) -> Response {
  message = unlogged_message(failure) else return http.coded_errors(request, failure)
  body = json.object().put("error", http.error_code(request, failure)).put("message", message)
  http.json(failure.status, body.finish())
}
