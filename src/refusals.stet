// How a client is told why its request was refused.
import error
import json
import server/http { Request, Response }
import ./negotiation { Refusal }
import ./playbook { Topic }

pub fn to_error(refusal: Refusal, topics: [Topic]) -> error.Error {
  match refusal {
    :closed => error.conflict("the negotiation is over", code: "closed")
    :answer_needed => {
      error.conflict("say whether the offer was accepted or rejected", code: "answer_needed")
    }
    :answer_needed_on(topic) => error.with_sentence(
      error.conflict("a topic needs an answer", code: "answer_needed"),
      `say whether the offer on {topic} was accepted or rejected`,
      [("topic", topics[topic].name)],
    )
    :no_offer => error.conflict("there's no offer to answer", code: "no_offer")
    :no_offer_on(topic) => error.with_sentence(
      error.conflict("a topic has no offer", code: "no_offer"),
      `there's no offer to answer on {topic}`,
      [("topic", topics[topic].name)],
    )
    :not_on_ladder => error.bad_request("a rung isn't on its topic's ladder", code: "not_on_ladder")
    :already_agreed => {
      error.conflict("a topic that's agreed can't be changed", code: "already_agreed")
    }
    :fallback_does_not_fit => error.conflict(
      "the ladder is full, or the fallback is less risky than its last rung",
      code: "fallback_does_not_fit",
    )
    :repeated_wording => {
      error.conflict("a ladder can't have the same wording twice", code: "repeated_wording")
    }
    :near_wording(term) => error.with_sentence(
      error.conflict("a wording is near a rung", code: "near_wording"),
      `the wording on {topic} is near rung {rung}: send the rung that it means, or set off_ladder`,
      [("rung", "{term.rung}"), ("topic", topics[term.topic].name)],
    )
    :not_marked => error.conflict("the topic has no trade-only rung", code: "not_marked")
    :allowance_too_low(least) => {
      error.conflict("the allowance has to be at least {least}", code: "allowance_too_low")
    }
  }
}

pub fn bad_field(path: Str, take reason: error.Sentence) -> error.Error {
  error.with_field(error.bad_request(reason), path)
}

// The response to any failure. A reason is logged, so a refusal that names a topic has a sentence
// for the client in its place. The topic is filled in last, since its name may have braces.
pub fn respond(request: Request, failure: error.Error) -> Response {
  if failure.sentence() is some((sentence, values)) and values.last()?.0 == "topic" {
    var message = copy sentence
    for (name, value) in values { message = message.replace("\{{name}\}", value) }
    body = json.object().put("error", http.error_code(request, failure)).put("message", message)
    return http.json(failure.status, body.finish())
  }

  http.coded_errors(request, failure)
}
