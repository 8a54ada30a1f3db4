// What the scenes in this folder share. A scene runs the real server on a simulated network, disk
// and clock, and calls it as a client would. Each file beside this one has the scenes of one
// subject.
import json { Json }
import server/scenarios { Reply, TestClient, anonymous, as_user }
import ../negotiation { Pace }
import ./playbook_samples { four_topics, plain_playbook }

// People, playbooks and new negotiations.

pub fn log_in(name: Str) -> TestClient {
  as_user(name)
    .with_login(anonymous().post("/login", "name={name}&password={name}+password", :form))
}

// Returns the new person's id.
pub fn add_person(counsel: TestClient, name: Str, role: Str) -> Text {
  person = json.object().put("name", name).put("password", "{name} password").put("role", role)
  counsel.post("/people", person.finish()).text_at("id")
}

pub fn new_reviewer(counsel: TestClient, name: Str) -> TestClient {
  _ = add_person(counsel, name, "reviewer")
  log_in(name)
}

// Returns the new playbook's id.
pub fn add_playbook(counsel: TestClient, playbook: Str) -> Text {
  counsel.post("/playbooks", playbook).text_at("id")
}

// `playbook` and `reviewer` are ids.
pub data Opening is Json {
  supplier: Text = "Acme",
  playbook: Text,
  reviewer: Text,
  allowance: Int = 8,
  pace: Pace? = none,
}

pub fn open_negotiation(counsel: TestClient, opening: Opening) -> Reply {
  counsel.post("/negotiations", json.encode(opening))
}

pub fn path_of(opened: Reply) -> Text { "/negotiations/{opened.text_at("id")}" }

// One negotiation, and what's done to it.

// Counsel, a reviewer, and the path of that reviewer's new negotiation.
pub data Desk { cleo: TestClient, ann: TestClient, path: Text }

pub fn new_desk(playbook: Str = plain_playbook, allowance: Int = 8, pace: Pace? = none) -> Desk {
  cleo = log_in("cleo")
  reviewer = add_person(cleo, "ann", "reviewer")
  opening = Opening { playbook: add_playbook(cleo, playbook), reviewer, allowance, pace }
  Desk { cleo, ann: log_in("ann"), path: path_of(open_negotiation(cleo, opening)) }
}

// Payment 1 for liability 0 is out, and so is renewal 1 for audit 0.
pub fn desk_with_trades() -> Desk {
  desk = new_desk(four_topics, pace: :markup)
  _ = desk.round(four_demands)
  _ = desk.round(answers(1, rejected: all_four))
  desk
}

pub fn Desk.round(self, body: Str) -> Reply { @ann.post("{@path}/rounds", body) }

// Answers the offer that's out.
pub fn Desk.answer(self, answer: Str) -> Reply {
  turn = @ann.get(@path).int_at("turn")
  @round(json.object().put("turn", turn).put("answer", answer).finish())
}

// Has the supplier open hard and reject this many offers, and returns the last reply.
pub fn Desk.stonewall(self, offers: Int) -> Reply {
  var reply = @round(hard_opening)
  for _ in 0..offers { reply = @answer("rejected") }
  reply
}

// The supplier asks for audit 0, and writes this on liability.
pub fn Desk.open_with(self, wording: Str, off_ladder: Bool = false) -> Reply {
  var position = json.object().put("topic", "liability").put("wording", wording)
  if off_ladder { position = position.put("off_ladder", true) }
  @round(`{"turn": 0, "positions": [{"topic": "audit", "rung": 0}, ` + position.finish() + "]}")
}

pub fn Desk.hand_over(self, reviewer_id: Str, allowance: Int) -> Reply {
  handover = json.object().put("reviewer", reviewer_id).put("allowance", allowance)
  @cleo.put("{@path}/reviewer", handover.finish())
}

pub fn Desk.release(self, topic: Str) -> Reply {
  @cleo.post("{@path}/releases", json.object().put("topic", topic).finish())
}

pub fn Desk.playbook_id(self) -> Text { @cleo.get("/playbooks").text_at("playbooks.0.id") }

pub fn Desk.saved_playbook(self) -> Reply { @cleo.get("/playbooks/{@playbook_id()}") }

pub fn Desk.event(self, turn: Int) -> Text {
  @cleo.get("{@path}/history").json_at("turns.{turn}.event")
}

// The bodies of rounds.

// The supplier asks for the bottom of both ladders.
pub const hard_opening = `
  {"turn": 0, "positions": [{"topic": "liability", "rung": 2}, {"topic": "audit", "rung": 1}]}
  `

// The supplier takes our position on audit, and asks for the bottom of the liability ladder.
pub const liability_opening = `
  {"turn": 0, "positions": [{"topic": "liability", "rung": 2}, {"topic": "audit", "rung": 0}]}
  `

// The supplier asks for the bottom of each of the four ladders.
pub const four_demands = `
  {"turn": 0, "positions": [
    {"topic": "liability", "rung": 2}, {"topic": "audit", "rung": 1},
    {"topic": "payment", "rung": 2}, {"topic": "renewal", "rung": 1}]}
  `

pub const all_four = "liability audit payment renewal"

// A round's body. The topics are separated by spaces.
pub fn answers(turn: Int, accepted: Str = "", rejected: Str = "") -> Text {
  var given = List<Text>()
  for (topics, answer) in [(accepted, "accepted"), (rejected, "rejected")] {
    for topic in topics.words() {
      given.push(json.object().put("topic", topic).put("answer", answer).finish())
    }
  }

  `{"turn": ` + "{turn}" + `, "answers": [` + given.join(", ") + "]}"
}

pub fn liability_round(turn: Int, wording: Str) -> Text {
  position = json.object().put("topic", "liability").put("wording", wording).finish()
  `{"turn": ` + "{turn}" + `, "positions": [` + position + "]}"
}

// Reading replies.

// The trade of audit 1 for liability 0, as the history has it.
pub const audit_trade = `{"give":{"topic":"audit","rung":1},"get":{"topic":"liability","rung":0}}`

pub fn is_conflict(reply: Reply, code: Str) -> Bool {
  reply.status() == 409 and reply.text_at("error") == code
}

pub fn refusal_of(reply: Reply) -> Text {
  "{reply.status()} {reply.text_at("error")}: {reply.text_at("message")}"
}

// The offers at this path, as in "payment 1 for liability 0, renewal 1".
pub fn offers_at(reply: Reply, path: Str) -> Text {
  List
    .filled_by(reply.int_at("{path}.size"), index => {
      is_trade = reply.text_at("{path}.{index}.action") == "trade"
      halves: List<Text> = if is_trade { ["give", "get"] } else { ["offer"] }
      paths = halves.map(half => "{path}.{index}.{half}")
      paths.map(at => "{reply.text_at("{at}.topic")} {reply.int_at("{at}.rung")}").join(" for ")
    })
    .join(", ")
}

pub fn markup_of(reply: Reply) -> (Text, Int) {
  expect reply.text_at("next.action") == "markup"
  (offers_at(reply, "next.offers"), reply.int_at("next.package_risk"))
}
