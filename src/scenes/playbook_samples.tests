// The playbooks that the scenes enter, as JSON.

pub const plain_playbook = `
  {
    "name": "Supply",
    "topics": [
      {"name": "liability", "ladder": [
        {"wording": "Uncapped", "risk": 0},
        {"wording": "Capped at 200 %", "risk": 3},
        {"wording": "The fees", "risk": 6}]},
      {"name": "audit", "ladder": [
        {"wording": "At any time", "risk": 0},
        {"wording": "Once a year", "risk": 2}]}]
  }
  `

// The same, with audit 1 for trades only.
pub const marked_playbook = plain_playbook.replace(`"risk": 2`, `"risk": 2, "trade_only": true`)

// The plain one, with a penalty for conceding on both topics.
pub const penalty_playbook = plain_playbook.replace(`"topics":`, penalty + `, "topics":`)

const penalty = `
  "combinations": [
    {"reason": "Breaches are unseen and cheap", "penalty": 4,
     "terms": [{"topic": "liability", "rung": 1}, {"topic": "audit", "rung": 1}]}]
  `

pub const four_topics = `
  {
    "name": "Four topics",
    "topics": [
      {"name": "liability", "ladder": [
        {"wording": "Uncapped", "risk": 0},
        {"wording": "Twice the fees", "risk": 3},
        {"wording": "The fees", "risk": 6}]},
      {"name": "audit", "ladder": [
        {"wording": "At any time", "risk": 0}, {"wording": "Once a year", "risk": 2}]},
      {"name": "payment", "ladder": [
        {"wording": "Net 60", "risk": 0},
        {"wording": "Net 30", "risk": 1},
        {"wording": "Net 10", "risk": 2}]},
      {"name": "renewal", "ladder": [
        {"wording": "By agreement", "risk": 0}, {"wording": "Automatic", "risk": 1}]}],
    "combinations": [
      {"reason": "Unchecked bills", "penalty": 4,
       "terms": [{"topic": "payment", "rung": 1}, {"topic": "audit", "rung": 1}]}]
  }
  `
