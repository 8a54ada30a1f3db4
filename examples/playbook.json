{
  "name": "Supply of services",
  "topics": [
    {"name": "liability", "ladder": [
      {"wording": "The supplier's liability is uncapped", "risk": 0},
      {"wording": "Capped at twice the annual fees", "risk": 3},
      {"wording": "Capped at the annual fees", "risk": 6}]},
    {"name": "audit", "ladder": [
      {"wording": "We may audit at any time", "risk": 0},
      {"wording": "We may audit once a year", "risk": 2}]}
  ],
  "combinations": [
    {"reason": "A breach would be hard to find and cheap to commit", "penalty": 4,
     "terms": [{"topic": "liability", "rung": 1}, {"topic": "audit", "rung": 1}]}
  ]
}
