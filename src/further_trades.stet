// A rung that's held back can't follow its first trade with a counteroffer. Other trades of it are
// still permitted moves, so they're tried before counsel is asked.
part of strategy

// A concession that's left to trade. `except` has its own topic, and those it was refused for.
data Retry { give: Term, except: List<Size> }

fn further_trades(deal: Negotiation) -> List<Offer> {
  var chosen = List<Offer>()
  for retry in retries_in(deal).sorted_by(one => deal.risk_with(one.give)) {
    chosen.push(trade_of(deal, chosen, retry) else continue)
    if deal.pace is :clause { break }
  }

  chosen
}

// Returns none if the concession has to wait, for a free topic or for room in the allowance.
fn trade_of(deal: Negotiation, chosen: [Offer], retry: Retry) -> Offer? {
  give = try cheapest(deal, chosen, [retry.give])
  topic = try worst_demand(deal, chosen, retry.except)
  :trade(give, Term { topic, rung: deal.standing[topic] })
}

fn retries_in(deal: Negotiation) -> List<Retry> {
  var retries = List<Retry>()
  for topic, stance in deal.stances {
    if stance is not :agreed and retry_on(deal, topic) is some(retry) { retries.push(retry) }
  }

  retries
}

// If the topic's next fallback is held back, the first rung from there that has a trade left. It's
// no further than the supplier asks for.
fn retry_on(deal: Negotiation, topic: Size) -> Retry? {
  first = try next_fallback(deal, topic)
  if not deal.playbook.holds_back(first) { return none }

  ladder = deal.playbook.topics[topic].ladder
  lapsed = deal.rejected.filter(offer => offer.concession().topic == topic)
  for rung in first.rung..ladder.size {
    if deal.stances[topic] is :asks(asked) and rung > asked { break }
    if repeats.is_repeat(ladder, rung) { continue }
    give = Term { topic, rung }
    except = refused_for(deal, lapsed, give) + [topic]
    if not are_only_open(deal, except) { return Retry { give, except } }
  }

  none
}

// The topics whose standing position one of these trades asked for, in return for this concession.
// It goes by wording, since an old ladder may have a repeat.
fn refused_for(deal: Negotiation, lapsed: [Offer], give: Term) -> List<Size> {
  var topics = List<Size>()
  for offer in lapsed {
    :trade(gave, get) = offer else continue
    standing = Term { topic: get.topic, rung: deal.standing[get.topic] }
    if is_worded_as(deal, gave, give) and is_worded_as(deal, get, standing) {
      topics.push(get.topic)
    }
  }

  topics
}

fn is_worded_as(deal: Negotiation, one: Term, other: Term) -> Bool {
  ladder = deal.playbook.topics[other.topic].ladder
  one.topic == other.topic and ladder[one.rung].wording == ladder[other.rung].wording
}
