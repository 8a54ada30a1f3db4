// Generated negotiations, watched by a referee who keeps separate books from the spec's words.
import ./negotiation { Heard, Pace }
import ./offers { Answer, Reply }
import ./playbook { Combination, Points, Position }
import ./samples { playbook_of, term, together, with_marks }

// Few values, so that topics, rungs and limits often meet.
type Index = Int where 0 <= it <= 3
type Small = Int where 0 <= it <= 4
type Budget = Int where 0 <= it <= 20
type Rises = List<Small> where it.size <= 3
type Pairs = List<(Index, Index, Index, Index, Small)> where it.size <= 4
type Marks = List<(Index, Index)> where it.size <= 5

type Step =
  | accept
  | reject(times: Small)
  | answer([Answer?; 4])
  | answer_and_demand(answers: [Answer?; 4], topic: Index, rung: Index)
  | demand(topic: Index, rung: Index)
  | own_wording(topic: Index)
  | allow(Budget)
  | fallback(topic: Index, rise: Small, trade_only: Bool)
  | release(topic: Index)
  | switch_author

type Referee {
  ladders: List<List<Points>>,
  combinations: List<Combination>,
  allowance: Int,
  marks: List<Term>,
  on_table: List<Size> = [0, 0, 0, 0],
  is_agreed: List<Bool> = [false, false, false, false],
  refused: List<List<Term>> = [],
  traded: List<Term> = [],
  out: List<Offer> = [],
  withdrawn: List<Offer> = [],
  is_reviewer_recording: Bool = true,
}

// An offer as the supplier reads it, without our labels for its halves.
fn terms_of(offer: Offer) -> List<Term> {
  match offer {
    :counter(only) => [only]
    :trade(give, get) => if give.topic < get.topic { [give, get] } else { [get, give] }
  }
}

fn Referee.risk(self, terms: [Term]) -> Int {
  var rungs = copy @on_table, total = 0
  for each_term in terms { rungs[each_term.topic] = each_term.rung }
  for topic in 0..4 { total += @ladders[topic][rungs[topic]] }
  for combination in @combinations {
    if not combination.terms.any(named => rungs[named.topic] < named.rung) {
      total += combination.penalty
    }
  }

  total
}

fn Referee.is_held(self, one: Term) -> Bool {
  @marks.any(mark => mark.topic == one.topic and mark.rung <= one.rung)
}

fn Referee.is_permitted(self, terms: List<Term>) -> Bool {
  terms.all(one => not @is_agreed[one.topic] and one.rung >= @on_table[one.topic])
    and not terms.all(one => @is_held(one))
    and @risk(terms) <= @allowance
    and not @refused.has(terms)
}

// Tries every counteroffer, and every trade of a concession for our position on another topic.
fn Referee.has_move(self, deal: Negotiation) -> Bool {
  for topic in 0..4 {
    for rung in 0..@ladders[topic].size {
      if @is_held(term(topic, rung)) and not is_wanted(deal, term(topic, rung)) { continue }
      if @is_permitted([term(topic, rung)]) { return true }
      for other in 0..4 {
        if other == topic or rung <= @on_table[topic] { continue }
        trade = Offer.trade(term(topic, rung), term(other, @on_table[other]))
        if @is_permitted(terms_of(trade)) { return true }
      }
    }
  }

  false
}

fn is_wanted(deal: Negotiation, one: Term) -> Bool {
  if deal.stances[one.topic] is :asks(asked) { one.rung <= asked } else { true }
}

fn Referee.risk_of(self, offers: [Offer]) -> Int {
  @risk(offers.flat_map(offer => terms_of(offer)))
}

// The open topics that aren't in any of the offers.
fn Referee.remaining(self, offers: [Offer]) -> List<Size> {
  taken = offers.flat_map(offer => terms_of(offer)).map(one => one.topic)
  topics: List<Size> = [0, 1, 2, 3]
  topics.filter(topic => not @is_agreed[topic] and not taken.has(topic))
}

// The next fallbacks that would fit after these offers, cheapest first.
fn Referee.fallbacks(self, offers: [Offer]) -> List<Term> {
  @remaining(offers)
    .map(topic => term(topic, @on_table[topic] + 1))
    .filter(one => one.rung < @ladders[one.topic].size and @price(offers, one) <= @allowance)
    .sorted_by(one => @price(offers, one))
}

fn Referee.price(self, offers: [Offer], one: Term) -> Int {
  @risk(offers.flat_map(offer => terms_of(offer)) + [one])
}

// The markup, in the three steps that NOTES.md gives.
fn Referee.markup(self, deal: Negotiation) -> List<Offer> {
  open = @remaining([])
  positions = open.map(topic => term(topic, @on_table[topic]))
  var offers = positions.filter(one => not @refused.has([one])).map(one => Offer.counter(one))
  while @fallbacks(offers).first_where(one => not @traded.has(one)) is some(give) {
    others = @remaining(offers).filter(topic => topic != give.topic)
    get = @riskiest(deal, offers, others) else break
    offers.push(:trade(give, term(get, @on_table[get])))
  }

  while @fallbacks(offers)
        .first_where(one => (@traded.has(one) or open.size == 1) and not @is_held(one))
      is some(give) {
    offers.push(:counter(give))
  }

  if offers.is_empty() { @further_trades(deal) } else { offers }
}

fn Referee.riskiest(self, deal: Negotiation, offers: [Offer], topics: [Size]) -> Size? {
  riskiest_first = topics.sorted_by(topic => match deal.stances[topic] {
    :asks(rung) => -@price(offers, term(topic, rung))
    else => Int.min_value()
  })

  riskiest_first.first()
}

// The remaining topics for which this concession is a permitted trade.
fn Referee.partners(self, offers: [Offer], give: Term) -> List<Size> {
  @remaining(offers).filter(topic => {
    topic != give.topic and @is_permitted(terms_of(:trade(give, term(topic, @on_table[topic]))))
  })
}

fn Referee.further_trades(self, deal: Negotiation) -> List<Offer> {
  gives = @remaining([]).filter_map(topic => {
    rungs = List.filled_by(@ladders[topic].size, rung => term(topic, rung))
    copy try rungs.first_where(one => {
      @is_held(one) and is_wanted(deal, one) and not @partners([], one).is_empty()
    })
  })

  var offers = List<Offer>()
  for give in gives.sorted_by(one => @price([], one)) {
    if not @remaining(offers).has(give.topic) or @price(offers, give) > @allowance { continue }
    get = @riskiest(deal, offers, @partners(offers, give)) else continue
    offers.push(:trade(give, term(get, @on_table[get])))
  }

  offers
}

fn Referee.check(edit self, deal: Negotiation) {
  if @out.is_empty() and not deal.stances.has(:unheard) {
    @out = @markup(deal)
    if deal.pace is :clause { @out.truncate(1) }
    @withdrawn = @withdrawn.filter(offer => not @out.has(offer))
  }

  expect deal.offers == @out and deal.withdrawn == @withdrawn
  expect deal.risk_if_accepted(@out) == @risk_of(@out)
  for choice in 0..1 << @out.size {
    var accepted = List<Offer>()
    for index, offer in @out {
      if ((choice >> index) & 1) == 1 { accepted.push(offer) }
    }

    expect @risk_of(accepted) <= @allowance
  }

  expect deal.standing == @on_table and deal.risk() == @risk([]) and @risk([]) <= @allowance
  expect deal.stances.map(stance => stance is :agreed) == @is_agreed
  match deal.next() {
    :propose(offers) => for offer in offers {
      expect @is_permitted(terms_of(offer))
      for one in terms_of(offer) {
        if deal.stances[one.topic] is :asks(asked) { expect one.rung <= asked }
      }
    }
    :ask_counsel => expect @is_agreed.has(false) and not @has_move(deal)
    :review(topic) => expect not @is_agreed[topic]
    :sign => expect not @is_agreed.has(false)
    :walk_away => panic("nobody walked away")
  }
}

// Plays one round in both, with the same answer to every offer that's out.
fn Referee.play(edit self, edit deal: Negotiation, answer: Answer, positions: [Heard]) {
  @play_by_topic(edit deal, [some(answer); 4], positions)
}

// The same, but it answers just the offers that have an answer for each of their topics.
fn Referee.play_by_topic(
  edit self,
  edit deal: Negotiation,
  answers: [Answer?],
  positions: [Heard],
) {
  if deal.next() is :sign { return }
  var by_topic = Map<Size, Answer>(), to_all: Reply? = none
  for made in copy @out {
    terms = terms_of(made)
    if terms.any(one => answers[one.topic] is none) { continue }
    is_accepted = terms.all(one => answers[one.topic] == :accepted)
    to_all = :to_all(if is_accepted { :accepted } else { :rejected })
    @out.retain(offer => offer != made)
    if not is_accepted { @refused.push(terms) }
    if not is_accepted and made is :trade(give, _) { @traded.push(give) }
    for one in terms {
      by_topic[one.topic] = answers[one.topic] else panic("it was answered")
      if is_accepted or terms.size == 1 { @on_table[one.topic] = one.rung }
      if is_accepted { @is_agreed[one.topic] = true }
    }
  }

  if deal.pace is :clause and not @out.is_empty() { return }
  open = positions.filter(heard => @remaining(@out).has(heard.topic))
  for heard in open {
    if heard.ask is :rung(rung) and rung <= @on_table[heard.topic] {
      @on_table[heard.topic] = rung
      @is_agreed[heard.topic] = true
    }
  }

  deal.record_round(if deal.pace is :clause { to_all } else { :by_topic(by_topic) }, open)
  if @is_reviewer_recording {
    deal.clear_withdrawn()
    @withdrawn = []
  }

  @check(deal)
}

fn Referee.take_step(edit self, edit deal: Negotiation, step: Step) {
  if deal.next() is :sign { return }
  match step {
    :accept => @play(edit deal, :accepted, [])
    :reject(times) => for _ in 0..=times { @play(edit deal, :rejected, []) }
    :answer(answers) => @play_by_topic(edit deal, answers, [])
    :answer_and_demand(answers, topic, rung) => {
      heard = Heard { topic, ask: :rung(rung % @ladders[topic].size) }
      @play_by_topic(edit deal, answers, [heard])
    }
    :demand(topic, rung) => {
      heard = Heard { topic, ask: :rung(rung % @ladders[topic].size) }
      @play(edit deal, :rejected, [heard])
    }
    :own_wording(topic) => @play(edit deal, :rejected, [Heard { topic, ask: :wording("Theirs") }])
    :allow(allowance) if allowance < @risk([]) => {
      expect deal.set_allowance(allowance) fails :allowance_too_low(_)
    }
    :allow(allowance) => {
      listed_before = @withdrawn.size
      @allowance = allowance
      for offer in replace(edit @out, []) {
        is_kept = @risk_of(copy @out + [offer]) <= allowance
        if is_kept { @out.push(offer) } else { @withdrawn.push(offer) }
      }

      expect deal.set_allowance(allowance) == @withdrawn[listed_before..]
    }
    :fallback(topic, rise, trade_only) => if not @is_agreed[topic] and @ladders[topic].size < 20 {
      risk = @ladders[topic][@ladders[topic].size - 1] + rise
      deal.add_fallback(topic, Position { wording: "New {@ladders[topic].size}", risk, trade_only })
      if trade_only { @marks.push(term(topic, @ladders[topic].size)) }
      @ladders[topic].push(risk)
    }
    :release(topic) if @is_agreed[topic] => expect deal.release(topic) fails :already_agreed
    :release(topic) if @marks.any(mark => mark.topic == topic) => {
      deal.release(topic)
      @marks.retain(mark => mark.topic != topic)
    }
    :release(topic) => expect deal.release(topic) fails :not_marked
    :switch_author => @is_reviewer_recording = not @is_reviewer_recording
  }

  @check(deal)
}

fn ladder_of(rises: [Small]) -> List<Points> {
  var risks: List<Points> = [0]
  for rise in rises { risks.push(risks[risks.size - 1] + rise) }
  risks
}

test "the referee finds no fault in any negotiation" (
  rises: [Rises; 4],
  pairs: Pairs,
  marked: Marks,
  allowance: Budget,
  steps: List<Step>,
) {
  ladders = rises.map(one => ladder_of(one))
  combinations = pairs.map(((a, rung_a, b, rung_b, penalty)) => {
    together([term(a, max(rung_a, 1)), term(b, rung_b)], penalty)
  })

  marks = marked
    .map(((topic, rung)) => term(topic, rung))
    .filter(mark => 0 < mark.rung < ladders[mark.topic].size)
  playbook = with_marks(playbook_of(ladders, combinations), marks)
  var deal = Negotiation(playbook, allowance, each(Pace.all))
  var referee = Referee { ladders, combinations, allowance, marks }

  // The supplier opens at the bottom of every ladder.
  for topic, ladder in ladders {
    referee.play(edit deal, :rejected, [Heard { topic, ask: :rung(ladder.size - 1) }])
  }

  for step in steps { referee.take_step(edit deal, step) }

  // However it went, a supplier who stops moving can't keep it going. A rung takes a trade and a
  // counteroffer, or if it's held back, a trade for each other topic.
  offers_per_rung = if referee.marks.is_empty() { 2 } else { 3 }
  for _ in 0..offers_per_rung * referee.ladders.sum(ladder => ladder.size) {
    referee.play(edit deal, :rejected, [])
  }

  expect deal.offers.is_empty()
}
