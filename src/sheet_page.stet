// The negotiation sheet as a page to print.
import markup
import ./briefing { Action, Clause, ListedOffer, StuckTopic }
import ./history { OfferJson }
import ./playbook_json { CombinationJson, TermJson }
import ./sheet { Sheet, SheetTopic }

const style: Html = embed "sheet_style.html"

pub fn render(sheet: Sheet) -> Html {
  summary = sheet.briefing
  """
    <!doctype html>
    <html lang="en">
    <meta charset="utf-8">
    <title>Negotiation sheet: {summary.supplier}</title>
    {style}
    <p class="warning">Confidential. Don't show this to the supplier.</p>
    <h1>Negotiation sheet: {summary.supplier}</h1>
    <p>Reviewer: {summary.reviewer}. Turn {summary.turn}.
    Committed risk: <b>{summary.risk} of {summary.allowance}</b> points.</p>
    <h2>Next step</h2>
    <div class="next">{next_step(summary.next)}</div>{withdrawn_section(summary.withdrawn)}
    <h2>Topics</h2>
    <table>
    <tr><th>Topic</th><th>Our position</th><th>Supplier's position</th><th>Points</th></tr>
    {sheet.topics.map(topic => topic_row(topic))}
    {sheet.penalties.map(penalty => penalty_row(penalty))}
    <tr><th colspan="3">Total</th><th>{summary.risk}</th></tr>
    </table>
    <h2>Rejected offers ({sheet.rejected_offers.size})</h2>
    <ol>{sheet.rejected_offers.map(offer => rejected_item(offer))}</ol>
    </html>
    """
}

fn next_step(action: Action) -> Html {
  match action {
    :review(review) => "<p>Record the supplier's position on <b>{review.topic}</b>.</p>"
    :counteroffer(counter) => """
      <p>Offer {clause(counter.offer)}.</p>
      <p>The package's risk would be {counter.package_risk}.</p>
      """
    :trade(trade) => """
      <p>Offer {exchange(trade.give, trade.get)}.</p>
      <p>The package's risk would be {trade.package_risk}.</p>
      """
    :markup(contract) => """
      <p>Send a markup that offers:</p>
      <ol>{contract.offers.map(offer => listed_item(offer))}</ol>
      <p>If all are accepted, the package's risk would be {contract.package_risk}.</p>
      """
    :ask_counsel(question) => """
      <p>Ask counsel. No permitted move remains.</p>
      <ul>{question.stuck.map(stuck => stuck_item(stuck))}</ul>
      """
    :sign => "<p>Every topic is agreed. The contract is ready to sign.</p>"
    :walk_away => "<p>Counsel has ended this negotiation.</p>"
  }
}

fn withdrawn_section(offers: [ListedOffer]) -> Html {
  if offers.is_empty() { return "" }
  """
    <h2>Withdrawn offers ({offers.size})</h2>
    <p>Tell the supplier that we no longer offer:</p>
    <ol>{offers.map(offer => listed_item(offer))}</ol>
    """
}

fn listed_item(offer: ListedOffer) -> Html {
  match offer {
    :counteroffer(counter) => "<li>{clause(counter.offer)}.</li>"
    :trade(trade) => "<li>{exchange(trade.give, trade.get)}.</li>"
  }
}

fn exchange(give: Clause, get: Clause) -> Html {
  "{clause(give)}, <b>only if</b> they accept {clause(get)}"
}

fn clause(shown: Clause) -> Html { "<q>{shown.wording}</q> on <b>{shown.topic}</b>" }

fn stuck_item(stuck: StuckTopic) -> Html {
  match stuck.allowance_needed {
    some(needed) =>
      "<li><b>{stuck.topic}</b>: the next fallback needs an allowance of {needed}.</li>"
    none if stuck.reason is :trade_only =>
      "<li><b>{stuck.topic}</b>: the next fallback is trade only, until counsel releases it.</li>"
    none => "<li><b>{stuck.topic}</b>: there's no fallback left.</li>"
  }
}

fn topic_row(topic: SheetTopic) -> Html {
  """
    <tr><td>{topic.topic}</td><td>{position(topic.ours.wording, topic.ours.rung)}</td>
    <td>{their_position(topic)}</td><td>{topic.ours.risk}</td></tr>
    """
}

fn their_position(topic: SheetTopic) -> Html {
  if topic.is_agreed { return "<b>Agreed</b>" }
  theirs = topic.theirs else return "<i>Not recorded</i>"
  position(theirs.wording, theirs.rung)
}

fn position(wording: Str, rung: Int?) -> Html {
  match rung {
    some(number) => "{wording} <small>rung {number}</small>"
    none => "{wording} <small>off the ladder</small>"
  }
}

fn penalty_row(penalty: CombinationJson) -> Html {
  topics = penalty.terms.map(term => term.topic).join(" + ")
  """
    <tr><td>{topics}</td><td colspan="2">Worse together: {penalty.reason}</td>
    <td>{penalty.penalty}</td></tr>
    """
}

fn rejected_item(offer: OfferJson) -> Html {
  match offer.get {
    some(get) => "<li>Trade, now lapsed: {term(offer.give)} for {term(get)}</li>"
    none => "<li>Counteroffer: {term(offer.give)}</li>"
  }
}

fn term(shown: TermJson) -> Html { "{shown.topic} at rung {shown.rung}" }
