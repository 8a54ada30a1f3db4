import ./matter { Matter }
import ./negotiation { Heard }
import ./samples { markup_matter, matter_after, new_matter }

fn page_of(matter: Matter) -> Text { render(Sheet.of("m", matter)).into_text() }

// What a person reads of some HTML, with a space in place of each tag.
fn words_of(html: Str) -> Text {
  texts = html.split('<').map(piece => copy piece.cut('>').1 else piece)
  texts.join(" ").words().list().join(" ")
}

fn between(page: Str, start: Str, end: Str) -> Text {
  rest = page.cut_text(start).1 else panic("the page has no such part")
  words_of(rest.cut_text(end).0)
}

fn next_step_of(matter: Matter) -> Text { between(page_of(matter), "Next step</h2>", "<h2>") }

test "the whole page of a negotiation that's stuck" {
  expect between(page_of(matter_after(9)), "</style>", "</html>") == words_of("""
    Confidential. Don't show this to the supplier.
    Negotiation sheet: Acme
    Reviewer: ann. Turn 9. Committed risk: 14 of 20 points.

    Next step
    Ask counsel. No permitted move remains.
    liability : the next fallback needs an allowance of 27.
    payment : there's no fallback left.

    Topics
    Topic            Our position         Supplier's position         Points
    liability        Uncapped rung 0      The fees rung 2             1
    audit            Once a year rung 1   Agreed                      2
    payment          Net 30 rung 1        On signing off the ladder   5
    law              Our courts rung 0    Agreed                      0
    audit + payment  Worse together: Unchecked bills                  6
    Total                                                             14

    Rejected offers (7)
    Counteroffer: liability at rung 0
    Counteroffer: audit at rung 0
    Counteroffer: payment at rung 0
    Trade, now lapsed: audit at rung 1 for payment at rung 0
    Trade, now lapsed: liability at rung 1 for payment at rung 0
    Trade, now lapsed: payment at rung 1 for liability at rung 0
    Counteroffer: payment at rung 1
    """)
}

test "a new negotiation's page asks for the supplier's position" {
  expect next_step_of(new_matter()) == "Record the supplier's position on liability ."
  expect words_of(page_of(new_matter())).contains("liability Uncapped rung 0 Not recorded 1")
}

test "a printed trade has what we give, and then what we get" {
  expect next_step_of(matter_after(4))
    == "Offer Once a year on audit , only if they accept Net 60 on payment . "
      + "The package's risk would be 3."
}

test "a printed counteroffer has its own risk, and the total leaves it out" {
  matter = matter_after(8)
  expect next_step_of(matter) == "Offer Net 30 on payment . The package's risk would be 14."
  expect between(page_of(matter), "Total", "</table>") == "3"
}

test "a printed markup has each of its offers" {
  expect next_step_of(markup_matter()) == words_of("""
    Send a markup that offers:
    Twice the fees on liability , only if they accept Net 60 on payment .
    Once a year on audit .
    If all are accepted, the package's risk would be 16.
    """)
}

test "the page lists the offers that were withdrawn" {
  var matter = matter_after(4)
  _ = matter.deal.set_allowance(1)
  expect between(page_of(matter), "</div>", "<h2>Topics") == words_of("""
    Withdrawn offers (1)
    Tell the supplier that we no longer offer:
    Once a year on audit , only if they accept Net 60 on payment .
    """)
}

test "the page says how a negotiation ended" {
  var signed = matter_after(9), abandoned = matter_after(9)
  signed.deal.record_round(none, [
    Heard { topic: 0, ask: :rung(0) },
    Heard { topic: 2, ask: :rung(1) },
  ])
  expect next_step_of(signed) == "Every topic is agreed. The contract is ready to sign."

  abandoned.deal.abandon()
  expect next_step_of(abandoned) == "Counsel has ended this negotiation."
}
