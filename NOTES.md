# Notes

## Rules that must always hold

They're in a reviewer's words.

1. I'm never told to offer a package whose risk, with the penalties for combinations, is over my
   allowance. That holds whichever of a markup's offers the supplier accepts, in whatever order.
2. If either half of a trade is refused, we haven't conceded ours, whatever happens to the other
   offers.
3. I'm never told to make an offer that the supplier has already rejected, alone or in a markup.
4. Counsel is asked when no permitted move remains, and not before.
5. What has been agreed stays agreed.
6. Only counsel sets ladders and allowances, and a reviewer sees only their own negotiations.
7. A round that I recorded isn't lost, counted twice, or applied to an offer that I hadn't seen.
8. Until counsel releases a topic, I'm never told to offer its marked rung, or one further down,
   without something in return.
9. Wording that's only near a rung is never taken as that rung, or as off the ladder, until I say
   which.
10. Nobody else's round takes a withdrawn offer off my list, unless it's out again.
11. A refused round or ruling changes nothing.

## Other rules

These are the ones that neither SPEC.md nor README.md gives.

### Risk

- A ladder's points never fall from one rung to the next.
- A combination applies at the rungs that it names, and at any further down.
- A package has every topic of the contract: what's agreed, what we've already offered outright, and
  the offers themselves. A plain counteroffer stays on the table after it's rejected, so it goes on
  using allowance.
- An allowance is for one contract, and can't be set below the risk that's already committed.

### Choosing offers

- A permitted move is a counteroffer on an open topic, or a trade of a new concession for our
  standing position on another. It fits the allowance, hasn't been rejected, and takes back nothing
  that we've offered outright. A held-back rung is permitted only in a trade, and only up to the rung
  that the supplier asks for.
- Offers are chosen only when none is out and every topic is heard. They're chosen and listed in this
  order, each on topics that are still free, priced as if those before it were accepted, and only if
  it then fits. Other topics wait.
  1. Our standing position on each open topic where it hasn't been rejected, in playbook order.
  2. Trades, while one is possible: the cheapest next fallback that no trade has tried, for our
     standing position on the supplier's riskiest demand among the remaining topics. Demands are
     priced without the trade's own concession.
  3. Counteroffers, cheapest first: next fallbacks that a rejected trade has tried, or whose topic is
     the only one open, and that aren't held back.
- If those steps give nothing, held-back rungs go into further trades, at either pace. A topic whose
  next fallback is held back gives its first rung that hasn't been refused for our standing position
  on every other open topic. They're taken cheapest first, by what each would cost alone, and each
  asks for the riskiest free demand that it hasn't been refused for.
- Between equally cheap moves, the topic that's first in the playbook goes first. Wording that's off
  the ladder counts as the supplier's riskiest demand. Counsel can't rule out a pair of topics.

### Rounds

- A round's positions are applied after its answers.
- A topic is agreed at once if the supplier asks for no more than we've offered outright.
- If the supplier rejects a counteroffer of the very rung that they asked for, the reviewer is asked
  for their position again.
- Nobody can undo a round or reopen an agreed topic, though restating the agreed rung is allowed.
  After a mistake, counsel opens a new negotiation, which starts with no rejections.
- Every position counts toward a negotiation's limits, whoever records it and even if it's restated,
  and so does its wording as sent, even if that's a rung's.
- The other pace's kind of answer gets 400, even an empty `answers`, and whatever the turn.
  `stale_turn` comes before an unknown topic, `no_offer` before `answer_needed`, and any other
  refusal before `too_many_positions`.

### Wording and names

- Invisible characters are Unicode's default-ignorable and control characters. In near wording an
  accent is part of its letter, so `é` isn't `e`. `ß` is `ss`, and `²` and `½` count as digits.
- `near_wording` is about the round's first such position, even on a topic that's agreed. The history
  doesn't show `off_ladder`.
- A playbook with the same wording twice on a ladder gets 400, and such a fallback gets 409.
- Wording that's recorded as off the ladder comes to count as a rung if counsel adds the same wording
  as a fallback. If the fallback is only near it, it stays off the ladder and the reviewer isn't
  asked again, so offers may go beyond that fallback until they record it by its rung.
- Topic names are compared without regard to case or surrounding space. The history spells the topic
  of a position or a fallback as it was sent, and that of a release as the playbook does.

### Rulings

- A ruling's `turn` gets `stale_turn` if it's ahead too, and null is the same as none. Walking away
  ignores any other field, but a body that isn't a JSON object gets 400.
- Only a lower allowance withdraws offers, whether it's set alone or with a handover. It goes through
  them in order, keeps each that fits with those kept before it, and withdraws the rest. If it keeps
  none, new ones are chosen at once. Withdrawn offers are listed in the order withdrawn, even once
  their topics are agreed, and go with a handover to the new reviewer. They take no answer, and may
  be suggested again. Walking away ends the offers that are out, but adds nothing to `withdrawn`, in
  the briefing or the history.
- A release removes the marks that the ladder has then. A marked fallback that's added later is held
  back until the next release.

### People and data

- One server serves one company, and every counsel sees everything in it.
- Deleting a person disables their account for good, and their negotiations stay until counsel hands
  them over. Counsel can't disable themselves. There's no password reset.
- A negotiation keeps the playbook as it was when it was opened.
- Data from an earlier build may be older than a rule:
  - A negotiation with no pace goes at the `clause` pace, and one from before the limits counts from
    zero. A position stays as it was recorded until the reviewer records it again.
  - A playbook with the same wording twice on a ladder, such as `200 %` and `200%`, opens no
    negotiation (409). In one that's under way, wording that's the same as two rungs counts as the
    first.
  - A rung that copies an earlier one word for word isn't a permitted move, and nor is anything
    beyond it if the supplier asks for it by number. An offer that's already out stays out.
