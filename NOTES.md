# Notes

## Open questions about the spec

- **Should the reviewer be asked again when a new fallback is near wording that they've already
  recorded?** They aren't. Rule 10 is applied as a round is recorded, and the position then stays as
  it is, off the ladder. So offers may go beyond that fallback, until they record it by its rung.
- **Does walking away withdraw the offers that are out?** Not as far as `withdrawn` goes, in the
  briefing or the history. The reviewer is told only to walk away.

## Rules that must always hold

1. I'm never told to offer a package whose risk, with the penalties for combinations, is over my
   allowance. That holds whichever of a markup's offers the supplier accepts, in whatever order.
2. If either half of a trade is refused, we haven't conceded ours, whatever happens to the other
   offers.
3. I'm never told to make an offer that the supplier has already rejected, alone or in a markup.
4. Counsel is asked when no permitted move remains, and not before.
5. What has been agreed stays agreed.
6. Only counsel sets ladders and allowances, and a reviewer sees only their own negotiations.
7. A round that I recorded isn't lost, counted twice, or applied to an offer that I hadn't seen.
8. Until counsel releases a topic, I'm never told to offer its marked rung, or one further down,
   without something in return.
9. A negotiation with no marks goes exactly as it did before there were marks.
10. Wording that's only near a rung is never taken as that rung, or as off the ladder, until I say
    which.
11. Nobody else's round takes a withdrawn offer off my list, unless it's out again.
12. A refused round or ruling changes nothing.

## Other rules

- Counsel gives an allowance to a reviewer for one contract. It isn't shared between their contracts.
- A package has every topic of the contract: what's agreed, what we've already offered outright, and
  the offers themselves. A plain counteroffer stays on the table after it's rejected, so it goes on
  using allowance.
- A combination applies at the rungs that it names, and at any further down.
- A concession that lapsed isn't offered again in the same trade. It may come back as a plain
  counteroffer, once no trade is left to try on the topics that are free, unless it's held back.
- A rung is held back if it, or one above it on its ladder, is marked `trade_only`.
- The service chooses which topics are traded. Counsel can't rule out a pair.
- A negotiation's pace is set when it's opened. It's `clause` unless counsel gives `markup`, and so is
  that of one saved before there were paces.
- No topic is in two offers of a markup. They're chosen and listed in this order, each priced as if
  those before it were accepted, and only if it then fits. Other topics wait.
  1. Our standing position on each open topic where it hasn't been rejected, in playbook order.
  2. Trades, while one is possible: the cheapest next fallback that no trade has tried, for our
     standing position on the supplier's riskiest demand among the remaining topics. Demands are
     priced without the trade's own concession.
  3. Counteroffers, cheapest first: next fallbacks that a rejected trade has tried, or whose topic is
     the only one open, and that aren't held back.
- If those steps give nothing, held-back rungs go into further trades, at either pace. A topic whose
  next fallback is held back gives its first rung that hasn't been refused for our standing position
  on every other open topic. They're taken cheapest first, by what each would cost alone, and each
  asks for the riskiest free demand that it hasn't been refused for. Counsel isn't asked until they
  run out, which with many marks can be after the 10,000th turn, but can release a topic at any time.
- A markup is answered by topic. A trade needs both its topics answered in one round, and is accepted
  only if both are. Positions are applied after the answers.
- Offers that a round doesn't answer stay out unchanged, and their topics take no position. A new
  markup is chosen only when none is out and every topic is heard.
- The other pace's kind of answer gets 400, even an empty `answers`, and whatever the turn. A round
  that deserves both `no_offer` and `answer_needed` gets `no_offer`.
- A permitted move is a counteroffer on an open topic, or a trade of a new concession for our
  standing position on another. It fits the allowance, hasn't been rejected, and takes back nothing
  that we've offered outright. It isn't a repeat, or beyond one that the supplier asks for. A
  held-back rung is permitted only in a trade, and only up to the rung that the supplier asks for.
- Between equally cheap moves, the topic that's first in the playbook goes first. Wording that's off
  the ladder counts as the supplier's riskiest demand.
- A ladder's points never fall from one rung to the next.
- A playbook with the same wording twice on a ladder gets 400, and such a fallback gets 409. So does
  opening a negotiation on a saved playbook that has a repeat, such as `200 %` and `200%`.
- A negotiation that's already under way on such a ladder passes over a rung that repeats an earlier
  one word for word. If the supplier asks for that rung by number, it offers nothing beyond it. An
  offer that's already out stays out. Wording that's the same as two rungs counts as the first.
- Wording that's off the ladder comes to count as a rung if counsel adds the same wording as a
  fallback, but not if they add one that's only near it. A position that an earlier version recorded
  stays as it is until the reviewer records it again.
- Invisible characters are Unicode's default-ignorable and control characters. In near wording an
  accent is part of its letter, so `é` isn't `e`. `ß` is `ss`, and `²` and `½` count as digits.
- `near_wording` is about the round's first such position, even on a topic that's agreed. The history
  doesn't show `off_ladder`. Beside a `rung`, even `"off_ladder": false` gets 400.
- A topic is agreed at once if the supplier asks for no more than we've offered outright.
- If the supplier rejects a counteroffer of the very rung that they asked for, the reviewer is asked
  for their position again.
- Nobody can undo a round or reopen an agreed topic, though restating the agreed rung is allowed.
  After a mistake, counsel opens a new negotiation.
- An allowance can't be set below the risk that's already committed. A lower one, also on a
  handover, goes through the offers in order, keeps each that fits with those kept before it, and
  withdraws the rest. If it keeps none, new ones are chosen at once. No other ruling changes the
  offers that are out, apart from walking away, which adds nothing to `withdrawn`.
- A ruling's `turn` gets `stale_turn` if it's ahead too, and null is the same as none. Walking away
  ignores any other field, but a body that isn't a JSON object gets 400.
- A release removes the marks that the ladder has then. A marked fallback that's added later is held
  back until the next release. The history names the topic as the playbook spells it.
- Withdrawn offers are listed in the order withdrawn, even once their topics are agreed, and go with
  a handover to the new reviewer. They take no answer, and may be suggested again.
- Rejections end with their negotiation. A new one with the same supplier starts afresh.
- Every position counts toward a negotiation's limits, whoever records it and even if it's restated,
  and so does its wording as sent, even if that's a rung's. A round that deserves another refusal
  too gets the other. A negotiation that was saved before the limits counts from zero.
- A negotiation that's agreed or abandoned takes no more rounds or rulings, and is never deleted.
- At its 10,000th turn a negotiation keeps its status, though it takes no more rounds.
- A negotiation keeps the playbook as it was when it was opened.
- Topic names are compared without regard to case or surrounding space.
- One server serves one company, and every counsel sees everything in it.
- Deleting a person disables their account for good, and their negotiations stay until counsel hands
  them over. Counsel can't disable themselves. There's no password reset.
