# Notes

## Open questions about the spec

- **How much may one reviewer store?** There's no quota, as reviewers are the company's own people.
  One negotiation's rounds can hold about 650 MB, which stays in memory for good, and once memory is
  full everyone's rounds get 507. The alternatives are a quota, or a history on disk, which Stet
  calls experimental.
- **Does the rejection of an offer that counsel has withdrawn count?** It can't be recorded. So if
  the allowance goes back up, that offer is suggested again. The alternative is to keep it open to a
  rejection, and to tell the reviewer that it's withdrawn.
- **Does a rejection outlast its negotiation?** No. A new one with the same supplier starts afresh,
  even if it's opened to mend a mistake. The alternative is to let counsel carry rejections over.
- **Whose is the allowance?** Counsel gives it to a reviewer for one contract, when opening the
  negotiation. It isn't shared between that reviewer's contracts.
- **What does a package include?** Every topic of the contract: what's agreed, what we've already
  offered outright on the other topics, and the offer itself. A plain counteroffer stays on the
  table after it's rejected, since the supplier has seen it, so it goes on using allowance.
- **Does a combination apply only at the exact rungs that it names?** No, also at any rung further
  down. Otherwise conceding more could make a penalty go away.
- **May a concession that lapsed be offered again?** Not in the same trade. It may come back later
  as a plain counteroffer, which is a different offer, and only once no trade is left to try.
- **Who chooses which topics are traded?** The service. Counsel can't rule out a pair.
- **May two rungs of a ladder have the same wording?** No, since the supplier would see one offer
  twice, and it could have two scores.

## Rules that must always hold

1. I'm never told to offer a package whose risk, with the penalties for combinations, is over my
   allowance.
2. If the supplier refuses their half of a trade, we haven't conceded ours.
3. I'm never told to make an offer that the supplier has already rejected.
4. Counsel is asked when no permitted move remains, and not before.
5. What has been agreed stays agreed.
6. Only counsel sets ladders and allowances, and a reviewer sees only their own negotiations.
7. A round that I recorded isn't lost, counted twice, or applied to an offer that I hadn't seen.

## Other rules

- A permitted move is a counteroffer on an open topic, or a trade of a new concession for our
  standing position on another. It fits the allowance, hasn't been rejected, and takes back nothing
  that we've offered outright. It isn't a repeat, or beyond one that the supplier asks for.
- Between equally cheap moves, the topic that's first in the playbook goes first. Wording that's off
  the ladder counts as the supplier's riskiest demand.
- A ladder's points never fall from one rung to the next.
- Wording counts as repeated on a ladder whatever its case or spacing. A playbook with a repeat gets
  400, and a fallback gets 409. So does opening a negotiation on a saved playbook that has one.
- A negotiation that's already under way on such a ladder passes over a rung that repeats an earlier
  one word for word. If the supplier asks for that rung by number, it offers nothing beyond it. An
  offer that's already out stays out.
- A supplier's wording that's on the ladder, whatever its case or spacing, counts as that rung. So
  does wording that counsel goes on to add as a fallback. If an earlier version saved such wording
  as off the ladder, it stays so until the reviewer records it again.
- A topic is agreed at once if the supplier asks for no more than we've offered outright.
- If the supplier rejects a counteroffer of the very rung that they asked for, the reviewer is asked
  for their position again.
- Nobody can undo a round or reopen an agreed topic, though restating the agreed rung is allowed.
  After a mistake, counsel opens a new negotiation.
- An allowance can't be set below the risk that's already committed. A lower one withdraws an offer
  that no longer fits, and it's up to the reviewer to tell the supplier. No other ruling replaces an
  offer that's out, apart from walking away.
- A negotiation that's agreed or abandoned takes no more rounds or rulings, and is never deleted.
- At its 10,000th turn a negotiation keeps its status, though it takes no more rounds.
- A negotiation keeps the playbook as it was when it was opened.
- Topic names are compared without regard to case or surrounding space.
- One server serves one company, and every counsel sees everything in it.
- Deleting a person disables their account for good, and their negotiations stay until counsel hands
  them over. Counsel can't disable themselves. There's no password reset.
