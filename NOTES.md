# Notes

## Open questions about the spec

- **Whose is the allowance?** Counsel gives it to a reviewer for one contract, when opening the
  negotiation. It isn't shared between that reviewer's contracts.
- **What does a package include?** Every topic of the contract: what's agreed, what we've already
  offered outright on the other topics, and the offer itself. A plain counteroffer stays on the
  table after it's rejected, since the supplier has seen it, so it goes on using allowance.
- **Does a combination apply only at the exact rungs that it names?** No, also at any rung further
  down. Otherwise conceding more could make a penalty go away.
- **May a concession that lapsed be offered again?** Not in the same trade. It may come back later
  as a plain counteroffer, which is a different offer, and only once no trade is left to try.
- **Who chooses which topics are traded?** The service. Counsel can't rule out a pair.

## Rules that must always hold

1. I'm never told to offer a package whose risk, with the penalties for combinations, is over my
   allowance.
2. If the supplier refuses their half of a trade, we haven't conceded ours.
3. I'm never told to make an offer that the supplier has already rejected.
4. Counsel is asked when no permitted move remains, and not before.
5. What has been agreed stays agreed.
6. Only counsel sets ladders and allowances, and a reviewer sees only their own negotiations.
7. A round that I recorded isn't lost, counted twice, or applied to an offer that I hadn't seen.
