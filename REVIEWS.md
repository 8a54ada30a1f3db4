# Reviews

## 2027-01-09, at 63d19ea

One small bug, in matching wording. No offer went over an allowance, came back word for word after a
rejection, or gave a held-back rung for nothing.

### Bug: some changes of spacing or case hide a rung's wording

**Input.** Liability has rungs at 0, 3 and 6 points. Rung 1 is `Capped at 200 %`, and is marked
`trade_only`. Audit has only rung 0. The pace is `clause` and the allowance is 8. The reviewer
records the wording `Capped at 200%` on liability and `No audits` on audit. The supplier rejects both
counteroffers at rung 0, and then the trade of liability 1 for audit 0.

**The right answer** is `ask_counsel`, as it is when the reviewer types `CAPPED  at 200 %`. NOTES.md
says that wording which is on the ladder counts as that rung "whatever its case or spacing", and that
a held-back rung is permitted only up to the rung that the supplier asks for.

**What it did.** It took the wording as off the ladder, and recommended the trade of liability **2**
for audit 0. Once that's accepted, `next` is `sign` at a risk of 6, where the supplier had asked for
the rung at 3. Only the sheet shows that the wording wasn't matched.

- The same happens with Turkish capitals: `SORUMLULUK SINIRLIDIR` for `Sorumluluk sınırlıdır`.
- Without the mark, rung 2 is offered outright once rung 1 is rejected. The reviewer should be asked
  for the supplier's position again.
- A playbook with either pair on one ladder gets 201. NOTES.md says 400.

### For the owner to decide

Each was seen, and each is as NOTES.md or README.md allows.

1. **Refusing a trade earns the supplier a better one.** Take liability 0, 3, 6 and audit 0, 2, with
   each rung 1 marked, and a supplier who asks for liability 2 and audit 1. When they refuse
   liability 1 for audit 0, the next offer is liability 2 for the same audit 0, and counsel isn't
   asked first. The ticket permits it, but its aim was that suppliers shouldn't learn to refuse.
2. **Marks can make a negotiation very long, or impossible to finish.** At the clause pace, with a
   supplier who asks for every last rung and refuses everything, counsel is asked at turn 191 for 10
   topics with two held-back rungs each, and at turn 901 for 30 topics with one. With 51 topics of
   four, turn 10,000 comes first. The briefing then still shows a trade, but even accepting it gets
   409 `too_many_turns`. The status stays `open`, so it's not in counsel's queue, and releases don't
   help.
3. **Points are given away before a held-back rung's other trades are tried.** Take liability 0, 6,
   audit 0, 2 with rung 1 marked, and payment 0, 1, with an allowance of 9. The supplier asks for
   audit 1 and their own wording on the others, and refuses everything. Payment 1 and liability 1 go
   out as counteroffers, 7 points in all, and audit 1 is never offered for payment 0.
4. **Punctuation hides a rung's wording too.** A curly apostrophe for a straight one, or an added
   full stop, has the same effect as the bug. Text that's pasted from a contract often has these.
5. **The first release's data keeps two faults.** A ladder with `liability w1` and then
   `LIABILITY W1` offers the second after the first is rejected. A rung's exact wording that was
   saved as off the ladder lets offers go beyond that rung.

### What was tried, on the built server

- 2,000 random negotiations (66,000 turns) against a model written for this review, at both paces,
  with marks, ties, penalties, partial answers, fallbacks, releases and new allowances. Every
  briefing matched. So did the sheets and the paged lists after a kill.
- Data from three earlier builds (0730930, a6399be, 0aed19c), with 60 negotiations each, played on in
  the old build and the new side by side. Replies, sheets and histories matched.
- A stranger, another reviewer, a former reviewer and a disabled one, repeated requests, and two
  counsel disabling each other at once. Misspelt, doubled and ill-typed fields, and HTML in wording.
- Eight callers racing on one negotiation through eight kills: no round was lost or counted twice. A
  second server on the same data doesn't start. Nor does one whose journal was cut short after a
  clean stop, but one that was cut short after a kill does start.
- Playbooks of nearly 1 MB in several scripts, and one that fallbacks grew to 19 MB.
- The largest playbook with every ladder marked, by markups, until counsel was asked at turn 5,461.
  No round took over 0.22 s, and the 21 MB sheet took 0.35 s. Sent without a pause, those rounds grew
  the data folder to 8 GB, and a restart then took 88 s. It shrank to 25 MB about a minute later. The
  1,900 fallbacks reached 34 GB. No person works at that pace, so this isn't counted as a bug, but a
  script could fill a disk.
