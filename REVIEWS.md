# Reviews

## 2027-01-09, at 63d19ea

One small bug, in matching wording. No offer went over an allowance, came back word for word after a
rejection, or gave a held-back rung for nothing.

### Bug: some changes of spacing or case hide a rung's wording

**Input.** Liability has rungs at 0, 3 and 6 points. Rung 1 is `Capped at 200 %`, and is marked
`trade_only`. Audit has only rung 0. The pace is `clause` and the allowance is 8. The reviewer
records the wording `Capped at 200%` on liability and `No audits` on audit. The supplier rejects both
counteroffers at rung 0, and then the trade of liability 1 for audit 0.

**The right answer** is `ask_counsel`, as it is when the reviewer types `CAPPED  at 200 %`. NOTES.md
says that wording which is on the ladder counts as that rung "whatever its case or spacing", and that
a held-back rung is permitted only up to the rung that the supplier asks for.

**What it did.** It took the wording as off the ladder, and recommended the trade of liability **2**
for audit 0. Once that's accepted, `next` is `sign` at a risk of 6, where the supplier had asked for
the rung at 3. Only the sheet shows that the wording wasn't matched.

- The same happens with Turkish capitals: `SORUMLULUK SINIRLIDIR` for `Sorumluluk sınırlıdır`.
- Without the mark, rung 2 is offered outright once rung 1 is rejected. The reviewer should be asked
  for the supplier's position again.
- A playbook with either pair on one ladder gets 201. NOTES.md says 400.

### For the owner to decide

Each was seen, and each is as NOTES.md or README.md allows.

1. **Refusing a trade earns the supplier a better one.** Take liability 0, 3, 6 and audit 0, 2, with
   each rung 1 marked, and a supplier who asks for liability 2 and audit 1. When they refuse
   liability 1 for audit 0, the next offer is liability 2 for the same audit 0, and counsel isn't
   asked first. The ticket permits it, but its aim was that suppliers shouldn't learn to refuse.
2. **Marks can make a negotiation very long, or impossible to finish.** At the clause pace, with a
   supplier who asks for every last rung and refuses everything, counsel is asked at turn 191 for 10
   topics with two held-back rungs each, and at turn 901 for 30 topics with one. With 51 topics of
   four, turn 10,000 comes first. The briefing then still shows a trade, but even accepting it gets
   409 `too_many_turns`. The status stays `open`, so it's not in counsel's queue, and releases don't
   help.
3. **Points are given away before a held-back rung's other trades are tried.** Take liability 0, 6,
   audit 0, 2 with rung 1 marked, and payment 0, 1, with an allowance of 9. The supplier asks for
   audit 1 and their own wording on the others, and refuses everything. Payment 1 and liability 1 go
   out as counteroffers, 7 points in all, and audit 1 is never offered for payment 0.
4. **Punctuation hides a rung's wording too.** A curly apostrophe for a straight one, or an added
   full stop, has the same effect as the bug. Text that's pasted from a contract often has these.
5. **The first release's data keeps two faults.** A ladder with `liability w1` and then
   `LIABILITY W1` offers the second after the first is rejected. A rung's exact wording that was
   saved as off the ladder lets offers go beyond that rung.

### What was tried, on the built server

- 2,000 random negotiations (66,000 turns) against a model written for this review, at both paces,
  with marks, ties, penalties, partial answers, fallbacks, releases and new allowances. Every
  briefing matched. So did the sheets and the paged lists after a kill.
- Data from three earlier builds (0730930, a6399be, 0aed19c), with 60 negotiations each, played on in
  the old build and the new side by side. Replies, sheets and histories matched.
- A stranger, another reviewer, a former reviewer and a disabled one, repeated requests, and two
  counsel disabling each other at once. Misspelt, doubled and ill-typed fields, and HTML in wording.
- Eight callers racing on one negotiation through eight kills: no round was lost or counted twice. A
  second server on the same data doesn't start. Nor does one whose journal was cut short after a
  clean stop, but one that was cut short after a kill does start.
- Playbooks of nearly 1 MB in several scripts, and one that fallbacks grew to 19 MB.
- The largest playbook with every ladder marked, by markups, until counsel was asked at turn 5,461.
  No round took over 0.22 s, and the 21 MB sheet took 0.35 s. Sent without a pause, those rounds grew
  the data folder to 8 GB, and a restart then took 88 s. It shrank to 25 MB about a minute later. The
  1,900 fallbacks reached 34 GB. No person works at that pace, so this isn't counted as a bug, but a
  script could fill a disk.

## 2027-01-09, at 1d45be5

A second review of the same code, looking where the first didn't. It found no new bug. The one above
isn't fixed yet.

### For the owner to decide

Each was seen, worst first. None breaks a rule in SPEC.md, NOTES.md or README.md.

1. **A change of case can change a clause's meaning, and it's still taken as agreement.** Rung 0 is
   `The Supplier is liable for all losses`, and the supplier writes `all Losses`, a term that their
   draft may define narrowly. The topic is agreed at once, and if it's the last, `next` is `sign` at
   risk 0. The sheet gives our wording as theirs, and only the history has what they wrote. Counsel
   can't reopen it, or put both spellings on a ladder. `5 mW` for `5 MW` and `in Massen` for
   `in Maßen` go the same way. Matching more loosely, to fix the bug above, would add such cases.
2. **Counsel can't accept a supplier's harmless wording without first conceding worse.** Take
   liability 0, 3, 6 and an allowance of 8. The supplier asks for `Uncapped, with 30 days of notice`,
   which counsel scores at 1. That fallback gets 409 `fallback_does_not_fit`. Added at 6, it's
   taken, but the reviewer is told to offer rungs 1 and 2 outright before it, and the supplier may
   accept either. The way out is a new playbook and negotiation, which forgets the rejections.
3. **A ruling can land on a negotiation that counsel hasn't seen.** One counsel hands ann's contract
   to bob, a junior, with an allowance of 1. Another, who last saw it as ann's, sets the allowance
   to 9. That gets 200, and bob has 9. Unlike a round, a ruling can't name its `turn`.
4. **Full memory stops sign-in too, and one reviewer can fill it.** NOTES.md says only that rounds
   get 507. With `STET_MEMORY=100M`, 1,093 rounds of 60 KB on one negotiation filled it in 3 s.
   Another reviewer's round then got 507, and counsel's login got 503, while `/healthz` gave 200.
   Login still got 503 after walking away and restarting. Counsel who were already signed in could
   disable the reviewer. Nothing was lost, and with more memory it took writes again.
5. **A withdrawn offer can vanish before the reviewer sees it.** Counsel lowers the allowance, which
   withdraws a trade, and then records a position themselves. `withdrawn` is now empty, and neither
   the sheet nor the history shows that the trade was ever out. The supplier may still be holding it.
6. **The history doesn't say which half of a trade was refused.** In a markup, a supplier who takes
   our concession and refuses the return leaves the same entry as one who does the reverse.

### What was tried, on the built server

- 1,500 random negotiations (35,000 turns) at both paces, with counsel acting on the reason given in
  `ask_counsel`. Each `allowance_needed` and each release led to an offer, unless the rung then
  proved to be held back. Replaying each history into a new negotiation gave the same briefings, and
  at each turn the printed page had the briefing's offers and points.
- Counsel disabled, and a negotiation handed over, while their request was half sent. Idempotency
  keys reused by another person, on another negotiation, and after a handover and a kill.
- Odd names and passwords, 40 wrong guesses from another address, a changed `COUNSEL_NAME`, and a
  restart after the first counsel was disabled. The passwords and tokens that I looked for weren't
  in the data or the log.
- Fractions, exponents and huge numbers, blank and invisible wording, made-up `from` values, and
  playbooks of 1 MB that are mostly combining marks. README.md's example runs as written.
- 20,000 negotiations, with counsel's queue paged as it changed. Sixteen callers at once on markups
  of the largest playbook: no round took over 0.4 s, and another reviewer's reads weren't held up.
- The data folder reached through a link, and replaced while in use. Writes then got 503, so none
  was acknowledged and lost, though `/healthz` gave 200.

Not tried: the printed page in a browser, since there was none. Its style has nothing to keep a
wording's line breaks, so check how a clause with (a) and (b) on separate lines prints.
