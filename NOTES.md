# Notes

## Rules that must always hold
1. What I may not see leaves no trace in what I get: not in event numbers, totals, stand-in names,
   page markers, refusals, the status or the last activity. Besides the events that README.md's table
   hides from me, that covers:
   - if I'm an author, the text of an invitation, an acceptance or a decline
   - if I'm a reviewer, a submission that's still held from me, the text of a screening that applies
     to no report, and a decision's text unless the policy allows it
   - if I'm either, someone else's repeat, and which ids the journal chose, so long as the same ones
     match. Only an editor who isn't recused gets ids and warnings.

   The one exception is a redaction or withholding that settles what I get of a report, and it leaves
   only the trace that rule 6 gives it. Apart from what this rule says of a repeat, a report and its
   repeats count as one, here and in rule 6.
2. Authors and reviewers never learn each other's names. But someone who is first named as an
   editor, even by one comment, keeps an editor's view if they go on to review, since they've had
   the names already. README.md gives the other limits, under "Where the proofs stop".
3. A private comment is read only by the editors, its writer and the person it was sent to. A
   redaction or withholding is seen only by the editors and the reviewer whom it's to. Nobody reads
   a report before the policy allows it.
4. Once I've recused, I learn nothing further, whatever happens later and whichever marker I saved.
   The one exception is that, if I was first named as an author, recusing as a reviewer or an editor
   changes nothing that I get. I get no more and no less than without it.
5. Under one policy, I'm shown everything that I may see, once, as I turn the pages. Unless it recuses
   me, no new event renumbers, changes or removes an entry that I already have, not even a screening.
6. If someone else's report is redacted or withheld before it reaches me, an author or a reviewer, I
   get exactly what I'd get had it been written that way with no id, or never written. The last
   redaction or withholding before that moment is the one that counts. Editors and the report's
   writer keep it as written.
7. If my page has a status, it's the one that the whole history gives, and my last activity is the
   greatest date of any event that I may see. For one history and policy, both are the same on all my
   pages, whatever their size or marker, even a page with no entries.

## Other rules
- Events aren't checked against each other, so a report with no invitation, or dates out of order,
  are shown like any others. An error there could betray a hidden event.
- An event that names a person in a role other than their own is treated as someone else's. But in
  the events that a recused person keeps, they're "You" in every role. So:
  - An author who is invited to review by mistake doesn't see the invitation as theirs.
  - An author who writes a report as a reviewer gets it screened as the other authors do, and doesn't
    get its repeats.
  - A comment to a reviewer in the role of editor doesn't reach them.
  - A reviewer who decides as an editor gets that decision as any other reviewer would.
- Report ids are compared byte for byte, and two reviewers may use the same one.
- A warning is given even if every author has recused, and none is left to read the report.
- A marker isn't tied to a person or a submission. Someone else's counts into your own view, and one
  that's past its end is refused as stale.
- The command prints control characters as U+FFFD, even tabs and direction marks, except with
  `--json`, which keeps each text exact.
