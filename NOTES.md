# Notes

## Open questions
- When a reviewer who declined catches up, should a held submission follow a report that was recorded
  before it, but released by a decision after it? For now the submission comes first, as a revision
  does, since such a report's place is just before its decision.

## Rules that must always hold
1. What I may not see leaves no trace in what I get: not in event numbers, totals, stand-in names,
   page markers, refusals, the status or the last activity. The one exception is a redaction or
   withholding that settles what I get of a report, and it leaves only the trace that rule 8 gives it.
   Here and in rule 8, a report and its repeats count as one.
2. Authors and reviewers never learn each other's names. But someone who is first named as an
   editor, even by one comment, keeps an editor's view if they go on to review, since they've had
   the names already. README.md gives the other limits, under "Where the proofs stop".
3. A private comment is read only by the editors, its writer and the person it was sent to, and
   nobody reads a report before the policy allows it.
4. Once I've recused, I learn nothing further, whatever happens later and whichever marker I saved.
   Rule 7 is the one exception.
5. Under one policy, I'm shown everything that I may see, once, as I turn the pages, and new events
   don't renumber what I've read. I may not see a report that was withheld before it reached me,
   nor, unless I'm an editor, someone else's repeat.
6. Nothing that an author gets depends on the text of an invitation, an acceptance or a decline.
7. If I was first named as an author, recusing as a reviewer or an editor changes nothing that I
   get. I get no more and no less than without it.
8. If someone else's report is redacted or withheld before it reaches me, an author or a reviewer, I
   get exactly what I'd get had it been written that way with no id, or never written. The last
   redaction or withholding before that moment is the one that counts.
9. Screening never changes or removes an entry that I already have.
10. Editors and a report's writer keep the report as written. A redaction or withholding is seen
    only by the editors and the reviewer whom it's to.
11. Nothing that an author or a reviewer gets depends on which ids the journal chose, so long as the
    same ones match. Only an editor who isn't recused gets ids and warnings.
12. Unless the policy allows it, nothing that a reviewer gets depends on a decision's text.
13. For one history and policy, all my pages have the same status and last activity, whatever their
    size or marker, even a page with no entries.
14. If my page has a status, it's the one that the whole history gives. My last activity is the
    greatest date of any event that I may see.
15. As an author or a reviewer, I get exactly what I'd get had someone else's repeat never been
    recorded.
16. Nothing that a reviewer gets depends on the text of a screening that applies to no report, or on
    a submission that's still held from them.

## Other rules
- Events aren't checked against each other, so a report with no invitation, or dates out of order,
  are shown like any others. An error there could betray a hidden event.
- An event that names a person in a role other than their own is treated as someone else's. So an
  author who is invited to review by mistake doesn't see the invitation as theirs, and a comment to
  a reviewer in the role of editor doesn't reach them. But in the events that a recused person
  keeps, they're "You" in every role.
- A reviewer's recusal doesn't withhold their report, which is released like any other.
- Someone who was first named as an author, and writes a report as a reviewer, gets it screened as
  the other authors do, and doesn't get its repeats. A reviewer who also decides as an editor gets
  that decision like any other.
- Report ids are compared byte for byte, and two reviewers may use the same one.
- A warning goes by the policy and the earlier events alone, so it's given even if every author has
  recused.
- A comment to one author, or from one, is hidden from the other authors.
- A marker isn't tied to a person or a submission. Someone else's counts into your own view, and one
  that's past its end is refused as stale.
- A page has 20 entries unless the caller asks for another size.
- The command refuses a file with an unknown or repeated field. It prints control characters as
  U+FFFD, even tabs and direction marks, except with `--json`, which keeps each text exact.
