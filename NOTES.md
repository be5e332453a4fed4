# Notes

## Open questions
SPEC.md doesn't settle these. Each says what the program does until the owner decides.

- **Should an editor who goes on to review lose the editor's view?** They don't, even if their only
  part as an editor was to get one comment. So that reviewer reads the authors' names and the other
  reports, which is an exception to rule 2. They could count as recused instead, but then an editor
  who writes a report would lose the paper.
- **Should names in free text be removed?** They aren't: a signed report is shown as it was written.
  Blanking a name would itself tell the reader that its owner is involved, as in "see [Reviewer 1]
  et al., 2019". The journal has to check texts before it records them.
- **Should an acceptance need an invitation?** It doesn't. Someone who was never invited, or who
  declined, gets the released reports once an acceptance is recorded. It could count only after an
  open invitation, but then a journal would have to record every one.
- **Should a marker be refused after a change of policy?** It isn't, so an author can page past a
  report that the new policy shows, with no warning. A marker could carry the policy instead.
- **Should someone with two roles be hidden in both?** They aren't: reviewers still read "Ed (editor)"
  after Ed becomes a co-author, and authors read the name of a reviewer who also acts as an editor.
  Nothing links the name to the hidden role. A name that vanished would, and would break rule 1.
- **Can a reviewer become the paper's editor?** They keep a reviewer's view, so that they don't learn
  the authors' names. So they don't get the comments that are sent to them as its editor.
- **Should a recused reviewer's report be withheld?** It's released like any other. The recusal is
  hidden from authors, so it mustn't change what they get.

## Rules that must always hold
1. What I may not see leaves no trace in what I get: not in event numbers, totals, stand-in names,
   page markers or refusals.
2. Authors and reviewers never learn each other's names.
3. A private comment is read only by the editors, its writer and the person it was sent to, and
   nobody reads a report before the policy allows it.
4. Once I've recused, I learn nothing further, whatever happens later and whichever marker I saved.
   Rule 7 is the one exception.
5. I'm shown everything that I may see, once, as I turn the pages, and new events don't renumber
   what I've read.
6. Nothing that an author gets depends on the text of an invitation, an acceptance or a decline.
7. If I was first named as an author, recusing as a reviewer or an editor changes nothing that I
   get. I get no more and no less than without it.

## Other rules
- Events aren't checked against each other, so a report with no invitation, or dates out of order,
  are shown like any others. An error there could betray a hidden event.
- An event that names a person in a role other than their own is treated as someone else's. So an
  author who is invited to review by mistake doesn't see the invitation as theirs. But in the events
  that a recused person keeps, they're "You" in every role.
- A comment to one author, or from one, is hidden from the other authors.
- A marker isn't tied to a person or a submission. Someone else's counts into your own view, and one
  that's past its end is refused as stale.
- A page has 20 entries unless the caller asks for another size.
- The command refuses a file with an unknown or repeated field. It prints control characters as
  U+FFFD, even tabs and direction marks, except with `--json`, which keeps each text exact.
