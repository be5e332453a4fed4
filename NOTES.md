# Notes

## Open questions
SPEC.md is silent on these. Each has the answer that gives away least, until the owner decides.

- **Should names in free text be removed?** They aren't: a signed report is shown as it was written.
  Blanking a name would itself tell the reader that its owner is involved, as in "see [Reviewer 1]
  et al., 2019". The journal has to check texts before it records them.
- **Should a recused person who is also an author keep an author's view?** They don't. An editor or
  a reviewer who becomes an author counts as recused too, since they could match the stand-ins with
  what they knew before.
- **Should someone with two roles be hidden in both?** They aren't: reviewers still read "Ed (editor)"
  after Ed becomes a co-author, and authors read the name of a reviewer who also acts as an editor.
  Nothing links the name to the hidden role. A name that vanished would, and would break rule 1.
- **Can a reviewer become the paper's editor?** They keep a reviewer's view, so that they don't learn
  the authors' names. An editor who writes a report keeps an editor's view.
- **Should a recused reviewer's report be withheld?** It's released like any other. The recusal is
  hidden from authors, so it mustn't change what they get.

## Rules that must always hold
1. What I may not see leaves no trace in what I get: not in event numbers, totals, stand-in names,
   page markers or refusals.
2. Authors and reviewers never learn each other's names.
3. A private comment is read only by the editors, its writer and the person it was sent to, and
   nobody reads a report before the policy allows it.
4. Once I've recused, I learn nothing further, whatever happens later and whichever marker I saved.
5. I'm shown everything that I may see, once, as I turn the pages, and new events don't renumber
   what I've read.

## Other rules
- Events aren't checked against each other, so a report with no invitation, or dates out of order,
  are shown like any others. An error there could betray a hidden event.
- An event that names a person in a role other than their own is treated as someone else's. So an
  author who is invited to review by mistake doesn't see the invitation as theirs. But in the events
  that a recused person keeps, they're "You" in every role.
- A comment to one author, or from one, is hidden from the other authors.
- A marker isn't tied to a person or a submission. Someone else's counts into your own view, and one
  that's past its end is refused as stale.
- A page has 20 entries unless the caller asks for another size.
- The command refuses a file with an unknown or repeated field. It prints control characters as
  U+FFFD, except with `--json`, which keeps each text exact.
