# Reviews

## 2027-01-06, at 512c55e: no bug found

### What I tried
- 4,000 random histories through the built command, against a separate model of README.md's rules.
  They had random policies, unsorted dates, repeated ids and people in several roles. For seven
  people in each, I compared the whole JSON, a page from a random marker, and the printed status
  line and texts. All agreed.
- Odd dates, texts, names, markers and sizes. Null, repeated and misspelled fields. Files that were
  empty, cut short, doubled, deeply nested, linked or piped, and a full disk. Each was read rightly
  or refused with the documented exit code.
- Histories of up to a million events, with mass screening or a reviewer who keeps declining and
  accepting, and a text of 30 MB. No view took over a second.
- The library copied into a new project, and called from there.

### For the owner to decide
Each of these follows README.md or NOTES.md, but could hurt someone. The worst is first. H is: Ann
submits; Eve invites Ravi; Ravi accepts; Ravi reports "Sound. Ravi", with the id r1. The policy is
the default unless it's given.

1. **A change of policy can release a withheld report. Should a screening outlast one?**
   - H; Eve withholds r1; Eve decides. Ann gets no report. Change `reports_to_authors` to `at_once`,
     and she reads "Sound. Ravi".
   - Under `reports_to_authors: hidden`: H; Eve decides; Eve withholds r1, and gets no warning.
     Change to `after_decision`, and Ann reads "Sound. Ravi". README.md gave only the first case.
2. **A screening can miss the reviewers with no warning. Should it have one?** Under
   `reports_to_other_reviewers: at_once`: H; Rosa is invited and accepts; Eve withholds r1. Eve's
   entry has no warning, and Rosa still reads "Sound. Ravi".
3. **A redaction to the wrong reviewer reaches that reviewer. Should one that matches no report be
   kept from them?** H; Eve invites Rosa; Eve sends her the redaction of r1 by mistake. Rosa, who
   hasn't accepted, reads the edited report as "redacted a report by You". Eve is warned, but can't
   take it back. If Rosa has a report r1 too, there's no warning: at the decision Ann gets Ravi's
   report signed, and the edited text in place of Rosa's.
4. **A recusal under a misspelled name does nothing. Should editors be warned of a recusal by someone
   whom no earlier event names?** H; Eve assigns Ed; "ed" recuses; Ravi writes to the editors. Ed
   reads all of it. Also, a recusal that's recorded late counts only from its place: if Eve writes
   to Ravi on the 5th, and his recusal dated the 4th is recorded next, he keeps her comment.
5. **The status can be false, and the page doesn't say so.** This is NOTES.md's open question.
   - H; Eve rejects; Ann recuses as an author. Ann's "Rejected" turns back into "Under review".
   - H; Eve rejects; Eve recuses; Ed accepts on appeal. Eve reads "Rejected" for good.
   - A reviewer who declined, or from whom decisions are hidden, reads "Under review" after a
     rejection.
6. **A reviewer who declined gets every later submission. Should that need a new invitation?** Ann
   submits; Eve invites Ravi; Ravi declines; Eve rejects; Ann submits again. Ravi reads the new
   submission's text, and can guess that the first was turned down.
7. **One mistyped year fixes the last activity for good. Should there be a way to correct a date?**
   After a revision dated 2072-01-05, Ann's page gives that date whatever happens next. The ticket
   asks for the greatest date, and events may never be changed.

I also tried two limits that the owner has already settled, and they work as written. Someone first
named as an editor, even by one comment, sees every name if they go on to review. Someone who
accepts with no invitation reads the released reports.
