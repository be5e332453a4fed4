# Reviews

The owner has since settled the numbered cases below. Cases 2, 3, 5, 6 and 8 were faults, and are
fixed, except that in case 3 a reviewer who has a report with the same id still gets the text. The
others stay as built, and README.md gives their limits.

## 2027-01-06, at 512c55e: no bug found

### What I tried
- 4,000 random histories through the built command, against a separate model of README.md's rules.
  They had random policies, unsorted dates, repeated ids and people in several roles. For seven
  people in each, I compared the whole JSON, a page from a random marker, and the printed status
  line and texts. All agreed.
- Odd dates, texts, names, markers and sizes. Null, repeated and misspelled fields. Files that were
  empty, cut short, doubled, deeply nested, linked or piped, and a full disk. Each was read rightly
  or refused with the documented exit code.
- Histories of up to a million events, with mass screening or a reviewer who keeps declining and
  accepting, and a text of 30 MB. No view took over a second.
- The library copied into a new project, and called from there.

### For the owner to decide
Each of these follows README.md or NOTES.md, but could hurt someone. The worst is first. H is: Ann
submits; Eve invites Ravi; Ravi accepts; Ravi reports "Sound. Ravi", with the id r1. The policy is
the default unless it's given.

1. **A change of policy can release a withheld report. Should a screening outlast one?**
   - H; Eve withholds r1; Eve decides. Ann gets no report. Change `reports_to_authors` to `at_once`,
     and she reads "Sound. Ravi".
   - Under `reports_to_authors: hidden`: H; Eve decides; Eve withholds r1, and gets no warning.
     Change to `after_decision`, and Ann reads "Sound. Ravi". README.md gave only the first case.
2. **A screening can miss the reviewers with no warning. Should it have one?** Under
   `reports_to_other_reviewers: at_once`: H; Rosa is invited and accepts; Eve withholds r1. Eve's
   entry has no warning, and Rosa still reads "Sound. Ravi".
3. **A redaction to the wrong reviewer reaches that reviewer. Should one that matches no report be
   kept from them?** H; Eve invites Rosa; Eve sends her the redaction of r1 by mistake. Rosa, who
   hasn't accepted, reads the edited report as "redacted a report by You". Eve is warned, but can't
   take it back. If Rosa has a report r1 too, there's no warning: at the decision Ann gets Ravi's
   report signed, and the edited text in place of Rosa's.
4. **A recusal under a misspelled name does nothing. Should editors be warned of a recusal by someone
   whom no earlier event names?** H; Eve assigns Ed; "ed" recuses; Ravi writes to the editors. Ed
   reads all of it. Also, a recusal that's recorded late counts only from its place: if Eve writes
   to Ravi on the 5th, and his recusal dated the 4th is recorded next, he keeps her comment.
5. **The status can be false, and the page doesn't say so.** This is NOTES.md's open question.
   - H; Eve rejects; Ann recuses as an author. Ann's "Rejected" turns back into "Under review".
   - H; Eve rejects; Eve recuses; Ed accepts on appeal. Eve reads "Rejected" for good.
   - A reviewer who declined, or from whom decisions are hidden, reads "Under review" after a
     rejection.
6. **A reviewer who declined gets every later submission. Should that need a new invitation?** Ann
   submits; Eve invites Ravi; Ravi declines; Eve rejects; Ann submits again. Ravi reads the new
   submission's text, and can guess that the first was turned down.
7. **One mistyped year fixes the last activity for good. Should there be a way to correct a date?**
   After a revision dated 2072-01-05, Ann's page gives that date whatever happens next. The ticket
   asks for the greatest date, and events may never be changed.

I also tried two limits that the owner has already settled, and they work as written. Someone first
named as an editor, even by one comment, sees every name if they go on to review. Someone who
accepts with no invitation reads the released reports.

## 2027-01-06, at 939e60e: no bug found

### What I tried
I looked where the review above didn't.
- Every Unicode character in a text, a name and a report id, escaped and raw. JSON kept each exact,
  and no control character reached the printed view. Escapes in a damaged file, a file name or an
  option don't reach the terminal either.
- Files in UTF-16 and Latin-1, a rule repeated under an escaped spelling, a history inside a text,
  the command's own output, and a file replaced or rewritten during 1,000 runs. Each was read rightly
  or refused with exit code 2.
- The library in a new project without proofs/found/: all its claims are still proved. A caller's
  test of 10,000 events is quick, and generated events, policies and pages read back from JSON.
- About 25 histories by hand, with repeated events, second rounds, resubmissions, people named in
  the wrong role, and people who act after recusing.
- 50,000 long names and ids that are nearly alike, 200,000 decisions to catch up with, and a text of
  5 million lines. Each took under half a second.

### For the owner to decide
Each of these follows README.md or NOTES.md, but could hurt someone. The worst is first. H is as
above, and the numbers go on from there.

8. **A report that's recorded twice gets past its screening. Should the editor be warned?** H; Eve
   withholds r1; the same report r1 is recorded again, as by a retry; Eve decides. Ann reads "Sound.
   Ravi", and none of Eve's entries has a warning. After a redaction, Ann gets both the edited report
   and the signed one, from the same Reviewer 1. The ticket on screening asked that a later report
   go out, but here its text is the very one that was stopped.
9. **An author can recuse any reviewer or editor, for good. Should that need their consent?** H; Ann
   adds Eve as a co-author. Eve's view shrinks to two entries, and assigning her again doesn't
   restore it. If Ann adds Ravi, he loses the paper and gets no later comment, and Eve's view doesn't
   mark him as recused. One comment that's sent to him in the role of author does the same.
10. **One comment in the wrong role gives a future reviewer the authors' names. Should a comment be
    able to make someone an author?** H; Eve writes to Rosa, by mistake as an author; Eve invites her
    to review; she accepts; Eve decides, "Dear Ann". Rosa reads "Ann (author) submitted the paper"
    and the letter, and never gets her invitation. The owner settled this only for a first role of
    editor.
11. **A recused editor's acts still count. Should they, or should they have a warning?** H; Eve
    assigns Ed; Ed recuses; Eve withholds r1; Ed redacts r1 to "Superb"; Ed decides accept. Ann reads
    "Superb" and "Accepted", and Eve gets no warning. The ticket asked this for screenings only. An
    author who has recused as an editor can likewise accept her own paper, which releases its reports.
12. **A co-author who recuses too promptly never gets the decision. Should being added give them an
    author's view, if they've had no other?** Ann submits; Ed recuses as an editor; Ann adds Ed; Ravi
    reports; Eve decides. Ed only ever gets "You recused". If he's added first, he gets the report and
    the decision. A co-author who is invited to review before being added is shut out in the same way.
13. **A report that comes after the last decision never reaches the authors. Should editors be
    told?** Ann submits; Ravi is invited and accepts; Eve decides accept; Ravi reports. Ann never gets
    it, and Eve's entry looks like any other. If the verdict was reject and Ann submits again, the old
    report goes out with the new submission's decision, as if it were about that one.
14. **An id that's used again in a second round rewrites the first report. Should a redaction apply
    only to the latest?** H; Eve decides revise; Ann revises; Ravi reports again as r1; Eve redacts r1
    to "Round two"; Eve decides; Rosa is invited and accepts. Rosa reads "Round two" as both reports.
    Eve is told "too late for the authors", though it was in time for the one that she meant.

README.md's limit on the cost of a redaction holds as written, but takes an unlikely history to
matter. With 1,000 reports that share an id and one redaction of 1 MB, a page of one entry took a
second and 1.9 GB.
