# Blinded review history views

A Stet library that shows each author, reviewer and editor their own view of a journal submission's
history, a page at a time, and a small command that prints such a view from a file. A view's
numbers, totals, stand-in names, page markers, status and last activity are made from that view's
events alone, so they give away nothing that's hidden.

## The command

    stet build
    tmp/main examples/crows.json Ann --size 3

prints this. Ann's "Reviewer 1" was the third person invited.

    Author's view, 6 events
    Under review, last activity 2027-03-15
    1. 2027-01-04 You submitted the paper
       | Tool use in urban crows
    2. 2027-01-04 You added Abe (author)
    3. 2027-01-20 Reviewer 1 reported
       | The sample is small.
       | Please add a second site.
    More with --after after-3

Try `Ravi` (a reviewer), `Eve` (an editor) or `Ed` (who recused). `--after MARKER` continues, `--json`
prints JSON, and with no `--size` the whole view is printed. It exits with 1 for an outsider or a
stale marker, 2 for a bad file or option, and 3 if output was lost. The command is for people who
may read the whole file, so its complaints about a damaged one aren't blinded. It refuses a file with
an unknown or repeated field.

## The library

Copy src/blinded/ into your program. It does no input or output.

```stet
import time
import ./blinded/events { Event, Party }
import ./blinded/policies { Policy }
import ./blinded/views

test "a reviewer pages through their view" {
  date = time.Date { year: 2027, month: 1, day: 4 }
  ann = Party { role: :author, person: "Ann" }
  eve = Party { role: :editor, person: "Eve" }
  ravi = Party { role: :reviewer, person: "Ravi" }
  history = [
    Event { date, kind: :submission, by: ann, text: "Tool use in urban crows" },
    Event { date, kind: :comment, by: eve, text: "Only editors see this." },
    Event { date, kind: :invitation, by: eve, to: ravi },
  ]

  first = views.page(history, Policy {}, "Ravi", size: 1)
  expect first.total == 2 and first.entries[0].by.name == :stand_in(1)
  second = views.page(history, Policy {}, "Ravi", after: first.next)
  expect second.entries[0].number == 2 and not second.has_more
}
```

A page has 20 entries unless you ask for another `size`.
`page` fails with `not_a_participant` or `stale_marker`. A marker is sent as text with `"{marker}"`,
and read back with `Marker.parse`. The last page's marker later finds whatever is new.

Your software has to:
- sign the person in, and give each person one identifier, always spelled the same way
- record only true events, oldest first, never change them, and pass the current history each time
- check a person's role before recording it, and refuse an editor's or a reviewer's acts once they've
  recused
- check texts for names (see "Where the proofs stop"), and give each new report a new `report_id` if
  editors are to screen it. A retry keeps its id.
- keep a screened paper under one policy
- read a policy with `json.decode_strict`, since `json.decode` skips a misspelled rule, and the
  default may show what the rule meant to hide
- start paging again if it changes the policy, since an old marker isn't refused, and may then skip
  or repeat entries

### Who sees what
The first event that names a person gives them their role. Editors see every event, and everyone
sees those that are `by` or `to` them in that role. For the rest:

| Kind | `by`, `to` | Authors | Reviewers |
|-|-|-|-|
| `submission` | author | yes | yes, unless they've declined† |
| `revision` | author | yes | yes* |
| `coauthor` | author, author | yes | no |
| `assignment` | editor, editor | no | no |
| `invitation` | editor, reviewer | `invitations_to_authors`, with no text | no |
| `acceptance`, `decline` | reviewer | `invitations_to_authors`, with no text | no |
| `report` | reviewer | `reports_to_authors` | `reports_to_other_reviewers`* |
| `redaction`, `withholding` | editor, reviewer | no | no |
| `comment` | anyone, to the editors; or editor, anyone | no | no |
| `decision` (`accept`, `revise` or `reject`) | editor | yes | `reviewers_see_decisions`*, with text if `reviewers_read_decision_letters` |
| `recusal` | the person who steps aside | no | no |

\* Only once they've accepted, when they catch up. After a `decline` they keep what they had, and get
no more of these unless they accept again. An `acceptance` needs no invitation, so your software
decides which to record.

† A submission that's recorded after their `decline`, with no invitation or acceptance in between, is
held until the next of those. It joins their view straight after that invitation, or in its recorded
place among the events that they catch up with. A report that's held for a decision has its place
just before that decision. So a held submission comes before a report that a later decision releases,
even if the report was recorded first.

A comment to one author, or from one, is hidden from the other authors.

The policy's three timings are each `hidden`, `at_once` or `after_decision`, which means with the next
decision that the viewer sees. By default invitations are hidden, reports come after a decision,
`reviewers_see_decisions` and `editors_are_named` are true, and `reviewers_read_decision_letters` is
false. An event that was held back joins the end of the view, with its own date.

Editors see everyone's names, and authors see each other's. Anyone whose name is hidden gets a
stand-in, numbered in the order that this viewer first sees them.

**A recused person** keeps only the events that were by or to them, and the one that recused them,
with stand-ins for everyone else. Their earlier markers are refused, and nothing undoes a recusal.
An editor or a reviewer is recused by their recusal in any role, or by being named as an author. An
author is recused only by their recusal in the role of author. One that they make as a reviewer or
an editor counts as someone else's, so only the editors see it.

### Where the paper stands
Every page has a `last_activity`, which is the greatest date of all the events that the viewer may
see, of any kind and on any page. So two people may get different ones.

A page's `status` is the whole history's, so only those who may see all that it depends on get one.
A recused person never does. A reviewer does only if they've accepted and not declined since, and
`reviewers_see_decisions` is true. It follows the events in the order in which they were recorded,
whatever their dates, and even if a reviewer caught up with them in another order.

| Event | Makes the status |
|-|-|
| `submission` | `under_review` |
| `decision` | `awaiting_revision`, `accepted` or `rejected`, by its verdict |
| `revision` | `under_review`, unless it's `accepted` or `rejected`, which stays |

With none of these nobody has a status. Where there's none, JSON leaves it out, and the command prints
only `Last activity 2027-01-05`.

### Screening a report
A report may have a `report_id`. A `redaction` or a `withholding` must have one, and applies to every
earlier report with that id by the reviewer whom it's `to`, even if either person has recused. A
redaction's text replaces the report's. A withholding keeps the report back, and its text says why.
If it applies to no report, the reviewer gets its entry with no text, recused or not.

Editors and the report's writer keep it as written. For anyone else, what counts is the last of these
events before the report would join their view. A later one changes nothing for them, though it still
counts for a reviewer who has yet to catch up. All the authors get the same, whenever they were added.

A report is a **repeat** if an earlier one, as written, has the same reviewer, id and text, byte for
byte, whatever their dates. Only editors and its writer get a repeat, so a retry can't get past a
screening. A report with no id is never a repeat.

Only an editor who isn't recused gets `report_id` in an entry, and a `warning` where one applies. The
command prints them after the action, as in `You withheld a report by Ravi (reviewer) [r9] (no such
report)`, and JSON leaves out either where there's none.

| `warning` | Judged from earlier events alone |
|-|-|
| `no_such_report` | It applies to no report. |
| `too_late_for_authors` | The authors' moment has passed for a report that it applies to, even if that report was withheld then. |
| `too_late_for_reviewers` | Neither of those applies, and the other reviewers' moment has passed for such a report, whether or not any has accepted. |

A moment has always passed under `at_once`, and never under `hidden`. Under `after_decision` it
passes at the next decision, and for reviewers only if `reviewers_see_decisions` is true.

## What's proved
The compiler proves the statements below for every call of `page`, which never panics or hangs. An
"answer" is the page or the refusal that a viewer gets. A viewer is an author, a reviewer or an editor
by their first role, and keeps it whatever they're named as later.

Each heading links to its claims, which are the same statements in a form that the compiler checks.
Each of those files begins with any claims that are independent of the library's rules, since they
speak only of the history, the policy and the page. The rest use the library's own definitions, and
are only as right as those are.

### [Who sees what](src/blinded/claims/who_sees_what.stet)
These hold for a viewer who isn't recused.
- Their view follows the table above, under every policy, less other people's repeats and the reports that
  were withheld in time. A viewer gets one entry for each event that they may see, even if two are
  alike, and no others.
- Authors and reviewers get no comments, recusals, assignments, redactions or withholdings, except
  those by or to them.
- Of other people's events, a reviewer gets only submissions until they accept. They never get
  `coauthor` events, nor decisions if the policy hides them.
- An editor gets the whole history, in order and as written.

For any viewer, every text that's shown is its event's own, unless it's that of a report that was
redacted in time.

### [Hidden things leave no trace](src/blinded/claims/hidden_things.stet)
- Removing an event that a viewer may not see doesn't change their answer. The one exception is the
  redaction or withholding that settled what they get of a report. A report and its repeats count as
  one, here and under "Screening".
- An author's or a reviewer's answer is just what it would be had someone else's repeat never been
  recorded.
- A submission that's still held from a reviewer who declined leaves no trace for them.
- If the policy holds a report from a viewer until a decision, it leaves no trace before one.
- Renaming another person, throughout a role whose names the viewer may not know, doesn't change the
  answer.
- Authors never get the text of an invitation, an acceptance or a decline. Reviewers never get a
  decision's, unless the policy allows it. Their answers are the same whatever those texts say.
- Only an editor who isn't recused gets ids and warnings: every id, and just the warnings above.
  Anyone else's answer is the same whichever ids were chosen, so long as the same ones match.

### [Names](src/blinded/claims/names.stet)
These are about the names in an entry's `by` and `to`. A text may still hold one.
- Where an entry mentions someone as a reviewer, authors and other reviewers don't get the name.
  Where it mentions someone as an author, reviewers don't. Where it mentions someone as an editor,
  neither does under `editors_are_named: false`.
- So a reviewer gets no name but that of someone who has been an editor of this paper, and an author
  never gets the name of someone who has only been a reviewer.
- In one view, each hidden person has one stand-in for each role, and shares it with nobody. So a
  viewer can tell when two entries are by the same reviewer.

### [Screening](src/blinded/claims/screening.stet)
- If a report is redacted or withheld before it reaches a viewer, their answer is just what it would
  be had the report been written that way with no id, or never written.
- If the policy holds a report from a viewer until a decision, and it's screened before one, nothing
  in their answer depends on what it first said, except for which reports are repeats.
- A screening with no warning came in time for every author and every reviewer but the writer.
- No reviewer's answer depends on the text of a screening that applies to no report.
- A reviewer who isn't recused keeps their own reports as written. Authors who aren't recused all get
  the same reports, with the same texts.

### [Recusal](src/blinded/claims/recusal.stet)
- A person is recused just when the rule above says so. They then get only their own events and the
  one that recused them, with "You" for themselves and stand-ins for everyone else.
- After that, no later event or change of policy alters their answers, and their earlier markers are
  refused.
- A recusal in the role of reviewer or editor, even their own, doesn't change an author's answer.

### [Paging](src/blinded/claims/paging.stet)
These hold under one policy, unless the viewer is recused between the two calls.
- A page's marker is accepted later, and goes on with no gap or repeat. It reads back from its text.
- New events, screening included, don't change a viewer's earlier entries.

### [Where the paper stands](src/blinded/claims/standing.stet)
- Who gets a status follows the rules above, and any status is the one that the whole history gives.
- The status and the last activity go by just the events that the viewer may see. They're the same on
  all of that viewer's pages, even an empty one.
- The date is that of one of their entries. Any status but `under_review` is the verdict of one.

## Where the proofs stop
- **What's proved of a reviewer's view is about those whose first role is reviewer.** Rule 2 in
  NOTES.md says what an editor who goes on to review gets.
- **Names are hidden by role, and not by person.** If the editor Ed is later added as a co-author, his
  reviewers still read "Ed (editor) invited You", though what he does as an author is by a stand-in.
  Likewise authors get the name of a reviewer who also acts as an editor or becomes their co-author,
  but not on that person's report. With `editors_are_named: false`, reviewers get no names.
- **A role is taken as it's recorded.** A future reviewer who is first named as an author, even by one
  comment, gets an author's view, with the authors' names. A co-author who is first named as a
  reviewer or an editor, even by their own recusal, never gets an author's view. And an author can
  recuse any reviewer or editor for good, by adding them as a co-author.
- **A recused person's acts still count,** with no warning. A recused editor can screen or decide, and
  a recused reviewer's report is released like any other.
- **A recusal counts from its place in the history, whatever its date,** and only for the identifier
  that it gives. A recusal by "ed" leaves "Ed" his whole view, with no warning.
- **A text or a date that's shown is as it was recorded,** by its writer or in a redaction, and a
  reader may learn a name from it, as from a signed report that nobody screened. The library never
  looks for names in a text. A reviewer reads a redaction that was meant for someone else's report
  if it's sent to them, and they have an earlier report with the same id.
- **A change of policy can undo a screening.** Whether one came in time is judged by the policy that
  you pass now. A change to `at_once` shows screened reports, as written, to the authors or to the
  reviewers who had accepted. A change from `hidden` to `after_decision` does the same for reports
  that were screened only after a decision, though the editor may have had no warning at the time.
- **A screening applies to every earlier report with its reviewer and id, and to no later one.** If an
  id is used again in a second round, a redaction rewrites both reports for anyone who has yet to get
  them. A report that's sent again with a new id, or with one byte changed, has to be screened again.
- **A report that's held for a decision goes out with the next one,** even if that's about a new
  submission. With no later decision it never does, and the editors aren't told.
- **A date can't be corrected,** so one mistyped year can fix the last activity for good.
- **The proofs are about the `Page` or the refusal,** and not about how it's printed or how long the
  call takes. Each call reads the whole history, so hidden events do add to its time and memory. A
  redaction costs as much as if each report that it applies to had been written with its text.

## What's only tested
The order in which held-back events join a view is compared with a separate model, on generated
histories. The policy's defaults, which roles each kind of event takes, JSON and the command have
tests of their own, including histories of over 200,000 events, with screenings, repeats and declines.

## What's checked at run time
An event's `by`, `to` and `report_id` are checked against its kind when it's made or read. So is that
an identifier isn't empty, and that a page size is at least 1. JSON that breaks one of these is
refused, and code that does panics.
