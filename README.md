# Blinded review history views

A Stet library that shows each author, reviewer and editor their own view of a journal submission's
history, a page at a time, and a small command that prints such a view from a file. A view's
numbers, totals, stand-in names, page markers, status and last activity are made from that view's
events alone, so they give away nothing that's hidden.

## The command

    stet build
    tmp/main examples/crows.json Ann --size 3

prints this. Ann's "Reviewer 1" was the third person invited.

    Author's view, 6 events
    Under review, last activity 2027-03-15
    1. 2027-01-04 You submitted the paper
       | Tool use in urban crows
    2. 2027-01-04 You added Abe (author)
    3. 2027-01-20 Reviewer 1 reported
       | The sample is small.
       | Please add a second site.
    More with --after after-3

Try `Ravi` (a reviewer), `Eve` (an editor) or `Ed` (who recused). `--after MARKER` continues, `--json`
prints JSON, and with no `--size` the whole view is printed. It exits with 1 for an outsider or a
stale marker, 2 for a bad file or option, and 3 if output was lost. The command is for people who
may read the whole file, so its complaints about a damaged one aren't blinded.

## The library

Copy src/blinded/ into your program. It does no input or output.

```stet
import time
import ./blinded/events { Event, Party }
import ./blinded/policies { Policy }
import ./blinded/views

test "a reviewer pages through their view" {
  date = time.Date { year: 2027, month: 1, day: 4 }
  ann = Party { role: :author, person: "Ann" }
  eve = Party { role: :editor, person: "Eve" }
  ravi = Party { role: :reviewer, person: "Ravi" }
  history = [
    Event { date, kind: :submission, by: ann, text: "Tool use in urban crows" },
    Event { date, kind: :comment, by: eve, text: "Only editors see this." },
    Event { date, kind: :invitation, by: eve, to: ravi },
  ]

  first = views.page(history, Policy {}, "Ravi", size: 1)
  expect first.total == 2 and first.entries[0].by.name == :stand_in(1)
  second = views.page(history, Policy {}, "Ravi", after: first.next)
  expect second.entries[0].number == 2 and not second.has_more
}
```

`page` fails with `not_a_participant` or `stale_marker`. A marker is sent as text with `"{marker}"`,
and read back with `Marker.parse`. The last page's marker later finds whatever is new.

Your software has to:
- sign the person in, and give each person one identifier, always spelled the same way
- record only true events, oldest first, never change them, and pass the current history each time
- check texts for names (see "Where the proofs stop"), and give each report a `report_id` if editors
  are to screen it
- read a policy with `json.decode_strict`, since `json.decode` skips a misspelled rule, and the
  default may show what the rule meant to hide
- start paging again if it changes the policy, since an old marker isn't refused, and may then skip
  or repeat entries

### Who sees what
The first event that names a person gives them their role. Editors see every event, and everyone
sees those that are `by` or `to` them in that role. For the rest:

| Kind | `by`, `to` | Authors | Reviewers |
|-|-|-|-|
| `submission` | author | yes | yes |
| `revision` | author | yes | yes* |
| `coauthor` | author, author | yes | no |
| `assignment` | editor, editor | no | no |
| `invitation` | editor, reviewer | `invitations_to_authors`, with no text | no |
| `acceptance`, `decline` | reviewer | `invitations_to_authors`, with no text | no |
| `report` | reviewer | `reports_to_authors` | `reports_to_other_reviewers`* |
| `redaction`, `withholding` | editor, reviewer | no | no |
| `comment` | anyone, to the editors; or editor, anyone | no | no |
| `decision` (`accept`, `revise` or `reject`) | editor | yes | `reviewers_see_decisions`*, with text if `reviewers_read_decision_letters` |
| `recusal` | the person who steps aside | no | no |

\* Only once they've accepted, when they catch up. After a `decline` they keep what they had, and get
no more unless they accept again. An `acceptance` needs no invitation, so your software decides
which to record.

The policy's three timings are each `hidden`, `at_once` or `after_decision`, which means with the next
decision that the viewer sees. By default invitations are hidden, reports come after a decision,
`reviewers_see_decisions` and `editors_are_named` are true, and `reviewers_read_decision_letters` is
false. An event that was held back joins the end of the view, with its own date.

Editors see everyone's names, and authors see each other's. Anyone whose name is hidden gets a
stand-in, numbered in the order that this viewer first sees them.

**A recused person** keeps only the events that were by or to them, and the one that recused them,
with stand-ins for everyone else. Their earlier markers are refused, and nothing undoes a recusal.
An editor or a reviewer is recused by their recusal in any role, or by being named as an author. An
author is recused only by their recusal in the role of author. One that they make as a reviewer or
an editor counts as someone else's, so only the editors see it.

### Where the paper stands
Every page has a `status` and a `last_activity`. They go by all the events that the viewer may see,
on any page, and by no others. So two people may get different ones.

The status follows those events in the order in which they were recorded, whatever their dates, and
even if a reviewer caught up with them in another order.

| Event | Makes the status |
|-|-|
| `submission` | `under_review` |
| `decision` | `awaiting_revision`, `accepted` or `rejected`, by its verdict |
| `revision` | `under_review`, unless it's `accepted` or `rejected`, which stays |

With none of these there's no status. JSON then leaves it out, and the command prints only `Last
activity 2027-01-05`. The last activity is the greatest date of those events, of any kind.

### Screening a report
A report may have a `report_id`. A `redaction` or a `withholding` must have one, and applies to every
earlier report with that id by the reviewer whom it's `to`, even if either person has recused. A
redaction's text replaces the report's. A withholding keeps the report back, and its text says why.

Editors and the report's writer keep it as written. For anyone else, what counts is the last of these
events before the report would join their view. A later one changes nothing for them, though it still
counts for a reviewer who has yet to catch up. All the authors get the same, whenever they were added.

Only an editor who isn't recused gets `report_id` in an entry, and a `warning` where one applies. The
command prints them after the action, as in `You withheld a report by Ravi (reviewer) [r9] (no such
report)`, and JSON leaves out either where there's none.

| `warning` | Judged from earlier events alone |
|-|-|
| `no_such_report` | It applies to no report. |
| `too_late_for_authors` | The authors' moment has passed for a report that it applies to, even if that report was withheld then. |

## What's proved
These hold for every call of `page`, which never panics or hangs. src/blinded/guarantees.stet and
harms.stet state most of them. A viewer is an author, a reviewer or an editor by their first role.
- Removing an event that the viewer may not see changes nothing in their page or refusal, unless
  it's the redaction or withholding that counts for a report whose turn has come. Nor does replacing
  another person in a role whose names they may not know.
- Who may see what follows the table above, under every policy, less the reports that were withheld
  in time. A viewer gets one entry for each event that they may see, even if two events are alike,
  and no other entries.
- If a report is redacted or withheld before it reaches a viewer, their page or refusal is just what
  it would be had the report been written that way, or never written. If it's held for a decision
  and screened before one, no answer to an author or another reviewer depends on what it first said.
- A reviewer who isn't recused keeps their own reports as written. Authors who aren't recused all get
  the same reports, with the same texts.
- An editor who isn't recused gets each id, and just the warnings above. Nobody else gets either, and
  their page or refusal is the same whichever ids were chosen, so long as the same ones match.
- Apart from the events by or to them, an author or a reviewer who isn't recused gets no private
  comments, recusals, assignments, redactions or withholdings. Such a reviewer gets no `coauthor`
  events either, no decisions if the policy hides them, and until they accept, only the submission. A
  report that's held for a decision leaves no trace before one. An editor who isn't recused gets the
  whole history, in order and as written.
- Where an entry mentions someone as a reviewer, authors and other reviewers don't get the name.
  Where it mentions someone as an author, reviewers don't. Where it mentions someone as an editor,
  neither does under `editors_are_named: false`. A recused person gets no names at all.
- So, texts aside, a reviewer never gets the name of someone who hasn't been an editor of this paper,
  and an author never gets that of someone who has only been a reviewer.
- An author gets each invitation, acceptance and decline with an empty text, and the same page or
  refusal whatever those texts say. The same goes for a reviewer and decisions, unless the policy
  lets reviewers read them. A report that was redacted in time has the new text, and every other
  entry, in anyone's view, has its event's.
- In one view, each hidden person has one stand-in for each role, and shares it with nobody.
- A person keeps the first role that they were given, so a reviewer who is later named as an editor
  keeps a reviewer's view.
- A person is recused just when the rule above says so. They then get only their own events and the
  one that recused them, each with them as "You". After that, no later event or change of policy
  alters any answer to them, and markers from before it are refused.
- A recusal in the role of reviewer or editor, even their own, changes nothing in an author's page
  or refusal.
- Under one policy, a page's marker is accepted later and goes on with no gap or repeat, and new
  events, screening included, don't change a viewer's earlier entries, unless they recuse that
  viewer. A marker reads back from its text.
- The status and the last activity are just as above, and are the same on all of a viewer's pages,
  even an empty one. The date is that of one of their entries, and any status but `under_review` is
  the verdict of one. An author or an editor who isn't recused gets the whole history's status.

### Where the proofs stop
- **What's proved of a reviewer's view is about those whose first role is reviewer.** Rule 2 in
  NOTES.md says what an editor who goes on to review gets.
- **Names are hidden by role, and not by person.** If the editor Ed is later added as a co-author, his
  reviewers still read "Ed (editor) invited You", though what he does as an author is by a stand-in.
  Likewise authors get the name of a reviewer who also acts as an editor or becomes their co-author,
  but not on that person's report. With `editors_are_named: false`, reviewers get no names.
- **A recusal counts from its place in the history, whatever its date,** and only for the identifier
  that it gives. A recusal by "ed" leaves "Ed" his whole view, with no warning.
- **A text or a date that's shown is as it was recorded,** by its writer or in a redaction, and a
  reader may learn a name from it, as from a signed report that nobody screened. The library never
  looks for names in a text. A reviewer reads any redaction that's to them, even one that was meant
  for someone else's report.
- **Whether a screening came in time is judged by the policy that you pass.** Under `at_once` it's
  always too late for the authors, and for the reviewers who have accepted. So a change to `at_once`
  shows them, as written, reports that were screened under the old policy. No warning says that it's
  too late for a reviewer.
- **A reviewer's or a recused person's status may be out of date,** and the page doesn't say so. A
  reviewer who isn't shown a rejection may still read "Under review". A recused person's status goes
  by just the events that they keep, so it may be older than one that they had before, or be gone.
- **The proofs are about the `Page` or the refusal,** and not about how it's printed or how long the
  call takes. Each call reads the whole history, so hidden events do add to its time and memory. A
  redaction costs as much as if each report that it applies to had been written with its text.

## What's only tested
The order in which held-back events join a view is compared with a separate model, on generated
histories. The policy's defaults, which roles each kind of event takes, JSON and the command have
tests of their own, including histories of over 200,000 events, with and without screening.

## What's checked at run time
An event's `by`, `to` and `report_id` are checked against its kind when it's made or read. So is that
an identifier isn't empty, and that a page size is at least 1. JSON that breaks one of these is
refused, and code that does panics.
