# Blinded review history views

This is a Stet library for developers of journal software. It shows each author, reviewer and editor
of a submitted paper their own view of its history: the invitations, reports, private comments,
revisions and decisions that they may see. A small command prints such a view from a file.

A journal's editors ask reviewers to judge a paper. The review is **blinded**, which means that the
authors and the reviewers mustn't learn each other's names. So where a view mentions someone whose
name is hidden, it gives a **stand-in**, which is a label such as "Reviewer 1". A **recusal** is a
person's stepping aside over a conflict of interest, as when an editor joins an author's department.
Someone who is recused learns nothing further about the review.

The library takes the history, the journal's **policy** on what to show, and the person who is
asking. It returns a page of that person's view, with a **marker** for fetching the next page. The
view's numbers, totals, stand-ins, markers, status and last activity are made from its own events
alone, so they give away nothing that's hidden. Even "Reviewer 3" could betray that two others had
been invited.

## The command
Run these from the project's top folder. They build the command, and print the first three entries
of the author Ann's view of a sample history.

    stet build
    tmp/main examples/crows.json Ann --size 3

The second prints this. Ann's "Reviewer 1" was the third person invited.

    Author's view, 6 events
    Under review, last activity 2027-03-15
    1. 2027-01-04 You submitted the paper
       | Tool use in urban crows
    2. 2027-01-04 You added Abe (author)
    3. 2027-01-20 Reviewer 1 reported
       | The sample is small.
       | Please add a second site.
    More with --after after-3

In place of `Ann`, try the reviewer `Ravi`, the editor `Eve`, or `Ed`, an editor who recused. Add
`--after after-3` to go on from that marker, or `--json` to get the page as JSON. With no `--size`,
the command prints the whole view.

It exits with 1 if the history doesn't name the person or the marker doesn't fit their view, with 2
for a bad file or option, and with 3 if output was lost. The command is for people who may read the
whole file, so its complaints about a damaged one aren't blinded.

### Writing a history file
A history file is a JSON object for one paper. Its `events` are a list, oldest first, and it may also
have a `policy`. In this one, Ravi signs his report, and Eve removes the signature before she decides.

```json
{
  "policy": {"editors_are_named": false},
  "events": [
    {"date": "2027-01-04", "kind": "submission", "by": {"role": "author", "person": "Ann"},
     "text": "Crows"},
    {"date": "2027-01-05", "kind": "invitation", "by": {"role": "editor", "person": "Eve"},
     "to": {"role": "reviewer", "person": "Ravi"}},
    {"date": "2027-01-06", "kind": "acceptance", "by": {"role": "reviewer", "person": "Ravi"}},
    {"date": "2027-01-20", "kind": "report", "by": {"role": "reviewer", "person": "Ravi"},
     "report_id": "r1", "text": "Sound. Ravi"},
    {"date": "2027-01-21", "kind": "redaction", "by": {"role": "editor", "person": "Eve"},
     "to": {"role": "reviewer", "person": "Ravi"}, "report_id": "r1", "text": "Sound."},
    {"date": "2027-01-22", "kind": {"decision": "accept"}, "by": {"role": "editor", "person": "Eve"}}
  ]
}
```

If you save that as tmp/history.json, `tmp/main tmp/history.json Ann` prints this.

```text
Author's view, 3 events
Accepted, last activity 2027-01-22
1. 2027-01-04 You submitted the paper
   | Crows
2. 2027-01-20 Reviewer 1 reported
   | Sound.
3. 2027-01-22 Editor 1 decided: accept
```

Every event needs the first three of these fields.

| Field | What to write |
|-|-|
| `date` | Give the day as year, month and day, as in `"2027-01-04"`. |
| `kind` | Give a kind from the table under "Who sees what", such as `"report"`. A decision holds its verdict, as in `{"decision": "revise"}`. |
| `by` | Say who acted. The `role` is `author`, `reviewer` or `editor`, and the `person` is the journal's identifier for them, which can't be empty. |
| `to` | Say whom it's to, in the same form, if that table gives the kind a second role. A comment with no `to` is for the editors. |
| `text` | Give the event's words, if it has any. |
| `report_id` | Give the journal's identifier for a report, which can't be empty. A report may have one, a redaction or a withholding must, and no other kind may. |

The policy has these settings, and any that you leave out has its default. The first three are
timings. A timing is `hidden`, `at_once` or `after_decision`, which means with the next decision that
the viewer sees.

| Setting | Default | What it decides |
|-|-|-|
| `invitations_to_authors` | `"hidden"` | It says when authors see invitations and the replies to them. |
| `reports_to_authors` | `"after_decision"` | It says when authors see reports. |
| `reports_to_other_reviewers` | `"after_decision"` | It says when reviewers see each other's reports. |
| `reviewers_see_decisions` | `true` | It says whether reviewers see decisions. |
| `reviewers_read_decision_letters` | `false` | It says whether they get a decision's text as well. |
| `editors_are_named` | `true` | It says whether authors and reviewers get the editors' names. |

The command refuses a file that has an unknown or repeated field.

## The library

Copy src/blinded/ into your program, and call `views.page` with the history, the policy and the
person. The library does no input or output. Its events and policy have the same fields as the file.

```stet
import time
import ./blinded/events { Event, Party }
import ./blinded/policies { Policy }
import ./blinded/views

test "a reviewer pages through their view" {
  date = time.Date { year: 2027, month: 1, day: 4 }
  ann = Party { role: :author, person: "Ann" }
  eve = Party { role: :editor, person: "Eve" }
  ravi = Party { role: :reviewer, person: "Ravi" }
  history = [
    Event { date, kind: :submission, by: ann, text: "Tool use in urban crows" },
    Event { date, kind: :comment, by: eve, text: "Only editors see this." },
    Event { date, kind: :invitation, by: eve, to: ravi },
  ]

  first = views.page(history, Policy {}, "Ravi", size: 1)
  expect first.total == 2 and first.entries[0].by.name == :stand_in(1)
  second = views.page(history, Policy {}, "Ravi", after: first.next)
  expect second.entries[0].number == 2 and not second.has_more
}
```

A page has up to 20 entries unless you ask for another `size`. The call fails with
`not_a_participant` if no event names the person, and with `stale_marker` if the marker doesn't fit
their view. Turn a marker into text with `"{marker}"`, and read it back with `Marker.parse`. The last
page's marker later finds whatever is new.

### What the journal's software has to do
- Sign the person in, and give each person one identifier that's always spelled the same way.
- Record only true events, oldest first, never change them, and pass the current history each time.
- Check a person's role before recording it, and refuse an editor's or a reviewer's acts once they've
  recused.
- Check texts for names, since the library doesn't (see "Where the proofs stop").
- Give each new report a new `report_id`, if editors are to redact or withhold reports. A retry keeps
  its id.
- Keep a paper under one policy once any of its reports has been redacted or withheld.
- Read a policy with `json.decode_strict`, since `json.decode` skips a misspelled rule, and the
  default may show what the rule meant to hide.
- Start paging again after a change of policy, since an old marker isn't refused, and may then skip
  or repeat entries.

## The rules

### Who sees what
The first event that names a person gives them their role. Editors see every event, and everyone
sees those that are `by` or `to` them in that role. This table gives the roles that each kind of event
takes, and says which of the other events authors and reviewers see, or which setting decides it.

| Kind | `by`, `to` | Authors | Reviewers |
|-|-|-|-|
| `submission` | author | yes | yes, unless they've declined† |
| `revision` | author | yes | yes* |
| `coauthor` | author, author | yes | no |
| `assignment` | editor, editor | no | no |
| `invitation` | editor, reviewer | `invitations_to_authors`, with no text | no |
| `acceptance`, `decline` | reviewer | `invitations_to_authors`, with no text | no |
| `report` | reviewer | `reports_to_authors` | `reports_to_other_reviewers`* |
| `redaction`, `withholding` | editor, reviewer | no | no |
| `comment` | anyone, to the editors; or editor, anyone | no | no |
| `decision` (`accept`, `revise` or `reject`) | editor | yes | `reviewers_see_decisions`*, with text if `reviewers_read_decision_letters` |
| `recusal` | the person who steps aside | no | no |

\* A reviewer gets these only once they've accepted, and then catches up with the earlier ones. After
a `decline` they keep what they had, and get no more of these unless they accept again. An
`acceptance` needs no invitation, so your software decides which to record.

† A submission that's recorded after their `decline`, with no invitation or acceptance in between, is
held until the next of those. It joins their view straight after that invitation, or in its recorded
place among the events that they catch up with. A report that's held for a decision has its place
just before that decision. So a held submission comes before a report that a later decision releases,
even if the report was recorded first.

An event that was held back joins the end of the view, with its own date. A comment to one author, or
from one, is hidden from the other authors.

Editors see everyone's names, and authors see each other's. Anyone whose name is hidden gets a
stand-in, numbered in the order that this viewer first sees them.

### Recusal
A recused person keeps only the events that were by or to them, and the one that recused them,
with stand-ins for everyone else. Their earlier markers are refused, and nothing undoes a recusal.
An editor or a reviewer is recused by their recusal in any role, or by being named as an author. An
author is recused only by their recusal in the role of author. One that they make as a reviewer or
an editor counts as someone else's, so only the editors see it.

### Where the paper stands
Every page has a `last_activity`, which is the greatest date of all the events that the viewer may
see, of any kind and on any page. So two people may get different ones.

A page's `status` is the whole history's, so only those who may see all that it depends on get one.
A recused person never does. A reviewer does only if they've accepted and not declined since, and
`reviewers_see_decisions` is true. It follows the events in the order in which they were recorded,
whatever their dates, and even if a reviewer caught up with them in another order.

| Event | Makes the status |
|-|-|
| `submission` | `under_review` |
| `decision` | `awaiting_revision`, `accepted` or `rejected`, by its verdict |
| `revision` | `under_review`, unless it's `accepted` or `rejected`, which stays |

If the history has none of these, nobody has a status. Where there's none, JSON leaves it out, and the
command prints only `Last activity 2027-01-05`.

### Screening a report
An editor **screens** a report, such as one that's signed or rude, with a `redaction` or a
`withholding`. A redaction's text replaces the report's. A withholding keeps the report back, and its
text says why. Either applies to every earlier report with its `report_id` by the reviewer whom it's
`to`, even if that reviewer or the editor has recused. If it applies to no report, the reviewer gets
its entry with no text, recused or not.

Editors and the report's writer keep it as written. For anyone else, what counts is the last of these
events before the report would join their view. A later one changes nothing for them, though it still
counts for a reviewer who has yet to catch up. All the authors get the same, whenever they were added.

A report is a **repeat** if an earlier one, as written, has the same reviewer, id and text, byte for
byte, whatever their dates. Only editors and its writer get a repeat, so a retry can't get past a
screening. A report with no id is never a repeat.

Only an editor who isn't recused gets `report_id` in an entry, and a `warning` where one applies. The
command prints them after the action, as in `You withheld a report by Ravi (reviewer) [r9] (no such
report)`, and JSON leaves out either where there's none.

| `warning` | What it means, going by the policy and the earlier events alone |
|-|-|
| `no_such_report` | It applies to no report. |
| `too_late_for_authors` | The authors' moment has passed for a report that it applies to, even if that report was withheld then. |
| `too_late_for_reviewers` | Neither of those applies, and the other reviewers' moment has passed for such a report, whether or not any has accepted. |

A report's moment is the time for it to go out. That has always passed under `at_once`, and never
under `hidden`. Under `after_decision` it passes at the next decision, and for reviewers only if
`reviewers_see_decisions` is true.

## What's proved
The compiler proves the statements below for every call of `page`, which never panics or hangs. An
"answer" is the page or the refusal that a viewer gets. A viewer is an author, a reviewer or an editor
by their first role, and keeps it whatever they're named as later.

Each heading links to its claims, which are the same statements in a form that the compiler checks.
Each of those files begins with any claims that are independent of the library's rules, since they
speak only of the history, the policy and the page. The rest use the library's own definitions, and
are only as right as those are.

### [Who sees what](src/blinded/claims/who_sees_what.stet)
These hold for a viewer who isn't recused.
- Their view follows the table above, under every policy, less other people's repeats and the
  reports that were withheld in time. They get one entry for each event that they may see, even if
  two are alike, and no others.
- Authors and reviewers get no comments, recusals, assignments, redactions or withholdings, except
  those by or to them.
- Of other people's events, a reviewer gets only submissions until they accept. They never get
  `coauthor` events, nor decisions if the policy hides them.
- An editor gets the whole history, in order and as written.

For any viewer, every text that's shown is its event's own, unless it's that of a report that was
redacted in time.

### [Hidden things leave no trace](src/blinded/claims/hidden_things.stet)
- Removing an event that a viewer may not see doesn't change their answer. The one exception is the
  redaction or withholding that settled what they get of a report. A report and its repeats count as
  one, here and under "Screening".
- An author's or a reviewer's answer is just what it would be had someone else's repeat never been
  recorded.
- A submission that's still held from a reviewer who declined leaves no trace for them.
- If the policy holds a report from a viewer until a decision, it leaves no trace before one.
- Renaming another person, throughout a role whose names the viewer may not know, doesn't change the
  answer.
- Authors never get the text of an invitation, an acceptance or a decline. Reviewers never get a
  decision's, unless the policy allows it. Their answers are the same whatever those texts say.
- Only an editor who isn't recused gets ids and warnings: every id, and just the warnings above.
  Anyone else's answer is the same whichever ids were chosen, so long as the same ones match.

### [Names](src/blinded/claims/names.stet)
These are about the names in an entry's `by` and `to`. A text may still hold one.
- Where an entry mentions someone as a reviewer, authors and other reviewers don't get the name.
  Where it mentions someone as an author, reviewers don't. Where it mentions someone as an editor,
  neither does under `editors_are_named: false`.
- So a reviewer gets no name but that of someone who has been an editor of this paper, and an author
  never gets the name of someone who has only been a reviewer.
- In one view, each hidden person has one stand-in for each role, and shares it with nobody. So a
  viewer can tell when two entries are by the same reviewer.

### [Screening](src/blinded/claims/screening.stet)
- If a report is redacted or withheld before it reaches a viewer, their answer is just what it would
  be had the report been written that way with no id, or never written.
- If the policy holds a report from a viewer until a decision, and it's screened before one, nothing
  in their answer depends on what it first said, except for which reports are repeats.
- A screening with no warning came in time for every author and every reviewer but the writer.
- No reviewer's answer depends on the text of a screening that applies to no report.
- A reviewer who isn't recused keeps their own reports as written. Authors who aren't recused all get
  the same reports, with the same texts.

### [Recusal](src/blinded/claims/recusal.stet)
- A person is recused just when the rule above says so. They then get only their own events and the
  one that recused them, with "You" for themselves and stand-ins for everyone else.
- After that, no later event or change of policy alters their answers, and their earlier markers are
  refused.
- A recusal in the role of reviewer or editor, even their own, doesn't change an author's answer.

### [Paging](src/blinded/claims/paging.stet)
These hold under one policy, unless the viewer is recused between the two calls.
- A page's marker is accepted later, and goes on with no gap or repeat. It reads back from its text.
- New events, screening included, don't change a viewer's earlier entries.

### [Where the paper stands](src/blinded/claims/standing.stet)
- Who gets a status follows the rules above, and any status is the one that the whole history gives.
- The status and the last activity go by just the events that the viewer may see. They're the same on
  all of that viewer's pages, even an empty one.
- The date is that of one of their entries. Any status but `under_review` is the verdict of one.

## Where the proofs stop
- **What's proved of a reviewer's view is about those whose first role is reviewer.** Someone who is
  first named as an editor, even by one comment, keeps an editor's view, with all the names, if they
  go on to review.
- **Names are hidden by role, and not by person.** If the editor Ed is later added as a co-author, his
  reviewers still read "Ed (editor) invited You", though what he does as an author is by a stand-in.
  Likewise authors get the name of a reviewer who also acts as an editor or becomes their co-author,
  but not on that person's report. With `editors_are_named: false`, reviewers get no names.
- **A role is taken as it's recorded.** A future reviewer who is first named as an author, even by one
  comment, gets an author's view, with the authors' names. A co-author who is first named as a
  reviewer or an editor, even by their own recusal, never gets an author's view. And an author can
  recuse any reviewer or editor for good, by adding them as a co-author.
- **A recused person's acts still count,** with no warning. A recused editor can screen or decide, and
  a recused reviewer's report is released like any other.
- **A recusal counts from its place in the history, whatever its date,** and only for the identifier
  that it gives. A recusal by "ed" leaves "Ed" his whole view, with no warning.
- **A text or a date that's shown is as it was recorded,** by its writer or in a redaction, and a
  reader may learn a name from it, as from a signed report that nobody screened. The library never
  looks for names in a text. A reviewer reads a redaction that was meant for someone else's report
  if it's sent to them, and they have an earlier report with the same id.
- **A change of policy can undo a screening.** Whether one came in time is judged by the policy that
  you pass now. A change to `at_once` shows screened reports, as written, to the authors or to the
  reviewers who had accepted. A change from `hidden` to `after_decision` does the same for reports
  that were screened only after a decision, though the editor may have had no warning at the time.
- **A screening applies to every earlier report with its reviewer and id, and to no later one.** If an
  id is used again in a second round, a redaction rewrites both reports for anyone who has yet to get
  them. A report that's sent again with a new id, or with one byte changed, has to be screened again.
- **A report that's held for a decision goes out with the next one,** even if that's about a new
  submission. With no later decision it never does, and the editors aren't told.
- **A date can't be corrected,** so one mistyped year can fix the last activity for good.
- **The proofs are about the `Page` or the refusal,** and not about how it's printed or how long the
  call takes. Each call reads the whole history, so hidden events do add to its time and memory. A
  redaction costs as much as if each report that it applies to had been written with its text.

## What's only tested
The order in which held-back events join a view isn't proved. Tests compare it with a separate model,
on generated histories. The policy's defaults, the roles that each kind of event takes, the JSON and
the command are only tested too. The scripts in test/ run the command on histories of over 200,000
events, with screenings, repeats and declines. Run `stet prove` to check the proofs, and
`stet test --scripts` to run the tests.

## What's checked at run time
An event's `by`, `to` and `report_id` are checked against its kind when it's made or read. The library
also checks that an identifier isn't empty, and that a page size is at least 1. JSON that breaks one
of these rules is refused, and code that breaks one panics.
