// What the top of each page says about where the paper stands.
import json
import time
import ./blinded/events { Event }
import ./blinded/markers { Marker }
import ./blinded/policies { Policy }
import ./blinded/samples {
  ann, author, dated, decide, did, ed, eve, ravi, redact, report, reported, rosa, sent, withhold,
}
import ./blinded/views
import ./display
import ./helpers { printed, view }

const reviewed: List<Event> = [
  did(ann, :submission, "Crows"),
  sent(eve, :invitation, ravi),
  did(ravi, :acceptance),
  did(ravi, :report),
]

const sent_back: List<Event> = reviewed + [decide]

fn everyone() -> Text { each("Ann", "Ravi", "Eve") }

fn redated(history: [Event], at: Int, date: Str) -> List<Event> {
  var changed = copy history
  changed[at].date = time.Date.parse(date) else panic("the test's date is valid")
  changed
}

fn last_activity(history: [Event], person: Text, policy: Policy = Policy {}) -> Text {
  "{views.page(history, policy, person).last_activity}"
}

test "the last activity is the greatest date, wherever it was recorded" {
  person = everyone()
  expect last_activity(dated(sent_back), person) == "2027-01-05"
  expect last_activity(redated(dated(sent_back), 3, "2027-02-10"), person) == "2027-02-10"

  revised = dated(sent_back + [did(ann, :revision)])
  expect last_activity(redated(revised, 5, "2026-12-30"), person) == "2027-01-05"
}

test "a short page and an empty one are headed like the whole view" {
  heading = "Author's view, 3 events\nAwaiting revision, last activity 2027-01-05\n"
  first = views.page(dated(sent_back), Policy {}, "Ann", size: 1)
  expect display.page_text(first).starts_with(heading)

  empty = views.page(dated(sent_back), Policy {}, "Ann", Marker.parse("after-3"))
  expect display.page_text(empty) == heading
}

test "any kind of event is activity, for those who may see it" {
  event = each(sent(eve, :assignment, ed), did(rosa, :comment), did(rosa, :recusal), redact)
  history = dated(sent_back + [event])
  expect last_activity(history, "Eve") == "2027-01-06"
  expect last_activity(history, "Ann") == "2027-01-05"
}

test "a report isn't activity for an author while it's held, or if it's withheld" {
  expect last_activity(dated(reviewed), "Ann") == "2027-01-01"
  expect last_activity(dated(reviewed), "Ann", Policy { reports_to_authors: :at_once })
    == "2027-01-04"

  history = redated(dated(reported + [withhold, decide]), 5, "9999-12-31")
  expect last_activity(history, each("Ann", "Rosa")) == "2027-01-09"
  expect last_activity(history, "Ravi") == "9999-12-31"
}

test "a redacted report counts with its own date, and not the redaction's" {
  history = redated(dated(reported + [redact, decide]), 5, "2027-02-10")
  expect last_activity(redated(history, 7, "2027-03-01"), each("Ann", "Rosa")) == "2027-02-10"
}

test "nothing is activity for someone who has recused, not even their own later event" {
  history = dated(reviewed + [did(ravi, :recusal), decide, report(ravi, "r2", "More")])
  expect last_activity(history, "Ravi") == "2027-01-05"
}

// The second line of the person's view.
fn standing(events: [Event], person: Text, policy: Policy = Policy {}) -> Text {
  printed(view(events, person, policy)).lines()[1]
}

const revise = did(ann, :revision)
const accept_paper = did(eve, :decision(:accept))
const reject_paper = did(eve, :decision(:reject))

test "a revision puts the paper back under review, unless it has been accepted" {
  person = everyone()
  expect standing(sent_back, person) == "Awaiting revision, last activity 2027-01-05"
  expect standing(sent_back + [revise], person) == "Under review, last activity 2027-01-06"
  expect standing(sent_back + [revise, accept_paper, revise], person)
    == "Accepted, last activity 2027-01-08"
}

test "a revision doesn't undo a rejection, but a decision on appeal does" {
  person = everyone()
  expect standing(reviewed + [reject_paper, revise], person) == "Rejected, last activity 2027-01-06"
  expect standing(reviewed + [reject_paper, revise, decide], person)
    == "Awaiting revision, last activity 2027-01-07"
}

test "dates have no bearing on the status" {
  person = everyone()
  late_report = redated(dated(sent_back), 3, "2027-02-10")
  expect views.page(late_report, Policy {}, person).status == :awaiting_revision

  early_revision = redated(dated(sent_back + [revise]), 5, "2026-12-30")
  expect views.page(early_revision, Policy {}, person).status == :under_review
}

test "the status follows the recorded order, though a reviewer catches up in another" {
  history = [did(ann, :submission), reject_paper] + reviewed[..3]
  expect standing(history, each("Ravi", "Eve")) == "Under review, last activity 2027-01-05"

  shown = views.page(history, Policy {}, "Ravi")
  expect shown.total == 5 and shown.entries[4].kind == :decision(:reject)
}

test "an editor who is assigned late gets the status" {
  expect standing(sent_back + [sent(eve, :assignment, ed)], "Ed")
    == "Awaiting revision, last activity 2027-01-06"
}

test "a revision needs no submission to give a status" {
  expect standing([revise], "Ann") == "Under review, last activity 2027-01-01"
}

test "a reviewer has no status until they accept, and then it takes in earlier decisions" {
  expect standing(reviewed[..2], "Ravi") == "Last activity 2027-01-02"
  expect standing(reviewed[..3], "Ravi") == "Under review, last activity 2027-01-03"

  invited = reviewed + [reject_paper, sent(eve, :invitation, rosa)]
  expect standing(invited, "Rosa") == "Last activity 2027-01-06"
  expect standing(invited + [did(rosa, :acceptance)], "Rosa")
    == "Rejected, last activity 2027-01-07"
}

test "a reviewer who withdraws has no status, until they accept again" {
  expect standing(reviewed + [did(ravi, :decline)], "Ravi") == "Last activity 2027-01-05"

  withdrawn = sent_back + [did(ravi, :decline), revise, reject_paper]
  expect standing(withdrawn, "Ravi") == "Last activity 2027-01-06"
  expect standing(withdrawn + [did(ann, :submission)], "Ravi") == "Last activity 2027-01-06"
  expect standing(withdrawn + [did(ravi, :acceptance)], "Ravi")
    == "Rejected, last activity 2027-01-09"
}

test "a reviewer who isn't shown decisions has no status, whether or not there's been one" {
  hiding = Policy { reviewers_see_decisions: false }
  expect standing(reviewed, "Ravi", hiding) == "Last activity 2027-01-04"
  expect standing(reviewed + [reject_paper], "Ravi", hiding) == "Last activity 2027-01-04"
  expect standing(reviewed + [accept_paper, revise], "Ravi", hiding) == "Last activity 2027-01-06"
  expect standing(reviewed + [reject_paper], each("Ann", "Eve"), hiding)
    == "Rejected, last activity 2027-01-05"
}

test "a recused person has no status, whichever events they keep" {
  later = [revise, did(ed, :decision(:accept))]
  expect standing(sent_back + [did(ravi, :recusal)] + later, "Ravi") == "Last activity 2027-01-06"
  expect standing(sent_back + [did(ann, :recusal)] + later, "Ann") == "Last activity 2027-01-06"
  expect standing(sent_back + [revise, did(eve, :recusal)] + later, "Eve")
    == "Last activity 2027-01-07"
  expect standing(sent_back + [did(author("Eve"), :revision)] + later, "Eve")
    == "Last activity 2027-01-06"
}

test "a verdict that a recused person had, or made, gives a status only to the others" {
  rejected = reviewed + [reject_paper, did(ann, :recusal)]
  expect standing(rejected, "Ann") == "Last activity 2027-01-06"
  expect not json.encode(view(rejected, "Ann")).contains("status")
  expect view(rejected, each("Ravi", "Eve")).status == :rejected

  overturned = reviewed + [reject_paper, did(eve, :recusal), did(ed, :decision(:accept))]
  expect standing(overturned, "Eve") == "Last activity 2027-01-06"
  expect standing(overturned, "Ann") == "Accepted, last activity 2027-01-07"
}
