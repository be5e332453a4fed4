// What a reviewer who has declined gets of the submissions that follow.
import ./blinded/events { Event }
import ./blinded/policies { Policy }
import ./blinded/samples {
  abe, ann, dated, decide, did, ed, eve, ravi, report, reviewer, rosa, sent, texts,
}
import ./blinded/views { Page }
import ./display

const invite = sent(eve, :invitation, ravi, "ask")
const accept = did(ravi, :acceptance, "yes")
const decline = did(ravi, :decline, "no")

// Ravi declines, and the paper is rejected and then submitted again.
const resubmitted: List<Event> = [
  did(ann, :submission, "Crows"),
  invite,
  decline,
  did(eve, :decision(:reject), "reject"),
  did(ann, :submission, "Rooks"),
]

fn view(history: [Event], person: Text = "Ravi") -> Page {
  views.page(dated(history), Policy { reviewers_read_decision_letters: true }, person)
}

fn outline(history: [Event], person: Text = "Ravi") -> Text {
  view(history, person).entries.map(entry => entry.text).join(" ")
}

test "a reviewer who declined learns nothing of the next submission" {
  expect view(resubmitted) == view(resubmitted[..3])
  expect display.page_text(view(resubmitted))
    .starts_with("Reviewer's view, 3 events\nLast activity 2027-01-03\n")
}

test "it joins their view straight after a new invitation, with its own date" {
  shown = view(resubmitted + [invite])
  expect outline(resubmitted + [invite]) == "Crows ask no ask Rooks"
  expect "{shown.entries[4].date}" == "2027-01-05" and shown.status is none

  expect outline(resubmitted + [invite, accept]) == "Crows ask no ask Rooks yes reject"
  expect view(resubmitted + [invite, accept]).status == :under_review
}

test "after an acceptance with no invitation, it's in its place among what they catch up with" {
  expect outline(resubmitted + [accept]) == "Crows ask no yes reject Rooks"

  later = [did(ann, :revision, "draft"), report(rosa, "r1", "Sound"), decide, accept, invite]
  expect outline(resubmitted + later) == "Crows ask no yes reject Rooks draft Sound Dear Ann ask"
}

test "a report that's held for a decision still comes with it, after an earlier submission" {
  later = [report(rosa, "r1", "Sound"), did(ann, :submission, "Jays"), decide, accept]
  expect outline(resubmitted + later) == "Crows ask no yes reject Rooks Jays Sound Dear Ann"
}

test "each decline holds the submissions that follow it, and each is sent once" {
  (jays, owls) = (did(ann, :submission, "Jays"), did(ann, :submission, "Owls"))
  expect outline(resubmitted + [jays, invite, invite, owls])
    == "Crows ask no ask Rooks Jays ask Owls"
  expect outline(resubmitted + [invite, decline, jays]) == "Crows ask no ask Rooks no"
  expect outline(resubmitted + [accept, decline, jays, decline, invite, accept, owls])
    == "Crows ask no yes reject Rooks no no ask Jays yes Owls"
}

test "only their own invitation or acceptance releases it" {
  event = each(
    sent(eve, :invitation, rosa),
    did(rosa, :acceptance),
    sent(eve, :comment, ravi),
    did(ravi, :report),
    did(ravi, :recusal),
  )

  expect not outline(resubmitted + [event]).contains("Rooks")
}

test "only their own decline, as a reviewer, holds it" {
  history = [
    sent(ann, :coauthor, abe),
    sent(eve, :assignment, ed),
    sent(eve, :invitation, rosa),
    did(reviewer("Abe"), :decline),
    did(reviewer("Ed"), :decline),
    decline,
    did(ann, :submission, "Rooks"),
  ]

  expect outline(history, each("Abe", "Ed", "Rosa")).ends_with("Rooks")
}
