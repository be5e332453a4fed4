// What a reviewer who has declined gets of the submissions that follow.
import ./blinded/events { Event }
import ./blinded/samples {
  abe, ann, decide, did, ed, eve, open_letters, ravi, report, reviewer, rosa, sent,
}
import ./helpers { printed, texts, view }

const invite_ravi = sent(eve, :invitation, ravi, "ask")
const ravi_accepts = did(ravi, :acceptance, "yes")
const ravi_declines = did(ravi, :decline, "no")

// Ravi declines, and the paper is rejected and then submitted again.
const resubmitted: List<Event> = [
  did(ann, :submission, "Crows"),
  invite_ravi,
  ravi_declines,
  did(eve, :decision(:reject), "reject"),
  did(ann, :submission, "Rooks"),
]

// The texts that the person reads, in order. A decision is told by its letter.
fn reading(history: [Event], person: Text = "Ravi") -> Text {
  texts(view(history, person, open_letters)).join(" ")
}

test "a reviewer who declined learns nothing of the next submission" {
  expect view(resubmitted, "Ravi", open_letters) == view(resubmitted[..3], "Ravi", open_letters)
  expect printed(view(resubmitted, "Ravi", open_letters))
    .starts_with("Reviewer's view, 3 events\nLast activity 2027-01-03\n")
}

test "it joins their view straight after a new invitation, with its own date" {
  shown = view(resubmitted + [invite_ravi], "Ravi", open_letters)
  expect reading(resubmitted + [invite_ravi]) == "Crows ask no ask Rooks"
  expect "{shown.entries[4].date}" == "2027-01-05" and shown.status is none

  expect reading(resubmitted + [invite_ravi, ravi_accepts]) == "Crows ask no ask Rooks yes reject"
  expect view(resubmitted + [invite_ravi, ravi_accepts], "Ravi", open_letters).status
    == :under_review
}

test "after an acceptance with no invitation, it's in its place among what they catch up with" {
  expect reading(resubmitted + [ravi_accepts]) == "Crows ask no yes reject Rooks"

  later = [
    did(ann, :revision, "draft"),
    report(rosa, "r1", "Sound"),
    decide,
    ravi_accepts,
    invite_ravi,
  ]
  expect reading(resubmitted + later) == "Crows ask no yes reject Rooks draft Sound Dear Ann ask"
}

test "a report that's held for a decision still comes with it, after an earlier submission" {
  later = [report(rosa, "r1", "Sound"), did(ann, :submission, "Jays"), decide, ravi_accepts]
  expect reading(resubmitted + later) == "Crows ask no yes reject Rooks Jays Sound Dear Ann"
}

test "each decline holds the submissions that follow it, and each is sent once" {
  (jays, owls) = (did(ann, :submission, "Jays"), did(ann, :submission, "Owls"))
  expect reading(resubmitted + [jays, invite_ravi, invite_ravi, owls])
    == "Crows ask no ask Rooks Jays ask Owls"
  expect reading(resubmitted + [invite_ravi, ravi_declines, jays]) == "Crows ask no ask Rooks no"

  later = [ravi_accepts, ravi_declines, jays, ravi_declines, invite_ravi, ravi_accepts, owls]
  expect reading(resubmitted + later) == "Crows ask no yes reject Rooks no no ask Jays yes Owls"
}

test "only their own invitation or acceptance releases it" {
  event = each(
    sent(eve, :invitation, rosa),
    did(rosa, :acceptance),
    sent(eve, :comment, ravi),
    did(ravi, :report),
    did(ravi, :recusal),
  )

  expect not reading(resubmitted + [event]).contains("Rooks")
}

test "only their own decline, as a reviewer, holds it" {
  history = [
    sent(ann, :coauthor, abe),
    sent(eve, :assignment, ed),
    sent(eve, :invitation, rosa),
    did(reviewer("Abe"), :decline),
    did(reviewer("Ed"), :decline),
    ravi_declines,
    did(ann, :submission, "Rooks"),
  ]

  expect reading(history, each("Abe", "Ed", "Rosa")).ends_with("Rooks")
}
