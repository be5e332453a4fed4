// What the top of each page says about where the paper stands.
import time
import ./blinded/events { Event }
import ./blinded/markers { Marker }
import ./blinded/policies { Policy }
import ./blinded/samples {
  ann, dated, decide, did, ed, eve, ravi, redact, report, reported, rosa, sent, withhold,
}
import ./blinded/views
import ./display

const reviewed: List<Event> = [
  did(ann, :submission, "Crows"),
  sent(eve, :invitation, ravi),
  did(ravi, :acceptance),
  did(ravi, :report),
]

const sent_back: List<Event> = reviewed + [decide]

fn everyone() -> Text { each("Ann", "Ravi", "Eve") }

fn redated(history: [Event], at: Int, date: Str) -> List<Event> {
  var changed = copy history
  changed[at].date = time.Date.parse(date) else panic("the test's date is valid")
  changed
}

fn last_activity(history: [Event], person: Text, policy: Policy = Policy {}) -> Text {
  "{views.page(history, policy, person).last_activity}"
}

test "the last activity is the greatest date, wherever it was recorded" {
  person = everyone()
  expect last_activity(dated(sent_back), person) == "2027-01-05"
  expect last_activity(redated(dated(sent_back), 3, "2027-02-10"), person) == "2027-02-10"

  revised = dated(sent_back + [did(ann, :revision)])
  expect last_activity(redated(revised, 5, "2026-12-30"), person) == "2027-01-05"
}

test "a short page and an empty one are headed like the whole view" {
  heading = "Author's view, 3 events\nLast activity 2027-01-05\n"
  first = views.page(dated(sent_back), Policy {}, "Ann", size: 1)
  expect display.page_text(first).starts_with(heading)

  empty = views.page(dated(sent_back), Policy {}, "Ann", Marker.parse("after-3"))
  expect display.page_text(empty) == heading
}

test "any kind of event is activity, for those who may see it" {
  event = each(sent(eve, :assignment, ed), did(rosa, :comment), did(rosa, :recusal), redact)
  history = dated(sent_back + [event])
  expect last_activity(history, "Eve") == "2027-01-06"
  expect last_activity(history, "Ann") == "2027-01-05"
}

test "a report isn't activity for an author while it's held, or if it's withheld" {
  expect last_activity(dated(reviewed), "Ann") == "2027-01-01"
  expect last_activity(dated(reviewed), "Ann", Policy { reports_to_authors: :at_once })
    == "2027-01-04"

  history = redated(dated(reported + [withhold, decide]), 5, "9999-12-31")
  expect last_activity(history, each("Ann", "Rosa")) == "2027-01-09"
  expect last_activity(history, "Ravi") == "9999-12-31"
}

test "a redacted report counts with its own date, and not the redaction's" {
  history = redated(dated(reported + [redact, decide]), 5, "2027-02-10")
  expect last_activity(redated(history, 7, "2027-03-01"), each("Ann", "Rosa")) == "2027-02-10"
}

test "nothing is activity for someone who has recused, not even their own later event" {
  history = dated(reviewed + [did(ravi, :recusal), decide, report(ravi, "r2", "More")])
  expect last_activity(history, "Ravi") == "2027-01-05"
}
