// When a report that's held for a decision goes out.
import ./blinded/policies { Policy }
import ./blinded/samples { ann, dated, decide, did, eve, one_report, ravi, redact, report }
import ./blinded/views
import ./helpers { printed, texts, view }

test "a report that comes after a rejection goes out with the next submission's decision" {
  rejected = one_report + [did(eve, :decision(:reject)), report(ravi, "r2", "Late")]
  expect texts(view(rejected, "Ann")) == ["Crows", "Sound. Ravi", ""]
  expect printed(view(rejected, "Ann")).lines()[1] == "Rejected, last activity 2027-01-05"

  shown = view(rejected + [did(ann, :submission, "Rooks"), decide], "Ann")
  expect texts(shown) == ["Crows", "Sound. Ravi", "", "Rooks", "Late", "Dear Ann"]
  expect "{shown.entries[4].date}" == "2027-01-06"
}

test "a change of policy can undo a screening, and an old marker is still accepted" {
  history = dated(one_report + [redact, decide])
  first = views.page(history, Policy {}, "Ann", size: 2)
  expect texts(first) == ["Crows", "Sound"] and "{first.next}" == "after-2"

  open = Policy { reports_to_authors: :at_once }
  expect texts(views.page(history, open, "Ann", size: 2)) == ["Crows", "Sound. Ravi"]
  expect views.page(history, open, "Ann", first.next).entries.map(e => (e.number, e.kind))
    == [(3, :decision(:revise))]
}
