// Who gets a report that's recorded more than once, as by a retry.
import ./blinded/policies { Policy }
import ./blinded/samples {
  decide, did, eve, one_report, ravi, redact, report, rosa, sent, signed, withhold,
}
import ./blinded/views { Page }
import ./helpers { view }

fn dated_reports(shown: Page) -> List<Text> {
  shown.entries.filter(entry => entry.kind == :report).map(entry => "{entry.date} {entry.text}")
}

test "a withheld report stays withheld if it's sent again" {
  later = [withhold, signed, decide]
  expect view(one_report + later, "Ann").entries.map(entry => entry.kind)
    == [:submission, :decision(:revise)]

  shown = view(one_report + later + [sent(eve, :invitation, rosa), did(rosa, :acceptance)], "Rosa")
  expect shown.total == 4 and dated_reports(shown).is_empty()
}

test "editors and its writer get a repeat, with no warning" {
  shown = view(one_report + [withhold, signed, decide], each("Ravi", "Eve"))
  expect shown.total == 7 and shown.entries.all(entry => entry.warning is none)
  expect dated_reports(shown) == ["2027-01-04 Sound. Ravi", "2027-01-06 Sound. Ravi"]
}

test "a redacted report that's sent again goes out once, as redacted" {
  shown = view(one_report + [redact, signed, decide], "Ann")
  expect shown.total == 3 and dated_reports(shown) == ["2027-01-04 Sound"]
}

test "a report that nobody screened goes out once, with its first date" {
  policy = Policy { reports_to_authors: each(:after_decision, :at_once) }
  shown = view(one_report + [signed, decide], "Ann", policy)
  expect shown.total == 3 and dated_reports(shown) == ["2027-01-04 Sound. Ravi"]
  expect dated_reports(view(one_report + [decide, signed, decide], "Ann"))
    == ["2027-01-04 Sound. Ravi"]
}

test "a report with another text, id or reviewer isn't a repeat" {
  second = each(
    report(ravi, "r1", "Sound"),
    report(ravi, "r1", "Sound. Ravi "),
    report(ravi, "r2", "Sound. Ravi"),
    report(rosa, "r1", "Sound. Ravi"),
  )

  shown = view(one_report + [withhold, second, decide], "Ann")
  expect shown.total == 3 and dated_reports(shown) == ["2027-01-06 {second.text}"]
}

test "a repeat is of any earlier report as written, and not of a redaction" {
  edited = report(ravi, "r1", "Sound")
  expect dated_reports(view(one_report + [redact, edited, signed, decide], "Ann"))
    == ["2027-01-04 Sound", "2027-01-06 Sound"]
}

test "a report with no id is never a repeat" {
  unlabeled = did(ravi, :report, "Sound. Ravi")
  shown = view(one_report[..3] + [unlabeled, unlabeled, decide], "Ann")
  expect shown.total == 4
    and dated_reports(shown) == ["2027-01-04 Sound. Ravi", "2027-01-05 Sound. Ravi"]
}
