// What a person gets of the events that name them in a role other than their own.
import ./blinded/samples {
  abe, ann, decide, did, editor, eve, one_report, report, reviewer, screening, sent,
}
import ./helpers { printed, report_texts, texts, view }

test "an author who also reviews gets her report screened, and not its repeat" {
  mine = report(reviewer("Ann"), "r5", "Mine")
  history =
    one_report + [mine, mine, screening(:redaction, reviewer("Ann"), "r5", "Edited"), decide]
  shown = view(history, "Ann")
  expect texts(shown) == ["Crows", "Sound. Ravi", "Edited", "Dear Ann"]
  expect printed(shown).contains("\n3. 2027-01-05 Reviewer 2 reported\n   | Edited\n")

  whole = view(history, "Eve")
  expect whole.total == 8 and whole.entries.all(entry => entry.warning is none)
  expect report_texts(whole) == ["Sound. Ravi", "Mine", "Mine"]
}

test "a comment reaches only the person whom it's to, and only in their own role" {
  history = one_report + [
    sent(eve, :comment, editor("Ravi"), "Psst"),
    sent(eve, :comment, ann, "Hello"),
    sent(ann, :coauthor, abe),
  ]

  expect view(history, "Ravi") == view(one_report, "Ravi")
  expect view(history, "Ann").total == 3
  expect printed(view(history, "Ann"))
    .contains("\n2. 2027-01-06 Eve (editor) wrote privately to You\n   | Hello\n")
  expect view(history, "Abe").entries.map(entry => entry.kind) == [:submission, :coauthor]
}

test "a reviewer who decides as an editor gets that decision as a reviewer" {
  shown = view(one_report + [did(editor("Ravi"), :decision(:revise), "Dear Ann")], "Ravi")
  expect shown.role == :reviewer and shown.status == :awaiting_revision and shown.total == 5
  expect printed(shown).ends_with("\n5. 2027-01-05 Ravi (editor) decided: revise")
}
