// Who is recused, and what they keep.
import ./blinded/samples { decide, did, editor, one_report, ravi, signed }
import ./helpers { printed, view }

test "a recusal counts only for the identifier that it gives" {
  history = one_report + [did(editor("eve"), :recusal), decide]
  whole = view(history, "Eve")
  expect not whole.is_recused and whole.total == 6
  expect printed(whole).contains("\n5. 2027-01-05 eve (editor) recused\n")
  expect printed(view(history, "eve")) == """
    Editor's view (recused), 1 event
    Last activity 2027-01-05
    1. 2027-01-05 You recused
    """
}

test "a recused reviewer keeps both copies of their report" {
  expect view(one_report + [signed, did(ravi, :recusal)], "Ravi").entries.map(entry => entry.kind)
    == [:invitation, :acceptance, :report, :report, :recusal]
}
