// What editors can keep from crossing the blind, as each person's view is printed.
import json
import ./blinded/events { Event }
import ./blinded/markers { Marker }
import ./blinded/policies { Policy }
import ./blinded/samples {
  abe, ann, decide, did, ed, eve, one_report, open_letters, ravi, redact, report, reported, rosa,
  ruth, screening, sent, signed, withhold,
}
import ./blinded/views
import ./blinded/warnings { Warning }
import ./helpers { printed, report_texts, texts, view }

const no_decisions = Policy { ..open_letters, reviewers_see_decisions: false }

test "a reviewer gets a decision's verdict, and not its letter" {
  expect printed(view(reported + [decide], "Rosa"))
    .ends_with("\n6. 2027-01-08 Eve (editor) decided: revise")
  expect not printed(view(reported + [decide], "Rosa")).contains("Ann")
  expect not json.encode(view(reported + [decide], "Rosa")).contains("Ann")
}

test "a policy can give reviewers the letter of a decision that they see" {
  expect view(reported + [decide], "Rosa", open_letters).entries[5].text == "Dear Ann"
  expect view(reported + [decide], "Rosa", no_decisions).entries.map(entry => entry.kind)
    == [:submission, :invitation, :acceptance, :report]
}

test "authors and editors get the decision letter under any policy" {
  shown = view(reported + [decide], each("Ann", "Eve"), each(Policy {}, open_letters, no_decisions))
  expect shown.entries.last()?.text == "Dear Ann"
}

test "a report's writer keeps it as written, and sees it redacted" {
  expect printed(view(reported + [redact, decide], "Ravi")) == """
    Reviewer's view, 7 events
    Awaiting revision, last activity 2027-01-09
    1. 2027-01-01 Author 1 submitted the paper
       | Crows
    2. 2027-01-02 Eve (editor) invited You
    3. 2027-01-03 You agreed to review
    4. 2027-01-06 You reported
       | Sound. Ravi
    5. 2027-01-08 Eve (editor) redacted a report by You
       | Sound
    6. 2027-01-07 Reviewer 1 reported
       | Too small
    7. 2027-01-09 Eve (editor) decided: revise
    """
}

test "a report's writer is told why it's withheld" {
  expect view(reported + [withhold, decide], "Ravi").total == 7
  expect printed(view(reported + [withhold, decide], "Ravi")).contains("""
    4. 2027-01-06 You reported
       | Sound. Ravi
    5. 2027-01-08 Eve (editor) withheld a report by You
       | Signed
    """)
}

test "a reviewer who has recused isn't told of a withholding" {
  shown = view(reported + [did(ravi, :recusal), withhold, decide], "Ravi")
  expect shown.entries.map(entry => entry.kind) == [:invitation, :acceptance, :report, :recusal]
}

test "an editor who has recused keeps their own redaction" {
  expect printed(view(reported + [redact, did(eve, :recusal)], "Eve")) == """
    Editor's view (recused), 4 events
    Last activity 2027-01-09
    1. 2027-01-02 You invited Reviewer 1
    2. 2027-01-04 You invited Reviewer 2
    3. 2027-01-08 You redacted a report by Reviewer 1
       | Sound
    4. 2027-01-09 You recused
    """
}

test "authors and other reviewers get a redacted report in its place, with its own date" {
  expect printed(view(reported + [redact, decide], "Ann")) == """
    Author's view, 4 events
    Awaiting revision, last activity 2027-01-09
    1. 2027-01-01 You submitted the paper
       | Crows
    2. 2027-01-06 Reviewer 1 reported
       | Sound
    3. 2027-01-07 Reviewer 2 reported
       | Too small
    4. 2027-01-09 Eve (editor) decided: revise
       | Dear Ann
    """
  expect printed(view(reported + [redact, decide], "Rosa")) == """
    Reviewer's view, 6 events
    Awaiting revision, last activity 2027-01-09
    1. 2027-01-01 Author 1 submitted the paper
       | Crows
    2. 2027-01-04 Eve (editor) invited You
    3. 2027-01-05 You agreed to review
    4. 2027-01-07 You reported
       | Too small
    5. 2027-01-06 Reviewer 1 reported
       | Sound
    6. 2027-01-09 Eve (editor) decided: revise
    """
}

test "an empty redaction leaves a report with no text" {
  expect report_texts(view(reported + [screening(:redaction, ravi, "r1", ""), decide], "Ann"))
    == ["", "Too small"]
}

test "a withheld report takes no number, stand-in or marker" {
  expect printed(view(reported + [withhold, decide], "Ann")) == """
    Author's view, 3 events
    Awaiting revision, last activity 2027-01-09
    1. 2027-01-01 You submitted the paper
       | Crows
    2. 2027-01-07 Reviewer 1 reported
       | Too small
    3. 2027-01-09 Eve (editor) decided: revise
       | Dear Ann
    """
  history = reported + [withhold, decide]
  expect views.page(history, Policy {}, "Ann", Marker.parse("after-4")) fails :stale_marker
  expect view(reported + [withhold, decide], "Rosa").total == 5
  expect report_texts(view(reported + [withhold, decide], "Rosa")) == ["Too small"]
}

test "the last screening before the decision counts" {
  expect report_texts(view(reported + [withhold, redact, decide], "Ann")) == ["Sound", "Too small"]
  expect report_texts(view(reported + [redact, withhold, decide], "Ann")) == ["Too small"]
  expect texts(view(reported + [withhold, decide, redact, decide], "Ann"))
    == ["Crows", "Too small", "Dear Ann", "Dear Ann"]
}

test "a late redaction counts only for a reviewer who has yet to catch up" {
  later = [
    decide,
    redact,
    sent(eve, :invitation, ruth),
    did(ruth, :acceptance),
    sent(ann, :coauthor, abe),
  ]
  expect report_texts(view(reported + later, each("Ann", "Abe"))) == ["Sound. Ravi", "Too small"]
  expect report_texts(view(reported + later, "Rosa")) == ["Too small", "Sound. Ravi"]
  expect printed(view(reported + later, "Ruth")) == """
    Reviewer's view, 6 events
    Awaiting revision, last activity 2027-01-11
    1. 2027-01-01 Author 1 submitted the paper
       | Crows
    2. 2027-01-10 Eve (editor) invited You
    3. 2027-01-11 You agreed to review
    4. 2027-01-06 Reviewer 1 reported
       | Sound
    5. 2027-01-07 Reviewer 2 reported
       | Too small
    6. 2027-01-08 Eve (editor) decided: revise
    """
}

test "a report that goes out at once can't be screened" {
  shown = view(reported + [each(redact, withhold)], "Ann", Policy { reports_to_authors: :at_once })
  expect report_texts(shown) == ["Sound. Ravi", "Too small"]
}

test "a screening applies to just that reviewer's earlier reports with that id" {
  misaddressed = screening(:withholding, rosa, "r3")
  shown = view(reported + [report(ravi, "r3", "Sound"), withhold, misaddressed, decide], "Ann")
  expect shown.entries.map(entry => (entry.by.name, entry.text)) == [
    (:you, "Crows"),
    (:stand_in(1), "Too small"),
    (:stand_in(2), "Sound"),
    (:real("Eve"), "Dear Ann"),
  ]

  again = report(ravi, "r1", "Sound")
  expect report_texts(view(reported + [again, withhold, misaddressed, decide], "Ann"))
    == ["Too small"]
  expect report_texts(view(reported + [withhold, again, misaddressed, decide], "Ann"))
    == ["Too small", "Sound"]
}

test "a screening counts though its editor or its reviewer has recused" {
  expect report_texts(view(reported + [did(ravi, :recusal), withhold, decide], "Ann"))
    == ["Too small"]

  shown = view(reported + [did(eve, :recusal), redact, did(ed, :decision(:revise))], "Ann")
  expect report_texts(shown) == ["Sound", "Too small"]
}

// The warnings of the events that follow the two reports.
fn warnings_of(later: [Event], policy: Policy = Policy {}) -> List<Warning?> {
  view(reported + later, "Eve", policy).entries[reported.size..].map(entry => entry.warning)
}

test "an editor keeps a report as written, and gets the ids" {
  expect view(reported + [redact, decide], "Eve").total == 9
  expect printed(view(reported + [redact, decide], "Eve")).ends_with("""
    5. 2027-01-05 Rosa (reviewer) agreed to review
    6. 2027-01-06 Ravi (reviewer) reported [r1]
       | Sound. Ravi
    7. 2027-01-07 Rosa (reviewer) reported [r2]
       | Too small
    8. 2027-01-08 You redacted a report by Ravi (reviewer) [r1]
       | Sound
    9. 2027-01-09 You decided: revise
       | Dear Ann
    """)
}

test "nobody else gets an id or a warning, nor does an editor who has recused" {
  later = [redact, decide, withhold, screening(:withholding, ravi, "r9"), did(eve, :recusal)]
  shown = view(reported + later, each("Ann", "Ravi", "Rosa", "Eve"))
  expect shown.entries.all(entry => entry.report_id is none and entry.warning is none)
}

test "an editor is warned of a screening that applies to no earlier report" {
  later = [report(ravi, "r3", "Sound"), withhold, screening(:withholding, rosa, "r3"), decide]
  expect warnings_of(later) == [none, none, :no_such_report, none]

  too_early = [screening(:withholding, ravi, "r9"), report(ravi, "r9", "")]
  expect printed(view(reported + too_early, "Eve")).ends_with("""
    8. 2027-01-08 You withheld a report by Ravi (reviewer) [r9] (no such report)
    9. 2027-01-09 Ravi (reviewer) reported [r9]
    """)
}

test "an editor is warned once the authors' moment has passed, even for a withheld report" {
  expect warnings_of([withhold, decide, redact, decide])
    == [none, none, :too_late_for_authors, none]
  expect printed(view(reported + [decide, redact], "Eve")).contains(
    "\n9. 2027-01-09 You redacted a report by Ravi (reviewer) [r1] (too late for the authors)\n"
  )
}

test "the authors' moment is the policy's" {
  expect warnings_of([redact], Policy { reports_to_authors: :at_once }) == [:too_late_for_authors]
  expect warnings_of([decide, redact], Policy { reports_to_authors: :hidden })
    == [none, :too_late_for_reviewers]
}

test "a screening that's late for one report has the warning, and still counts for another" {
  later = [decide, report(ravi, "r1", "Still sound. Ravi"), redact, decide]
  expect warnings_of(later) == [none, none, :too_late_for_authors, none]
  expect report_texts(view(reported + later, "Ann")) == ["Sound. Ravi", "Too small", "Sound"]
}

const rosa_invited: List<Event> = one_report + [sent(eve, :invitation, rosa)]

test "a redaction that's sent to the wrong reviewer has no text for them" {
  misaddressed = screening(:redaction, rosa, "r1", "Sound")
  shown = view(rosa_invited + [misaddressed], "Rosa")
  expect shown.total == 3
  expect printed(shown).ends_with("\n3. 2027-01-06 Eve (editor) redacted a report by You")

  entry = view(rosa_invited + [misaddressed], "Eve").entries[5]
  expect entry.text == "Sound" and entry.warning == :no_such_report
  expect view(rosa_invited + [misaddressed, did(eve, :recusal)], "Eve").entries[2].text == "Sound"
}

test "neither a later report nor a recusal gives a reviewer that text" {
  later = [screening(:withholding, rosa, "r1", "Signed"), report(rosa, "r1", "Too small")]
  expect view(rosa_invited + later, "Rosa").entries[2].text == ""

  kept = view(rosa_invited + later + [did(rosa, :recusal)], "Rosa")
  expect kept.entries.map(entry => (entry.kind, entry.text))
    == [(:invitation, ""), (:withholding, ""), (:report, "Too small"), (:recusal, "")]
}

test "a reviewer gets the text of a screening just if it has their report's id" {
  later = [redact, screening(:redaction, ravi, "r2", "Too small")]
  expect texts(view(rosa_invited + later, "Ravi"))[4..] == ["Sound", ""]
  expect texts(view(rosa_invited + later + [did(ravi, :recusal)], "Ravi"))[3..] == ["Sound", "", ""]
}

test "an id can't forge an entry" {
  expect printed(view(reported + [report(ravi, "r3]\n9. a", "")], "Eve"))
    .ends_with("reported [r3]�9. a]")
}

const rosa_joins: List<Event> = [sent(eve, :invitation, rosa), did(rosa, :acceptance)]
const open_reports = Policy { reports_to_other_reviewers: :at_once }

// The name of the warning on the last of these events, which follow Ravi's report.
fn last_warning(later: [Event], policy: Policy) -> Text {
  warning = view(one_report + later, "Eve", policy).entries.last()?.warning else return "none"
  warning.name
}

test "an editor is warned that a screening is too late for the reviewers" {
  expect printed(view(one_report + rosa_joins + [withhold], "Eve", open_reports)).contains(
    "\n7. 2027-01-07 You withheld a report by Ravi (reviewer) [r1]"
      + " (too late for reviewers who had accepted)\n"
  )
  expect view(one_report + rosa_joins + [withhold], "Rosa", open_reports).entries[3].text
    == "Sound. Ravi"
  expect last_warning(rosa_joins + [withhold], Policy {}) == "none"
}

test "that warning doesn't depend on whether another reviewer has accepted" {
  late = each(redact, withhold)
  expect last_warning([late], open_reports) == "too_late_for_reviewers"
  expect last_warning([late], Policy {}) == "none"
}

test "the reviewers' moment is the policy's" {
  later = rosa_joins + [decide, withhold]
  closed = Policy { reports_to_authors: :hidden }
  expect last_warning(later, closed) == "too_late_for_reviewers"
  expect last_warning(later, Policy { ..closed, reviewers_see_decisions: false }) == "none"
  expect last_warning(later, Policy { ..closed, reports_to_other_reviewers: :hidden }) == "none"
  expect last_warning([withhold], Policy { ..open_reports, reviewers_see_decisions: false })
    == "too_late_for_reviewers"
}

test "neither a repeat nor the last author's recusal takes away a warning" {
  expect last_warning([decide, signed, withhold], Policy {}) == "too_late_for_authors"
  expect last_warning([did(ann, :recusal), decide, withhold], Policy {}) == "too_late_for_authors"
}

test "the other warnings come first" {
  policy = each(Policy {}, open_reports)
  expect last_warning(rosa_joins + [decide, withhold], policy) == "too_late_for_authors"
  expect last_warning([screening(:withholding, ravi, "r9")], policy) == "no_such_report"
}
