// What editors can keep from crossing the blind, as each person's view is printed.
import json
import ./blinded/events { Event }
import ./blinded/policies { Policy }
import ./blinded/samples { dated, decide, did, eve, ravi, redact, reported, withhold }
import ./blinded/views { Page }
import ./display

// The person's whole view, once these events have followed the two reports.
fn view(later: [Event], person: Text, policy: Policy = Policy {}) -> Page {
  views.page(dated(reported + later), policy, person, size: 99)
}

fn printed(later: [Event], person: Text, policy: Policy = Policy {}) -> Text {
  display.page_text(view(later, person, policy)).trim_end()
}

const open_letters = Policy { reviewers_read_decision_letters: true }
const no_decisions = Policy { ..open_letters, reviewers_see_decisions: false }

test "a reviewer gets a decision's verdict, and not its letter" {
  expect printed([decide], "Rosa").ends_with("\n6. 2027-01-08 Eve (editor) decided: revise")
  expect not printed([decide], "Rosa").contains("Ann")
  expect not json.encode(view([decide], "Rosa")).contains("Ann")
}

test "a policy can give reviewers the letter of a decision that they see" {
  expect view([decide], "Rosa", open_letters).entries[5].text == "Dear Ann"
  expect view([decide], "Rosa", no_decisions).entries.map(entry => entry.kind)
    == [:submission, :invitation, :acceptance, :report]
}

test "authors and editors get the decision letter under any policy" {
  shown = view([decide], each("Ann", "Eve"), each(Policy {}, open_letters, no_decisions))
  expect shown.entries.last()?.text == "Dear Ann"
}

test "a report's writer keeps it as written, and sees it redacted" {
  expect printed([redact, decide], "Ravi") == """
    Reviewer's view, 7 events
    1. 2027-01-01 Author 1 submitted the paper
       | Crows
    2. 2027-01-02 Eve (editor) invited You
    3. 2027-01-03 You agreed to review
    4. 2027-01-06 You reported
       | Sound. Ravi
    5. 2027-01-08 Eve (editor) redacted a report by You
       | Sound
    6. 2027-01-07 Reviewer 1 reported
       | Too small
    7. 2027-01-09 Eve (editor) decided: revise
    """
}

test "a report's writer is told why it's withheld" {
  expect view([withhold, decide], "Ravi").total == 7
  expect printed([withhold, decide], "Ravi").contains("""
    4. 2027-01-06 You reported
       | Sound. Ravi
    5. 2027-01-08 Eve (editor) withheld a report by You
       | Signed
    """)
}

test "a reviewer who has recused isn't told of a withholding" {
  shown = view([did(ravi, :recusal), withhold, decide], "Ravi")
  expect shown.entries.map(entry => entry.kind) == [:invitation, :acceptance, :report, :recusal]
}

test "an editor who has recused keeps their own redaction" {
  expect printed([redact, did(eve, :recusal)], "Eve") == """
    Editor's view (recused), 4 events
    1. 2027-01-02 You invited Reviewer 1
    2. 2027-01-04 You invited Reviewer 2
    3. 2027-01-08 You redacted a report by Reviewer 1
       | Sound
    4. 2027-01-09 You recused
    """
}
