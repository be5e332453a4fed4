// What editors can keep from crossing the blind, as each person's view is printed.
import json
import ./blinded/events { Event }
import ./blinded/policies { Policy }
import ./blinded/samples { dated, decide, reported }
import ./blinded/views { Page }
import ./display

// The person's whole view, once these events have followed the two reports.
fn view(later: [Event], person: Text, policy: Policy = Policy {}) -> Page {
  views.page(dated(reported + later), policy, person, size: 99)
}

fn printed(later: [Event], person: Text, policy: Policy = Policy {}) -> Text {
  display.page_text(view(later, person, policy)).trim_end()
}

const open_letters = Policy { reviewers_read_decision_letters: true }
const no_decisions = Policy { ..open_letters, reviewers_see_decisions: false }

test "a reviewer gets a decision's verdict, and not its letter" {
  expect printed([decide], "Rosa").ends_with("\n6. 2027-01-08 Eve (editor) decided: revise")
  expect not printed([decide], "Rosa").contains("Ann")
  expect not json.encode(view([decide], "Rosa")).contains("Ann")
}

test "a policy can give reviewers the letter of a decision that they see" {
  expect view([decide], "Rosa", open_letters).entries[5].text == "Dear Ann"
  expect view([decide], "Rosa", no_decisions).entries.map(entry => entry.kind)
    == [:submission, :invitation, :acceptance, :report]
}

test "authors and editors get the decision letter under any policy" {
  shown = view([decide], each("Ann", "Eve"), each(Policy {}, open_letters, no_decisions))
  expect shown.entries.last()?.text == "Dear Ann"
}
