import ./samples { ann, did, ed, first_round, ravi, reviewer, rosa, ruth, sent, outline }

fn seen(history: [Event], person: Str, policy: Policy = Policy {}) -> Text {
  viewer = Viewer.find(history, person) else panic("the test's viewer is in its history")
  outline(seen_by(history, policy, viewer).events)
}

test "an editor sees everything, in order" {
  expect seen(first_round, "Ed") == outline(first_round)
}

test "an author sees the reports only with a decision" {
  expect seen(first_round[..14], "Ann") == "paper add-abe"
  expect seen(first_round, "Ann") == "paper add-abe rosa-report ravi-report verdict second-draft"
}

test "a report that comes after one decision waits for the next" {
  late = first_round + [did(rosa, :report, "late")]
  expect seen(late, "Ann") == seen(first_round, "Ann")
  expect seen(late + [did(ed, :decision(:accept), "final")], "Ann").ends_with("draft late final")
}

test "a reviewer sees their own part, and the other reports with a decision" {
  expect seen(first_round, "Ravi")
    == "paper ask-ravi ravi-yes nudge-ravi ravi-report rosa-report verdict second-draft"
}

test "a reviewer who declines or never answers sees only the paper and their own part" {
  expect seen(first_round, "Ruth") == "paper ask-ruth ruth-no"
  expect seen(first_round + [sent(ed, :invitation, reviewer("Rex"), "ask")], "Rex") == "paper ask"
}

test "a reviewer who accepts in a later round catches up, at the end of their view" {
  history = first_round + [sent(ed, :invitation, ruth, "again"), did(ruth, :acceptance, "yes")]
  expect seen(history, "Ruth")
    == "paper ask-ruth ruth-no again yes rosa-report ravi-report verdict second-draft"
}

test "a reviewer who withdraws keeps what they had, and sees no more of the others" {
  history = first_round + [did(ravi, :decline, "busy"), did(ann, :revision, "third-draft")]
  expect seen(history, "Ravi") == seen(first_round, "Ravi") + " busy"
}

test "a policy can show reports at once, or hide them" {
  expect seen(first_round[..10], "Ann", Policy { reports_to_authors: :at_once })
    == "paper add-abe rosa-report"
  expect seen(first_round, "Ann", Policy { reports_to_authors: :hidden })
    == "paper add-abe verdict second-draft"
  expect seen(first_round[..10], "Ravi", Policy { reports_to_other_reviewers: :at_once })
    == "paper ask-ravi ravi-yes rosa-report"
}

test "a policy can show invitations and their replies to authors" {
  expect seen(first_round[..8], "Ann", Policy { invitations_to_authors: :at_once })
    == "paper add-abe ask-ruth ask-ravi ask-rosa ruth-no ravi-yes"
}

test "a decision that reviewers don't see releases nothing to them" {
  expect seen(first_round, "Ravi", Policy { reviewers_see_decisions: false })
    == "paper ask-ravi ravi-yes nudge-ravi ravi-report second-draft"
}

test "an author who is invited by mistake sees no more than before" {
  history = first_round
    + [sent(ed, :invitation, reviewer("Ann"), "oops"), did(reviewer("Ann"), :acceptance, "yes")]
  expect seen(history, "Ann") == seen(first_round, "Ann")
}

test "a recused editor loses the review, and their successor has all of it" {
  history = first_round + [did(ed, :recusal, "conflict")]
  expect seen(history, "Ed")
    == "assign-ed ask-ruth ask-ravi ask-rosa nudge-ravi ed-aside verdict conflict"
  expect seen(history, "Eve") == outline(history)
  expect seen(history, "Ann") == seen(first_round, "Ann")
}
