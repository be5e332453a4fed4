test "a policy that says nothing has README.md's defaults" {
  expect json.decode_strict<Policy>("\{}") == Policy {
    invitations_to_authors: :hidden,
    reports_to_authors: :after_decision,
    reports_to_other_reviewers: :after_decision,
    reviewers_see_decisions: true,
    reviewers_read_decision_letters: false,
    editors_are_named: true,
  }
}

test "each setting is read from JSON under its own name" {
  text = `{"invitations_to_authors":"after_decision","reports_to_authors":"at_once",`
    + `"reports_to_other_reviewers":"hidden","reviewers_read_decision_letters":true,`
    + `"reviewers_see_decisions":false,"editors_are_named":false}`
  expect json.decode_strict<Policy>(text) == Policy {
    invitations_to_authors: :after_decision,
    reports_to_authors: :at_once,
    reports_to_other_reviewers: :hidden,
    reviewers_see_decisions: false,
    reviewers_read_decision_letters: true,
    editors_are_named: false,
  }
}
