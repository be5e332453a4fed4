import ./samples {
  abe, ann, author, did, ed, editor, eve, first_round, ravi, reviewer, rosa, sent, outline,
}

fn active(party: Party) -> Viewer { Viewer { party, is_recused: false } }
fn recused(party: Party) -> Viewer { Viewer { party, is_recused: true } }

test "each participant has the role that the history gives them" {
  party = each(ann, abe, eve, ed, ravi, rosa)
  expect Viewer.find(first_round, party.person) == active(party)
}

test "someone whom no event names isn't a viewer" {
  expect Viewer.find(first_round, "Zed") is none
  expect Viewer.find([], "Ann") is none
}

test "a second role doesn't replace the first" {
  history = first_round + [
    sent(ed, :invitation, reviewer("Ann")),
    sent(ed, :assignment, editor("Abe")),
    sent(ed, :assignment, editor("Ravi")),
    did(reviewer("Eve"), :report),
  ]
  party = each(ann, abe, ravi, eve)
  expect Viewer.find(history, party.person) == active(party)
}

test "an author's recusal counts only in the role of author" {
  role = each(Role.all)
  history = first_round + [did(Party { role, person: "Ann" }, :recusal)]
  expect Viewer.find(history, "Ann") == if role == :author { recused(ann) } else { active(ann) }
  expect Viewer.find(history, "Abe") == active(abe)
}

test "anyone else's recusal counts in any role, and only for the person who made it" {
  party = each(ed, ravi)
  history = first_round + [did(Party { role: each(Role.all), person: party.person }, :recusal)]
  expect Viewer.find(history, party.person) == recused(party)
  expect Viewer.find(history, "Rosa") == active(rosa)
}

test "a recusal holds whether it comes before or after an invitation" {
  history = [did(ravi, :recusal)] + first_round
  expect Viewer.find(history, "Ravi") == recused(ravi)
  expect kept_after_recusal(history, ravi) == [did(ravi, :recusal)]
}

test "an editor or a reviewer who becomes an author is recused" {
  party = each(ed, ravi)
  history = first_round + [sent(ann, :coauthor, author(party.person))]
  expect Viewer.find(history, party.person) == recused(party)
}

test "a recused person keeps their own part, up to the first recusal" {
  history = first_round + [
    did(ravi, :recusal, "conflict"),
    sent(ed, :comment, ravi, "thanks"),
    did(ravi, :recusal, "again"),
  ]
  expect outline(kept_after_recusal(history, ravi))
    == "ask-ravi ravi-yes nudge-ravi ravi-report conflict"
}
