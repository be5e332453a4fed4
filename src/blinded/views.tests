import ./samples {
  ann, author, did, ed, editor, first_round, ravi, reviewer, rosa, sent, signed_round,
}

const policy = Policy {}

fn numbered_texts(shown: Page) -> Text {
  shown.entries.map(entry => "{entry.number}:{entry.text}").join(" ")
}

test "numbers, totals and markers count only the viewer's own entries" {
  first = page(first_round, policy, "Ann", size: 4)
  expect numbered_texts(first) == "1:paper 2:add-abe 3:rosa-report 4:ravi-report"
  expect first.total == 6 and first.has_more and "{first.next}" == "after-4"

  second = page(first_round, policy, "Ann", first.next, 4)
  expect numbered_texts(second) == "5:verdict 6:second-draft"
  expect second.total == 6 and not second.has_more
}

test "a full page doesn't say that there's more when only hidden events follow" {
  expect not page(first_round[..14], policy, "Ann", size: 2).has_more
}

test "the last page's marker finds what has been released since" {
  saved = page(first_round[..13], policy, "Ann").next
  expect page(first_round[..14], policy, "Ann", saved).entries.is_empty()
  expect numbered_texts(page(first_round[..15], policy, "Ann", saved))
    == "3:rosa-report 4:ravi-report 5:verdict"
}

test "a marker saved before a recusal is refused after it" {
  party = each(ann, ed, ravi)
  saved = page(first_round, policy, party.person, size: each(1, 3, 99)).next
  history = first_round + [did(party, :recusal)]
  expect page(history, policy, party.person, saved) fails :stale_marker
}

test "a recused person can page through what they keep" {
  history = first_round + [did(ravi, :recusal, "conflict"), did(rosa, :report, "later")]
  first = page(history, policy, "Ravi", size: 4)
  expect first.is_recused and first.total == 5
  expect numbered_texts(page(history, policy, "Ravi", first.next)) == "5:conflict"
}

test "a recusal that was made in another role is shown as the person's own" {
  history = first_round + [sent(ed, :invitation, reviewer("Eve")), did(reviewer("Eve"), :recusal)]
  expect page(history, policy, "Eve").entries.last()?.by == Mention { role: :reviewer, name: :you }
}

test "someone who is recused by becoming an author is told that it was they who were added" {
  person = each("Ed", "Ravi")
  last = page(first_round + [sent(ann, :coauthor, author(person))], policy, person).entries.last()
  expect last?.by == Mention { role: :author, name: :stand_in(1) }
  expect last?.to == Mention { role: :author, name: :you }
}

test "an author gets invitations and their replies with no text" {
  shown =
    page(signed_round, Policy { invitations_to_authors: each(:at_once, :after_decision) }, "Ann")
  expect numbered_texts(shown) == "1:Crows 2: 3: 4: 5: 6:Sound 7:Please revise"
}

test "an editor, and the reviewer whom it's by or to, get the text of an invitation or a reply" {
  open = Policy { invitations_to_authors: :at_once }
  expect numbered_texts(page(signed_round, open, "Ravi"))
    == "1:Crows 2:Dear Ravi 3:Gladly, Ravi 4:Sound 5:"
  expect numbered_texts(page(signed_round, open, "Ruth")) == "1:Crows 2:Dear Ruth 3:Ask Ravi"
  expect numbered_texts(page(signed_round, open, "Eve"))
    == "1:Crows 2:Dear Ruth 3:Ask Ravi 4:Dear Ravi 5:Gladly, Ravi 6:Sound 7:Please revise"
}

test "someone else's marker shows only the viewer's own entries, or is refused" {
  expect numbered_texts(
    page(first_round, policy, "Ann", page(first_round, policy, "Ed", size: 5).next)
  ) == "6:second-draft"
  expect page(first_round, policy, "Ann", page(first_round, policy, "Ed").next) fails :stale_marker
}

test "an outsider can't tell a history from an empty one" {
  marker = Marker { entries_read: each(0, 99), is_recused: false }
  expect page(first_round[..each(0, 16)], policy, "Zed", marker) fails :not_a_participant
}

test "the largest page size is just the rest of the view" {
  marker = Marker { entries_read: 5, is_recused: false }
  expect numbered_texts(page(first_round, policy, "Ann", marker, Int.max_value()))
    == "6:second-draft"
}

// Hiding the name from then on would tell the reviewers who the new author is.
test "an editor who becomes an author is still named as an editor, and not as the author" {
  history = first_round + [sent(ann, :coauthor, author("Ed"))]
  expect page(history, policy, "Ravi") == page(first_round, policy, "Ravi")

  revised = page(history + [did(author("Ed"), :revision)], policy, "Ravi").entries
  expect revised[1].kind == :invitation and revised[1].by.name == :real("Ed")
  expect revised.last()?.by == Mention { role: :author, name: :stand_in(3) }
}

test "a reviewer who becomes an author or an editor is named in that role, and not as a reviewer" {
  event = each(sent(ann, :coauthor, author("Ravi")), did(editor("Ravi"), :decision(:accept)))
  shown = page(first_round + [event], policy, "Ann").entries
  expect shown[3].text == "ravi-report" and shown[3].by.name == :stand_in(2)
  expect (shown[6].to else shown[6].by).name == :real("Ravi")
}

test "a reviewer who is later made an editor keeps a reviewer's view" {
  history = first_round + [sent(ed, :assignment, editor("Ravi")), did(editor("Ravi"), :comment)]
  expect page(history, policy, "Ravi") == page(first_round, policy, "Ravi")
}

test "events that are alike are each shown, once" {
  alike = [did(rosa, :report), did(ravi, :report), did(ravi, :report)]
  shown = page(first_round[..9] + alike + [did(ed, :decision(:accept))], policy, "Ann").entries
  expect shown[2..].map(entry => entry.by.name)
    == [:stand_in(1), :stand_in(2), :stand_in(2), :real("Ed")]
}
