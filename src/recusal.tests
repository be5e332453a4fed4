// Who is recused, and what they keep.
import server/scenarios { run_command }
import ./blinded/events { Event }
import ./blinded/policies { Policy }
import ./blinded/samples {
  ann, author, decide, did, ed, editor, eve, one_report, ravi, reviewer, sent, signed, signed_round,
}
import ./helpers { printed, view }
import ./main { refused, stale, succeeded, with_tool, write_history }

test "a recusal counts only for the identifier that it gives" {
  history = one_report + [did(editor("eve"), :recusal), decide]
  whole = view(history, "Eve")
  expect not whole.is_recused and whole.total == 6
  expect printed(whole).contains("\n5. 2027-01-05 eve (editor) recused\n")
  expect printed(view(history, "eve")) == """
    Editor's view (recused), 1 event
    Last activity 2027-01-05
    1. 2027-01-05 You recused
    """
}

test "a recused reviewer keeps both copies of their report" {
  expect view(one_report + [signed, did(ravi, :recusal)], "Ravi").entries.map(entry => entry.kind)
    == [:invitation, :acceptance, :report, :report, :recusal]
}

fn signed_round_with(at: Int, events: [Event]) -> List<Event> {
  signed_round[..at] + events + signed_round[at..]
}

const mistaken_invitation: List<Event> = [
  sent(eve, :invitation, reviewer("Ann"), "Dear Ann"),
  did(reviewer("Ann"), :recusal, "My own paper"),
]

const decided_view = """
  Author's view, 3 events
  Awaiting revision, last activity 2027-01-04
  1. 2027-01-04 You submitted the paper
     | Crows
  2. 2027-01-04 Reviewer 1 reported
     | Sound
  3. 2027-01-04 Eve (editor) decided: revise
     | Please revise
  """

test "an author who recuses as an editor gets her decision, and editors see it all" with scenarios {
  with_tool(() => {
    events = [sent(eve, :assignment, editor("Ann")), did(editor("Ann"), :recusal)]
    write_history("aside", signed_round_with(1, events))
    expect run_command("aside Ann") == succeeded(decided_view)
    expect run_command("aside Eve --after after-2 --size 1") == succeeded("""
      Editor's view, 9 events
      Awaiting revision, last activity 2027-01-04
      3. 2027-01-04 Ann (editor) recused
      More with --after after-3
      """)
  })
}

test "an author who recuses as a reviewer gets her decision, and her markers work" with scenarios {
  with_tool(() => {
    write_history("aside", signed_round_with(1, mistaken_invitation))
    expect run_command("aside Ann") == succeeded(decided_view)
    expect run_command("aside Ann --after after-1") == succeeded("""
      Author's view, 3 events
      Awaiting revision, last activity 2027-01-04
      2. 2027-01-04 Reviewer 1 reported
         | Sound
      3. 2027-01-04 Eve (editor) decided: revise
         | Please revise
      """)
    expect run_command("aside Ann --after recused-1") == refused(1, stale)
  })
}

test "an author sees her invitation as a stranger's, and not her recusal from it" with scenarios {
  with_tool(() => {
    policy = Policy { invitations_to_authors: :at_once }
    write_history("aside", signed_round_with(1, mistaken_invitation), policy)
    expect run_command("aside Ann") == succeeded("""
      Author's view, 8 events
      Awaiting revision, last activity 2027-01-04
      1. 2027-01-04 You submitted the paper
         | Crows
      2. 2027-01-04 Eve (editor) invited Reviewer 1
      3. 2027-01-04 Eve (editor) invited Reviewer 2
      4. 2027-01-04 Reviewer 2 declined to review
      5. 2027-01-04 Eve (editor) invited Reviewer 3
      6. 2027-01-04 Reviewer 3 agreed to review
      7. 2027-01-04 Reviewer 3 reported
         | Sound
      8. 2027-01-04 Eve (editor) decided: revise
         | Please revise
      """)
  })
}

test "only her recusal as an author closes an author's view" with scenarios {
  with_tool(() => {
    write_history("closed", signed_round_with(1, mistaken_invitation + [did(ann, :recusal)]))
    expect run_command("closed Ann") == succeeded("""
      Author's view (recused), 2 events
      Last activity 2027-01-04
      1. 2027-01-04 You submitted the paper
         | Crows
      2. 2027-01-04 You recused
      """)
    expect run_command("closed Ann --after after-1") == refused(1, stale)
  })
}

test "an editor who joins the authors and then steps aside stays recused" with scenarios {
  with_tool(() => {
    events = [sent(eve, :assignment, ed), sent(ann, :coauthor, author("Ed")), did(ed, :recusal)]
    write_history("closed", signed_round_with(1, events))
    expect run_command("closed Ed") == succeeded("""
      Editor's view (recused), 2 events
      Last activity 2027-01-04
      1. 2027-01-04 Editor 1 assigned You
      2. 2027-01-04 Author 1 added You
      """)
  })
}

test "a reviewer who recuses as an editor is recused" with scenarios {
  with_tool(() => {
    write_history("closed", signed_round_with(5, [did(editor("Ravi"), :recusal)]))
    expect run_command("closed Ravi") == succeeded("""
      Reviewer's view (recused), 3 events
      Last activity 2027-01-04
      1. 2027-01-04 Editor 1 invited You
         | Dear Ravi
      2. 2027-01-04 You agreed to review
         | Gladly, Ravi
      3. 2027-01-04 You recused
      """)
  })
}
