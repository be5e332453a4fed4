// These tests run the real main on a simulated machine. recusal.tests shares the helpers.
import server/scenarios { CommandResult, run_command, start_command, write_file }
import ./blinded/samples {
  ann, author, dated, decide, did, ed, editor, eve, ravi, redact, reported, reviewer, sent,
  signed_round,
}

const crows: [u8] = embed "../examples/crows.json"

pub fn with_tool(scene: fn()) {
  scenarios.run(main, autostart: false, () => {
    write_file("crows", crows)
    scene()
  })
}

pub fn write_history(name: Str, events: [Event], policy: Policy = Policy {}) {
  write_file(name, json.encode(Submission { policy, events }))
}

pub fn succeeded(lines: Str) -> CommandResult { CommandResult { stdout: lines + "\n" } }

pub fn refused(exit_code: u8, message: Str) -> CommandResult {
  CommandResult { exit_code, stderr: "review-history: {message}\n" }
}

pub const stale = "that marker doesn't fit this person's view, so start again without it"

test "an author's first reviewer is Reviewer 1, though two were invited before" with scenarios {
  with_tool(() => {
    expect run_command("crows Ann --size 3") == succeeded("""
      Author's view, 6 events
      Under review, last activity 2027-03-15
      1. 2027-01-04 You submitted the paper
         | Tool use in urban crows
      2. 2027-01-04 You added Abe (author)
      3. 2027-01-20 Reviewer 1 reported
         | The sample is small.
         | Please add a second site.
      More with --after after-3
      """)
    expect run_command("crows Ann --after after-3") == succeeded("""
      Author's view, 6 events
      Under review, last activity 2027-03-15
      4. 2027-01-27 Reviewer 2 reported
         | Careful work.
      5. 2027-02-01 Eve (editor) decided: revise
         | Please answer both reports.
      6. 2027-03-15 Abe (author) revised the paper
         | We added a second site.
      """)
  })
}

test "a reviewer's view and a recused editor's" with scenarios {
  with_tool(() => {
    expect run_command("crows Ruth") == succeeded("""
      Reviewer's view, 3 events
      Last activity 2027-01-07
      1. 2027-01-04 Author 1 submitted the paper
         | Tool use in urban crows
      2. 2027-01-06 Ed (editor) invited You
      3. 2027-01-07 You declined to review
         | I'm away until May.
      """)
    expect run_command("crows Ed --after recused-3") == succeeded("""
      Editor's view (recused), 5 events
      Last activity 2027-01-22
      4. 2027-01-08 You invited Reviewer 3
      5. 2027-01-22 You recused
         | I've joined Ann's department.
      """)
  })
}

test "an editor's view names everyone" with scenarios {
  with_tool(() => {
    expect run_command("crows Eve --after after-2 --size 5") == succeeded("""
      Editor's view, 15 events
      Under review, last activity 2027-03-15
      3. 2027-01-05 You assigned Ed (editor)
      4. 2027-01-06 Ed (editor) invited Ruth (reviewer)
      5. 2027-01-06 Ed (editor) invited Ravi (reviewer)
      6. 2027-01-07 Ruth (reviewer) declined to review
         | I'm away until May.
      7. 2027-01-07 Ravi (reviewer) agreed to review
      More with --after after-7
      """)
  })
}

test "a page as JSON" with scenarios {
  with_tool(() => {
    expect run_command("crows Ravi --size 1 --json") == succeeded(
      `{"role":"reviewer","is_recused":false,"status":"under_review",`
        + `"last_activity":"2027-03-15","entries":[{"number":1,"date":"2027-01-04",`
        + `"kind":"submission","by":{"role":"author","name":{"stand_in":1}},`
        + `"text":"Tool use in urban crows"}],"total":7,"has_more":true,"next":"after-1"}`
    )
  })
}

test "a page says where the paper stands, in print and in JSON" with scenarios {
  with_tool(() => {
    write_history("new", dated([did(ann, :submission, "Crows")]))
    expect run_command("new Ann") == succeeded("""
      Author's view, 1 event
      Under review, last activity 2027-01-01
      1. 2027-01-01 You submitted the paper
         | Crows
      """)
    expect run_command("new Ann --json").stdout
      .contains(`"status":"under_review","last_activity":"2027-01-01"`)
  })
}

test "a page with no status has only its last activity" with scenarios {
  with_tool(() => {
    write_history("early", dated([sent(eve, :assignment, ed)]))
    expect run_command("early Ed") == succeeded("""
      Editor's view, 1 event
      Last activity 2027-01-01
      1. 2027-01-01 Eve (editor) assigned You
      """)
    expect run_command("early Ed --after after-1 --json") == succeeded(
      `{"role":"editor","is_recused":false,"last_activity":"2027-01-01","entries":[],"total":1,`
        + `"has_more":false,"next":"after-1"}`
    )
  })
}

test "an entry's JSON has an id and a warning only where there is one" with scenarios {
  with_tool(() => {
    write_history("late", dated(reported + [decide, redact]))
    expect run_command("late Eve --after after-7 --json") == succeeded(
      `{"role":"editor","is_recused":false,"status":"awaiting_revision",`
        + `"last_activity":"2027-01-09","entries":[{"number":8,"date":"2027-01-08",`
        + `"kind":{"decision":"revise"},"by":{"role":"editor","name":"you"},"text":"Dear Ann"},`
        + `{"number":9,"date":"2027-01-09","kind":"redaction","by":{"role":"editor","name":"you"},`
        + `"to":{"role":"reviewer","name":{"real":"Ravi"}},"text":"Sound","report_id":"r1",`
        + `"warning":"too_late_for_authors"}],"total":9,"has_more":false,"next":"after-9"}`
    )
  })
}

test "JSON names the warning that a screening is too late for the reviewers" with scenarios {
  with_tool(() => {
    write_history("open", reported + [redact], Policy { reports_to_other_reviewers: :at_once })
    expect run_command("open Eve --json").stdout.contains(`"warning":"too_late_for_reviewers"`)
  })
}

test "an author follows the search for reviewers, and reads none of their names" with scenarios {
  policy = Policy { invitations_to_authors: each(:at_once, :after_decision) }
  with_tool(() => {
    write_history("signed", signed_round, policy)
    expect run_command("signed Ann") == succeeded("""
      Author's view, 7 events
      Awaiting revision, last activity 2027-01-04
      1. 2027-01-04 You submitted the paper
         | Crows
      2. 2027-01-04 Eve (editor) invited Reviewer 1
      3. 2027-01-04 Reviewer 1 declined to review
      4. 2027-01-04 Eve (editor) invited Reviewer 2
      5. 2027-01-04 Reviewer 2 agreed to review
      6. 2027-01-04 Reviewer 2 reported
         | Sound
      7. 2027-01-04 Eve (editor) decided: revise
         | Please revise
      """)

    var unwritten = signed_round
    for at in 1..5 { unwritten[at].text = "" }
    write_history("unwritten", unwritten, policy)
    as_json = run_command("signed Ann --json")
    expect as_json.exit_code == 0 and as_json == run_command("unwritten Ann --json")
    expect not as_json.stdout.contains("Ruth") and not as_json.stdout.contains("Ravi")
  })
}

test "the file's policy is applied, and a misspelled rule is refused" with scenarios {
  with_tool(() => {
    write_file("anonymous", crows.replace(`named": true`, `named": false`))
    expect run_command("anonymous Ann").stdout.contains("Editor 1 decided: revise")

    write_file("typo", crows.replace("editors_are_named", "editors_named"))
    expect run_command("typo Ann")
      == refused(2, `"policy": line 2: the name at column 54 isn't allowed here`)
  })
}

test "a rule that's given twice or is null is refused, and not guessed at" with scenarios {
  with_tool(() => {
    write_file("twice", crows.replace(`named": true`, `named": false, "editors_are_named": true`))
    expect run_command("twice Ann") == refused(2, `"policy.editors_are_named": appears twice`)

    write_file("null", crows.replace(`named": true`, `named": null`))
    expect run_command("null Ann") == refused(2, `"policy.editors_are_named": is null`)
  })
}

test "a redaction, a withholding or an id that doesn't fit is refused" with scenarios {
  by_eve = `"by":{"role":"editor","person":"Eve"}`
  by_ravi = `"by":{"role":"reviewer","person":"Ravi"}`
  to_ravi = `"to":{"role":"reviewer","person":"Ravi"}`
  to_ann = `"to":{"role":"author","person":"Ann"}`
  id = `"report_id":"r1"`
  wrong_roles = `"events[0]": ` + "has the wrong `by` or `to` for its kind"
  (kind, fields, message) = each(
    ("redaction", "{by_eve},{to_ravi}", `"events[0]": ` + "needs a `report_id`"),
    ("withholding", "{by_eve},{to_ravi}", `"events[0]": ` + "needs a `report_id`"),
    ("withholding", "{by_eve},{id}", wrong_roles),
    ("withholding", "{by_eve},{to_ann},{id}", wrong_roles),
    ("redaction", "{by_ravi},{to_ravi},{id}", wrong_roles),
    ("report", by_ravi + `,"report_id":""`, `"events[0].report_id": ` + "can't be empty"),
    ("comment", "{by_eve},{id}", `"events[0]": ` + "can't have a `report_id`"),
  )

  with_tool(() => {
    write_file("bad", `{"events":[{"date":"2027-01-04","kind":"` + kind + `",` + fields + "}]}")
    expect run_command("bad Eve") == refused(2, message)
  })
}

test "a name or a text can't forge an entry or control the terminal" with scenarios {
  with_tool(() => {
    event = `{"date":"2027-01-04","kind":"submission","text":"a\u001b[2J\n2. b",`
      + `"by":{"role":"author","person":"A\n3. c"}}`
    recorded = `{"date":"2027-01-05","kind":"comment","by":{"role":"editor","person":"Eve"}}`
    write_file("odd", `{"events":[` + event + "," + recorded + "]}")
    expect run_command("odd Eve") == succeeded("""
      Editor's view, 2 events
      Under review, last activity 2027-01-05
      1. 2027-01-04 A�3. c (author) submitted the paper
         | a�[2J
         | 2. b
      2. 2027-01-05 You wrote privately to the editors
      """)
  })
}

test "a tab or a direction mark is replaced in print, and kept in JSON" with scenarios {
  with_tool(() => {
    text = "a\tb\u{202E}c"
    write_history("odd", dated(reported[..3] + [did(ravi, :report, text)]))
    expect run_command("odd Ravi").stdout.ends_with("\n   | a�b�c\n")
    expect json.decode<views.Page>(run_command("odd Ravi --json").stdout).entries[3].text == text
  })
}

test "each refusal and its exit code" with scenarios {
  with_tool(() => {
    expect run_command("crows Zed") == refused(1, "that person has no part in this submission")
    expect run_command("crows Ed --after after-1") == refused(1, stale)
    expect run_command("crows Ann --size 0") == refused(2, "--size must be at least 1 (see --help)")
    expect run_command("crows Ann --after 3")
      == refused(2, "--after must be a page marker, such as after-20 (see --help)")
    expect run_command("missing Ann") == refused(2, `"missing": no such file or folder`)
  })
}

test "lost output has its own exit code" with scenarios {
  with_tool(() => {
    process = start_command("crows Ann", has_piped_output: true)
    process.close_output()
    expect process.wait_for_exit(1s) == 3
  })
}
