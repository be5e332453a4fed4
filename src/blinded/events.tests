fn read(fields: Str) -> Event {
  json.decode_strict<Event>(`{"date":"2027-01-04",` + fields + "}")
}

const ann = `{"role":"author","person":"Ann"}`
const ravi = `{"role":"reviewer","person":"Ravi"}`
const eve = `{"role":"editor","person":"Eve"}`

test "an event is read from JSON" {
  event = read(`"kind":{"decision":"revise"},"text":"Nearly.","by":` + eve)
  expect event.kind == :decision(:revise) and event.text == "Nearly."
  expect event.by == Party { role: :editor, person: "Eve" } and event.to is none
}

test "an event whose roles don't fit its kind is refused" {
  fields = each(
    `"kind":"report","by":` + eve,
    `"kind":"invitation","by":` + eve,
    `"kind":"assignment","by":` + ann + `,"to":` + eve,
    `"kind":"comment","by":` + ravi + `,"to":` + ann,
    `"kind":"comment","by":` + ann + `,"to":` + ravi,
    `"kind":"recusal","by":` + eve + `,"to":` + ravi,
  )
  expect read(fields) fails json.Error { .. }
}

test "each kind takes just the roles in README.md's table" {
  (kind, expected) = each(
    (Kind.submission, "author"),
    (Kind.revision, "author"),
    (Kind.coauthor, "author>author"),
    (Kind.assignment, "editor>editor"),
    (Kind.invitation, "editor>reviewer"),
    (Kind.acceptance, "reviewer"),
    (Kind.decline, "reviewer"),
    (Kind.report, "reviewer"),
    (Kind.comment, "author reviewer editor editor>author editor>reviewer editor>editor"),
    (Kind.decision(each(Verdict.all)), "editor"),
    (Kind.recusal, "author reviewer editor"),
    (Kind.redaction, "editor>reviewer"),
    (Kind.withholding, "editor>reviewer"),
  )

  var allowed = List<Text>()
  for by in Role.all {
    if roles_fit(kind, by, none) { allowed.push(by.name) }
    for to in Role.all {
      if roles_fit(kind, by, to) { allowed.push("{by.name}>{to.name}") }
    }
  }

  expect allowed.join(" ") == expected
}

test "a report may have an id" {
  expect read(`"kind":"report","report_id":"r1","by":` + ravi).report_id == "r1"
  expect read(`"kind":"report","by":` + ravi).report_id is none
}

test "a person needs an identifier" {
  expect read(`"kind":"recusal","by":{"role":"editor","person":""}`) fails json.Error { .. }
}

test "an event involves a person only in the role that it gives them" {
  event = read(`"kind":"invitation","by":` + eve + `,"to":` + ravi)
  expect event.involves(Party { role: :editor, person: "Eve" })
  expect event.involves(Party { role: :reviewer, person: "Ravi" })
  expect not event.involves(Party { role: :author, person: "Ravi" })
}
