// README.md's examples. The first uses the library from outside its folder.
import time
import server/scenarios { run_command, write_file }
import ./blinded/events { Event, Party }
import ./blinded/policies { Policy }
import ./blinded/views
import ./main { succeeded, with_tool }

test "a reviewer pages through their view" {
  date = time.Date { year: 2027, month: 1, day: 4 }
  ann = Party { role: :author, person: "Ann" }
  eve = Party { role: :editor, person: "Eve" }
  ravi = Party { role: :reviewer, person: "Ravi" }
  history = [
    Event { date, kind: :submission, by: ann, text: "Tool use in urban crows" },
    Event { date, kind: :comment, by: eve, text: "Only editors see this." },
    Event { date, kind: :invitation, by: eve, to: ravi },
  ]

  first = views.page(history, Policy {}, "Ravi", size: 1)
  expect first.total == 2 and first.entries[0].by.name == :stand_in(1)
  second = views.page(history, Policy {}, "Ravi", after: first.next)
  expect second.entries[0].number == 2 and not second.has_more
}

const readme: [u8] = embed "../README.md"

// The lines of the first fenced block in this language.
fn block(language: Str) -> Text {
  (_, some(rest)) = readme.cut_bytes("```{language}\n") else panic("README.md has that block")
  rest.cut_bytes("\n```").0.utf8_lossy()
}

test "the history file prints what README.md shows" with scenarios {
  with_tool(() => {
    write_file("history", block("json"))
    expect run_command("history Ann") == succeeded(block("text"))
  })
}
