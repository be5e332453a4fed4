// README.md's example, which uses the library from outside its folder.
import time
import ./blinded/events { Event, Party }
import ./blinded/policies { Policy }
import ./blinded/views

test "a reviewer pages through their view" {
  date = time.Date { year: 2027, month: 1, day: 4 }
  ann = Party { role: :author, person: "Ann" }
  eve = Party { role: :editor, person: "Eve" }
  ravi = Party { role: :reviewer, person: "Ravi" }
  history = [
    Event { date, kind: :submission, by: ann, text: "Tool use in urban crows" },
    Event { date, kind: :comment, by: eve, text: "Only editors see this." },
    Event { date, kind: :invitation, by: eve, to: ravi },
  ]

  first = views.page(history, Policy {}, "Ravi", size: 1)
  expect first.total == 2 and first.entries[0].by.name == :stand_in(1)
  second = views.page(history, Policy {}, "Ravi", after: first.next)
  expect second.entries[0].number == 2 and not second.has_more
}
