// Short ways to write events in tests.
import time
import ./events { Event, Kind, Party, Person, ReportId }
import ./policies { Policy }

pub fn author(person: Person) -> Party { Party { role: :author, person } }
pub fn reviewer(person: Person) -> Party { Party { role: :reviewer, person } }
pub fn editor(person: Person) -> Party { Party { role: :editor, person } }

pub const day = time.Date { year: 2027, month: 1, day: 4 }

pub fn did(by: Party, kind: Kind, text: Str = "") -> Event { Event { date: day, kind, by, text } }

pub fn sent(by: Party, kind: Kind, to: Party, text: Str = "") -> Event {
  Event { date: day, kind, by, to, text }
}

pub fn report(by: Party, report_id: ReportId, text: Str) -> Event {
  Event { date: day, kind: :report, by, text, report_id }
}

pub fn screening(kind: Kind, to: Party, report_id: ReportId, text: Str = "") -> Event {
  Event { date: day, kind, by: eve, to, text, report_id }
}

// The tests tell events apart by their texts.
pub fn outline(history: [Event]) -> Text { history.map(event => event.text).join(" ") }

pub const ann = author("Ann")
pub const abe = author("Abe")
pub const eve = editor("Eve")
pub const ed = editor("Ed")
pub const ravi = reviewer("Ravi")
pub const rosa = reviewer("Rosa")
pub const ruth = reviewer("Ruth")

// Ruth declines, and Rosa reports before Ravi, who was invited before her.
pub const first_round: List<Event> = [
  did(ann, :submission, "paper"),
  sent(ann, :coauthor, abe, "add-abe"),
  sent(eve, :assignment, ed, "assign-ed"),
  sent(ed, :invitation, ruth, "ask-ruth"),
  sent(ed, :invitation, ravi, "ask-ravi"),
  sent(ed, :invitation, rosa, "ask-rosa"),
  did(ruth, :decline, "ruth-no"),
  did(ravi, :acceptance, "ravi-yes"),
  did(rosa, :acceptance, "rosa-yes"),
  did(rosa, :report, "rosa-report"),
  did(rosa, :comment, "rosa-aside"),
  sent(ed, :comment, ravi, "nudge-ravi"),
  did(ravi, :report, "ravi-report"),
  did(ed, :comment, "ed-aside"),
  did(ed, :decision(:revise), "verdict"),
  did(abe, :revision, "second-draft"),
]

// A review whose invitations and replies name the reviewers, as real ones do.
pub const signed_round: List<Event> = [
  did(ann, :submission, "Crows"),
  sent(eve, :invitation, ruth, "Dear Ruth"),
  did(ruth, :decline, "Ask Ravi"),
  sent(eve, :invitation, ravi, "Dear Ravi"),
  did(ravi, :acceptance, "Gladly, Ravi"),
  did(ravi, :report, "Sound"),
  did(eve, :decision(:revise), "Please revise"),
]

// Dates event N on day N of January 2027.
pub fn dated(events: [Event]) -> List<Event> {
  List.filled_by(events.size, at => {
    Event { ..events[at], date: time.Date { year: 2027, month: 1, day: at + 1 } }
  })
}

// Both reports are in, and Ravi has signed his.
pub const reported: List<Event> = [
  did(ann, :submission, "Crows"),
  sent(eve, :invitation, ravi),
  did(ravi, :acceptance),
  sent(eve, :invitation, rosa),
  did(rosa, :acceptance),
  report(ravi, "r1", "Sound. Ravi"),
  report(rosa, "r2", "Too small"),
]

pub const redact = screening(:redaction, ravi, "r1", "Sound")
pub const withhold = screening(:withholding, ravi, "r1", "Signed")
pub const decide = did(eve, :decision(:revise), "Dear Ann")

// Ravi is the only reviewer so far, and has signed his report.
pub const signed = report(ravi, "r1", "Sound. Ravi")
pub const one_report: List<Event> = reported[..3] + [signed]

pub const open_letters = Policy { reviewers_read_decision_letters: true }
