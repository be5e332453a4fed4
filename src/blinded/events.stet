// The events of one submission, as the journal records them, with everyone's real identity.
import json { Json }
import time

pub type Role = author | reviewer | editor

// The journal's own identifier for a person, such as a user name. It's compared byte for byte.
pub type Person = Text where not it.is_empty(), "can't be empty"

// The journal's own identifier for a report. It's compared byte for byte too.
pub type ReportId = Text where not it.is_empty(), "can't be empty"

// A person in the role that they have in one event. Names are hidden by this role, so an editor who
// also writes a report is as anonymous in it as any reviewer.
pub data Party { role: Role, person: Person }

pub type Verdict = accept | revise | reject

pub type Kind =
  | submission
  | coauthor
  | assignment
  | invitation
  | acceptance
  | decline
  | report
  | comment
  | revision
  | decision(Verdict)
  | recusal
  | redaction    // Its text replaces a report's.
  | withholding  // A report isn't sent, and the text says why.

// An event is valid or not by itself. If that depended on other events, as in "a report needs an
// invitation", a hidden event could turn someone's view into an error.
pub data Event {
  date: time.Date,
  kind: Kind,
  by: Party,
  to: Party? = none,
  text: Text = "",
  report_id: ReportId? = none,
}
  where roles_fit(kind, by.role, to?.role), "has the wrong `by` or `to` for its kind",
    report_id is not none or not is_screening(kind), "needs a `report_id`",
    report_id is none or kind == :report or is_screening(kind), "can't have a `report_id`"

pub Event is Json

// Authors and reviewers never write to each other directly. A comment with no `to` is for the
// editors.
pub fn roles_fit(kind: Kind, by: Role, to: Role?) -> Bool {
  match kind {
    :submission | :revision => by == :author and to is none
    :coauthor => by == :author and to == :author
    :assignment => by == :editor and to == :editor
    :invitation | :redaction | :withholding => by == :editor and to == :reviewer
    :acceptance | :decline | :report => by == :reviewer and to is none
    :comment => by == :editor or to is none
    :decision(_) => by == :editor and to is none
    :recusal => to is none
  }
}

pub fn is_screening(kind: Kind) -> Bool { kind is :redaction | :withholding }

pub fn Event.involves(self, party: Party) -> Bool { @by == party or @to == party }
