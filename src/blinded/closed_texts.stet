// A text is closed to a viewer if they get its entry without it. There are two sorts: letters that
// are apt to hold a name from across the blind, and screenings that may hold someone else's report.
import ./events { Event, Kind, Party, ReportId, Role, is_screening }
import ./policies { Policy }
import ./screenings { screens }

// Remembers the ids of the viewer's reports so far, in order to tell when a screening isn't of one.
// It needs only the viewer's own events, since their view has all of those, in order.
internal type ClosedTextFinder { own_ids: Set<ReportId> }

internal fn ClosedTextFinder.new() -> ClosedTextFinder {
  claim every viewer: Party { result.covers([], viewer) }

  ClosedTextFinder { own_ids: Set() }
}

// Moves on to the event at this position, and returns whether its text is closed to the viewer.
internal fn ClosedTextFinder.next_is_closed(
  edit self,
  events: [Event],
  at: Int,
  policy: Policy,
  viewer: Party,
) -> Bool {
  proved require 0 <= at < events.size, @covers(events[..at], viewer)

  claim @covers(events[..at + 1], viewer)
  claim result == has_closed_text(events, at, policy, viewer)

  event = events[at]
  if event.report_id is some(id) {
    if event.kind == :report and event.by == viewer { @own_ids.add(id) }
    if is_screening(event.kind) and event.to == viewer { return not @own_ids.has(id) }
  }

  // Invitations greet a reviewer by name, and replies are signed or suggest a colleague. A decision
  // greets an author.
  match viewer.role {
    :author => event.kind is :invitation | :acceptance | :decline
    :reviewer => event.kind is :decision(_) and not policy.reviewers_read_decision_letters
    :editor => false
  }
}

// Whether the viewer would get the event at this position with no text. This is README.md's rule,
// and the code mustn't share any of it.
internal spec fn has_closed_text(events: [Event], at: Int, policy: Policy, viewer: Party) -> Bool {
  require 0 <= at < events.size

  is_closed_letter(events[at].kind, viewer.role, policy) or is_stray(events, at, viewer)
}

// A letter is an invitation, a reply to one, or a decision.
spec fn is_closed_letter(kind: Kind, role: Role, policy: Policy) -> Bool {
  (role == :author and kind is :invitation | :acceptance | :decline)
    or (role == :reviewer and kind is :decision(_) and not policy.reviewers_read_decision_letters)
}

// Whether the event at this position is a screening that's to the viewer and applies to no report.
internal spec fn is_stray(history: [Event], at: Int, viewer: Party) -> Bool {
  0 <= at < history.size
    and history[at].kind is :redaction | :withholding
    and history[at].to == viewer
    and every i in 0..at { not screens(history[at], history[i]) }
}

internal spec fn ClosedTextFinder.covers(self, events: [Event], viewer: Party) -> Bool {
  every id: ReportId {
    @own_ids.has(id) == any event in events {
      event.kind == :report and event.by == viewer and event.report_id == id
    }
  }
}
