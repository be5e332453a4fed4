// A letter is an invitation or a reply to one. These terms state that its text leaves no trace in
// an author's view.
import ../events { Event, Kind, Party, Role }
import ../policies { Policy }
import ../screenings { is_stray }

pub spec fn is_letter(kind: Kind) -> Bool { kind is :invitation | :acceptance | :decline }

// Whether a viewer in this role gets this kind of event with no text.
pub spec fn is_closed_letter(kind: Kind, role: Role, policy: Policy) -> Bool {
  (role == :author and is_letter(kind))
    or (role == :reviewer and kind is :decision(_) and not policy.reviewers_read_decision_letters)
}

// Whether two histories are the same, apart from what their letters say.
pub spec fn differ_only_in_letters(one: [Event], other: [Event]) -> Bool {
  are_twins(one, other) and every at, event in one {
    event.report_id == other[at].report_id
      and (event.text == other[at].text or is_letter(event.kind))
  }
}

// Whether they're the same apart from ids, and from texts that are closed to this viewer.
pub spec fn read_alike(one: [Event], other: [Event], viewer: Party, policy: Policy) -> Bool {
  are_twins(one, other) and every at, event in one {
    is_closed = is_closed_letter(event.kind, viewer.role, policy) or is_stray(one, at, viewer)
    is_stray(one, at, viewer) == is_stray(other, at, viewer)
      and (is_closed or event.text == other[at].text)
  }
}

// Whether they're the same apart from texts and ids.
pub spec fn are_twins(one: [Event], other: [Event]) -> Bool {
  one.size == other.size and every at, event in one {
    twin = other[at]
    event.date == twin.date
      and event.kind == twin.kind
      and event.by == twin.by
      and event.to == twin.to
  }
}
