// The library's one call, `page`, which shows a person their own view of a submission's history.
import json { Json }
import ./entries { Entry, blind }
import ./events { Event, Person, Role }
import ./feeds { visible_events }
import ./markers { Marker }
import ./policies { Policy }
import ./viewers { Viewer }

pub type PageSize = Int where it >= 1

pub data Page {
  role: Role,
  is_recused: Bool,
  entries: List<Entry>,
  // How many entries the viewer has, on all pages.
  total: Int,
  has_more: Bool,
  // The last page has a marker too, which later finds whatever is new.
  next: Marker,
}

pub Page is Json

pub type Refusal = not_a_participant | stale_marker

pub Refusal is Shown {
  fn text(self) -> LogLine {
    match self {
      :not_a_participant => "that person has no part in this submission"
      :stale_marker => "that marker doesn't fit this person's view, so start again without it"
    }
  }
}

// Returns up to `size` of the person's entries, from the start or after a marker. The history is
// oldest first, and has to be the current one. Each call works the view out afresh, so there's
// nothing saved that could outlive a recusal.
pub fn page(
  history: [Event],
  policy: Policy,
  person: Person,
  after: Marker? = none,
  size: PageSize = 20,
) -> Page fails Refusal {
  viewer = Viewer.find(history, person) else fail :not_a_participant
  entries = blind(visible_events(history, policy, viewer), policy, viewer)
  cut_page(entries, viewer, after, size)
}

fn cut_page(entries: [Entry], viewer: Viewer, after: Marker?, size: PageSize) -> Page
    fails Refusal {
  is_recused = viewer.is_recused
  marker = after else Marker { entries_read: 0, is_recused }
  start = marker.entries_read
  if marker.is_recused != is_recused or start > entries.size { fail :stale_marker }

  end = start + min(size, entries.size - start)
  Page {
    role: viewer.party.role,
    is_recused,
    entries: copy entries[start..end],
    total: entries.size,
    has_more: end < entries.size,
    next: Marker { entries_read: end, is_recused },
  }
}
