// The library's one call, `page`, which shows a person their own view of a submission's history.
part claims/common, claims/who_sees_what, claims/hidden_things, claims/names, claims/screening
part claims/recusal, claims/paging, claims/standing, proofs/views

import json { Json }
import time
import ./closed_texts { has_closed_text }
import ./entries { Entry, Mention, blind }
import ./events { Event, Kind, Party, Person, Role }
import ./feeds { are_twins, seen_by, sources, visible, visible_status }
import ./markers { Marker }
import ./policies { Policy }
import ./proofs/swaps { Swap }
import ./repeats { are_copies, has_repeats, is_repeat }
import ./screenings { screens }
import ./statuses { Status, status_by }
import ./viewers { Viewer }
import ./visibility {
  as_redacted, gets_status, is_engaged, is_withheld, may_see, screening_of, settles_a_report,
}

pub type PageSize = Int where it >= 1

pub data Page {
  role: Role,
  is_recused: Bool,
  // These two are the same on all pages, and a hidden event moves neither. There's a status only
  // if the viewer may see all that it depends on.
  status: Status?,
  last_activity: time.Date,
  entries: List<Entry>,
  // How many entries the viewer has, on all pages.
  total: Int,
  has_more: Bool,
  // The last page has a marker too, which later finds whatever is new.
  next: Marker,
}

pub Page is Json

pub type Refusal = not_a_participant | stale_marker

pub Refusal is Shown {
  fn text(self) -> LogLine {
    match self {
      :not_a_participant => "that person has no part in this submission"
      :stale_marker => "that marker doesn't fit this person's view, so start again without it"
    }
  }
}

// Returns up to `size` of the person's entries, from the start or after a marker. The history is
// oldest first, and has to be the current one. Each call works the view out afresh, so there's
// nothing saved that could outlive a recusal.
pub fn page(
  history: [Event],
  policy: Policy,
  person: Person,
  after: Marker? = none,
  size: PageSize = 20,
) -> Page fails Refusal {
  // The other claims are about calls that end. A crash or a hang could betray a hidden event too.
  claim never panics
  claim terminates

  // Every participant can get a first page, and a marker is refused only if it doesn't fit.
  claim match Viewer.find(history, person) {
    none => fails :not_a_participant
    some(viewer) => {
      total = visible(history, policy, viewer).size
      if after is some(marker)
          and (marker.is_recused != viewer.is_recused or marker.entries_read > total) {
        fails :stale_marker
      } else {
        succeeds
          and result.role == viewer.party.role
          and result.is_recused == viewer.is_recused
          and result.total == total
      }
    }
  }

  // A page goes on from its marker with no gap, and is full unless it's the last.
  spec start = after?.entries_read else 0
  claim if succeeds {
    end = start + result.entries.size
    end == min(start + size, result.total)
      and result.has_more == (end < result.total)
      and result.next.entries_read == end
      and result.next.is_recused == result.is_recused
  }

  claim if succeeds and Viewer.find(history, person) is some(viewer) {
    every at, entry in result.entries {
      entries.is_entry_for(entry, visible(history, policy, viewer), start + at, policy, viewer)
    }
  }

  claim if succeeds and Viewer.find(history, person) is some(viewer) {
    events = visible(history, policy, viewer)
    result.status == visible_status(history, policy, viewer)
      and (any event in events { event.date == result.last_activity })
      and every event in events { event.date <= result.last_activity }
  }

  viewer = Viewer.find(history, person) else fail :not_a_participant
  proof feeds.a_participant_sees_something(history, policy, viewer)
  seen = seen_by(history, policy, viewer)
  cut_page(blind(seen.events, policy, viewer), seen.status, viewer, after, size)
}

fn cut_page(view: [Entry], status: Status?, viewer: Viewer, after: Marker?, size: PageSize) -> Page
    fails Refusal {
  is_recused = viewer.is_recused
  marker = after else Marker { entries_read: 0, is_recused }
  start = marker.entries_read
  if marker.is_recused != is_recused or start > view.size { fail :stale_marker }

  end = start + min(size, view.size - start)
  Page {
    role: viewer.party.role,
    is_recused,
    status,
    last_activity: latest_date(view),
    entries: copy view[start..end],
    total: view.size,
    has_more: end < view.size,
    next: Marker { entries_read: end, is_recused },
  }
}

fn latest_date(view: [Entry]) -> time.Date {
  latest = view.max_by(entry => entry.date) else panic("a participant sees an event of their own")
  latest.date
}
