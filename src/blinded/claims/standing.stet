// The claims behind "Where the paper stands" in README.md.
part of views

// INDEPENDENT OF THE LIBRARY'S RULES

// No marker or size changes a page's status or last activity, even if it has no entries.
pub proof fn pages_agree_on_where_the_paper_stands(
  history: [Event],
  policy: Policy,
  person: Person,
  afters: (Marker?, Marker?),
  sizes: (PageSize, PageSize),
) {
  claim if page(history, policy, person, afters.0, sizes.0) returns one
      and page(history, policy, person, afters.1, sizes.1) returns other {
    one.status == other.status and one.last_activity == other.last_activity
  }
}

// The top of a page betrays no verdict and no date that the viewer's own entries don't have.
pub proof fn the_heading_tells_no_secret(
  history: [Event],
  policy: Policy,
  person: Person,
  size: PageSize,
) {
  claim if page(history, policy, person, none, size) returns shown and not shown.has_more {
    shown.entries.any(entry => entry.date == shown.last_activity)
  }

  claim if page(history, policy, person, none, size) returns shown and not shown.has_more {
    match shown.status {
      none | some(:under_review) => true
      some(:awaiting_revision) => shown.entries.any(entry => entry.kind == :decision(:revise))
      some(:accepted) => shown.entries.any(entry => entry.kind == :decision(:accept))
      some(:rejected) => shown.entries.any(entry => entry.kind == :decision(:reject))
    }
  }

  if Viewer.find(history, person) is some(viewer) and gets_status(history, policy, viewer) {
    feeds.a_verdict_was_seen(history, history.size, policy, viewer)
  }
}

// IN THE LIBRARY'S TERMS
// These rely on `status_by`, visibility.stet and `Viewer.find`.

// A history has one status, and a page has that or none. Nobody who is recused gets it. Every other
// author and editor does, and a reviewer does just while they're engaged and are shown decisions.
pub proof fn a_page_has_the_true_status_or_none(
  history: [Event],
  policy: Policy,
  person: Person,
  after: Marker?,
  size: PageSize,
) {
  spec reviewer = Party { role: :reviewer, person }
  spec is_following = is_engaged(history, reviewer) and policy.reviewers_see_decisions

  claim if page(history, policy, person, after, size) returns shown {
    gets_it = not shown.is_recused and (shown.role != :reviewer or is_following)
    shown.status == if gets_it { status_by(history) } else { none }
  }
}

// Whoever gets the status may see every event that it goes by.
pub proof fn a_status_rests_on_nothing_hidden(
  history: [Event],
  policy: Policy,
  person: Person,
  after: Marker?,
  size: PageSize,
) {
  claim if page(history, policy, person, after, size) returns shown
      and shown.status is not none
      and Viewer.find(history, person) is some(viewer) {
    every at, event in history {
      if event.kind is :submission | :revision | :decision(_) {
        may_see(history, at, policy, viewer)
      }
    }
  }

  if Viewer.find(history, person) is some(viewer) and gets_status(history, policy, viewer) {
    feeds.status_events_are_seen(history, policy, viewer)
  }
}

// Everyone's last activity is the greatest date of the events that they may see.
pub proof fn the_last_activity_is_the_latest_visible_date(
  history: [Event],
  policy: Policy,
  person: Person,
  after: Marker?,
  size: PageSize,
) {
  claim if page(history, policy, person, after, size) returns shown
      and Viewer.find(history, person) is some(viewer) {
    (any at, event in history {
      may_see(history, at, policy, viewer) and event.date == shown.last_activity
    })
      and every at, event in history {
        if may_see(history, at, policy, viewer) { event.date <= shown.last_activity }
      }
  }

  if Viewer.find(history, person) is some(viewer) {
    feeds.sources_are_exact(history, policy, viewer)
  }
}
