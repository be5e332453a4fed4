// Ties a viewer's status to the events that they may see.
part of feeds

// The status that `seen_by` returns.
internal spec fn visible_status(history: [Event], policy: Policy, viewer: Viewer) -> Status? {
  if gets_status(history, policy, viewer) { status_by(history) } else { none }
}

// Whoever gets a status may see every event that bears on it.
internal proof fn status_is_exact(history: [Event], end: Int, policy: Policy, viewer: Viewer) {
  require 0 <= end <= history.size, gets_status(history, policy, viewer)

  claim status_seen(history, end, policy, viewer) == status_by(history[..end])

  if end > 0 { status_is_exact(history, end - 1, policy, viewer) }
}

// Any status but `under_review` comes from a decision that's among the viewer's events.
internal proof fn a_verdict_was_seen(history: [Event], end: Int, policy: Policy, viewer: Viewer) {
  spec status = status_seen(history, end, policy, viewer)
  claim status is none | some(:under_review)
    or any event in visible(history, policy, viewer) { next_status(none, event.kind) == status }

  if 0 < end <= history.size {
    at = end - 1
    a_verdict_was_seen(history, at, policy, viewer)
    if may_see(history, at, policy, viewer) {
      sources_are_exact(history, policy, viewer)
      prove sources(history, policy, viewer).find(at) is some(i)
        and visible(history, policy, viewer)[i].kind == history[at].kind
    }
  }
}

internal proof fn status_is_alike(one: [Event], other: [Event], policy: Policy, viewer: Viewer) {
  require run_alike(one, other, viewer.party)

  claim visible_status(one, policy, viewer) == visible_status(other, policy, viewer)

  places_are_alike(one, other, policy, viewer.party)
}

proof fn status_ignores(history: [Event], gap: Int) {
  require 0 <= gap < history.size, history[gap].kind is not :submission | :revision | :decision(_)

  claim status_by(history.without(gap)) == status_by(history)

  earlier = history[..history.size - 1]
  if gap < earlier.size { status_ignores(earlier, gap) }
}

// The first event that names a person is always theirs to see.
internal proof fn a_participant_sees_something(history: [Event], policy: Policy, viewer: Viewer) {
  require Viewer.find(history, viewer.party.person) == viewer

  claim visible(history, policy, viewer).size > 0

  if not viewer.is_recused and history.find_where(e => e.involves(viewer.party)) is some(at) {
    // It's due at once, so no screening comes in time to withhold it.
    prove may_see(history, at, policy, viewer)
    sources_are_exact(history, policy, viewer)
  }
}
