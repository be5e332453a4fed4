// A history has one status. These lemmas show that it tells nothing hidden to those who get it.
part of feeds

// The status that `seen_by` returns.
internal spec fn visible_status(history: [Event], policy: Policy, viewer: Viewer) -> Status? {
  if gets_status(history, policy, viewer) { status_by(history) } else { none }
}

// Whoever gets the status may see every event that bears on it.
internal proof fn status_events_are_seen(history: [Event], policy: Policy, viewer: Viewer) {
  require gets_status(history, policy, viewer)

  claim every at, event in history {
    if event.kind is :submission | :revision | :decision(_) { may_see(history, at, policy, viewer) }
  }
}

// Any status but `under_review` comes from a decision that's among the viewer's events.
internal proof fn a_verdict_was_seen(history: [Event], end: Int, policy: Policy, viewer: Viewer) {
  require 0 <= end <= history.size, gets_status(history, policy, viewer)

  spec status = status_by(history[..end])
  claim status is none | some(:under_review)
    or any event in visible(history, policy, viewer) { next_status(none, event.kind) == status }

  if end > 0 {
    at = end - 1
    a_verdict_was_seen(history, at, policy, viewer)
    if history[at].kind is :decision(_) {
      status_events_are_seen(history, policy, viewer)
      sources_are_exact(history, policy, viewer)
      prove sources(history, policy, viewer).find(at) is some(i)
        and visible(history, policy, viewer)[i].kind == history[at].kind
    }
  }
}

internal proof fn status_is_alike(one: [Event], other: [Event], policy: Policy, viewer: Viewer) {
  require run_alike(one, other, viewer.party)

  claim visible_status(one, policy, viewer) == visible_status(other, policy, viewer)

  places_are_alike(one, other, policy, viewer.party)
}

proof fn status_ignores(history: [Event], gap: Int) {
  require 0 <= gap < history.size, history[gap].kind is not :submission | :revision | :decision(_)

  claim status_by(history.without(gap)) == status_by(history)

  earlier = history[..history.size - 1]
  if gap < earlier.size { status_ignores(earlier, gap) }
}
