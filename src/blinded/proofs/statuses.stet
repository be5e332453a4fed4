// Follows a viewer's status through the feed.
part of feeds

// The status that `seen_by` returns, in a form that the lemmas can take apart by induction.
internal spec fn visible_status(history: [Event], policy: Policy, viewer: Viewer) -> Status? {
  if viewer.is_recused { return status_by(kept_events(history, viewer.party)) }
  shown_status(history, policy, viewer.party)
}

spec fn shown_status(history: [Event], policy: Policy, viewer: Party) -> Status? {
  last = history.last() else return none
  if is_engaged(history, viewer) { return caught_up_status(history, policy, viewer) }
  before = shown_status(history[..history.size - 1], policy, viewer)
  if policy.access(viewer, last) == :direct { next_status(before, last.kind) } else { before }
}

spec fn caught_up_status(history: [Event], policy: Policy, viewer: Party) -> Status? {
  last = history.last() else return none
  before = caught_up_status(history[..history.size - 1], policy, viewer)
  if policy.access(viewer, last) == :denied { before } else { next_status(before, last.kind) }
}

// The status takes in every event that the viewer may see, and no other.
internal proof fn status_is_exact(history: [Event], policy: Policy, viewer: Viewer) {
  claim visible_status(history, policy, viewer)
    == status_seen(history, history.size, policy, viewer)

  if viewer.is_recused {
    kept_status_fits(history, history.size, policy, viewer)
  } else {
    shown_status_fits(history, history.size, policy, viewer)
  }
}

proof fn kept_status_fits(history: [Event], end: Int, policy: Policy, viewer: Viewer) {
  require 0 <= end <= history.size, viewer.is_recused

  claim status_seen(history, end, policy, viewer)
    == status_by(kept_events(history[..end], viewer.party))

  if end > 0 {
    at = end - 1
    kept_status_fits(history, at, policy, viewer)
    before = kept_events(history[..at], viewer.party)
    prove kept_events(history[..end], viewer.party)
      == if is_due(history, at, policy, viewer) { before + [history[at]] } else { before }
  }
}

// Up to the last time that the viewer was engaged they've seen it all, and after it only what's
// direct.
proof fn shown_status_fits(history: [Event], end: Int, policy: Policy, viewer: Viewer) {
  require 0 <= end <= history.size, not viewer.is_recused

  claim status_seen(history, end, policy, viewer)
    == if is_engaged_since(history, end - 1, viewer.party) {
      caught_up_status(history[..end], policy, viewer.party)
    } else {
      shown_status(history[..end], policy, viewer.party)
    }

  if end > 0 {
    shown_status_fits(history, end - 1, policy, viewer)
    if end > 1 { engaged_now_or_later(history, end - 2, viewer.party) }
  }
}

proof fn engaged_now_or_later(history: [Event], at: Int, viewer: Party) {
  require 0 <= at < history.size

  claim is_engaged_since(history, at, viewer)
    == (is_engaged(history[..at + 1], viewer) or is_engaged_since(history, at + 1, viewer))

  if at < history.size - 1 {
    engaged_now_or_later(history[..history.size - 1], at, viewer)
  }
}

internal proof fn status_is_the_true_one(history: [Event], policy: Policy, viewer: Party) {
  require viewer.role != :reviewer

  claim is_engaged(history, viewer)
  claim caught_up_status(history, policy, viewer) == status_by(history)

  if history.size > 0 {
    status_is_the_true_one(history[..history.size - 1], policy, viewer)
  }
}

// Any status but `under_review` comes from a decision that's among the viewer's events.
internal proof fn a_verdict_was_seen(history: [Event], end: Int, policy: Policy, viewer: Viewer) {
  spec status = status_seen(history, end, policy, viewer)
  claim status is none | some(:under_review)
    or any event in visible(history, policy, viewer) { next_status(none, event.kind) == status }

  if 0 < end <= history.size {
    at = end - 1
    a_verdict_was_seen(history, at, policy, viewer)
    if may_see(history, at, policy, viewer) {
      sources_are_exact(history, policy, viewer)
      prove sources(history, policy, viewer).find(at) is some(i)
        and visible(history, policy, viewer)[i].kind == history[at].kind
    }
  }
}

internal proof fn status_is_alike(one: [Event], other: [Event], policy: Policy, viewer: Viewer) {
  require run_alike(one, other, viewer.party)
  require every at in 0..one.size {
    is_withheld(one, at, policy, viewer) == is_withheld(other, at, policy, viewer)
  }

  claim visible_status(one, policy, viewer) == visible_status(other, policy, viewer)

  if viewer.is_recused {
    sources_are_alike(one, other, policy, viewer)
    sources_are_exact(one, policy, viewer)
    sources_are_exact(other, policy, viewer)
    status_goes_by_kinds(kept_events(one, viewer.party), kept_events(other, viewer.party))
  } else {
    shown_status_is_alike(one, other, policy, viewer.party)
  }
}

proof fn status_goes_by_kinds(one: [Event], other: [Event]) {
  require one.size == other.size, every at, event in one { event.kind == other[at].kind }

  claim status_by(one) == status_by(other)

  if one.size > 0 {
    status_goes_by_kinds(one[..one.size - 1], other[..one.size - 1])
  }
}

proof fn shown_status_is_alike(one: [Event], other: [Event], policy: Policy, viewer: Party) {
  require run_alike(one, other, viewer)

  claim shown_status(one, policy, viewer) == shown_status(other, policy, viewer)
  claim caught_up_status(one, policy, viewer) == caught_up_status(other, policy, viewer)

  if one.size > 0 {
    at = one.size - 1
    places_are_alike(one, other, policy, viewer)
    shown_status_is_alike(one[..at], other[..at], policy, viewer)
  }
}

// An event that's still waiting counts only toward the status that the viewer would catch up with.
proof fn status_ignores(history: [Event], gap: Int, policy: Policy, viewer: Party) {
  require is_idle(history, gap, policy, viewer)

  spec is_waiting = policy.access(viewer, history[gap]) == :when_engaged
    and history[gap].kind is :revision | :decision(_)

  require not (is_waiting and is_engaged_since(history, gap, viewer))

  spec purged = history.without(gap)
  claim shown_status(purged, policy, viewer) == shown_status(history, policy, viewer)
  claim is_waiting
    or caught_up_status(purged, policy, viewer) == caught_up_status(history, policy, viewer)

  earlier = history[..history.size - 1]
  places_ignore(history, gap, policy, viewer)
  if gap < earlier.size {
    status_ignores(earlier, gap, policy, viewer)
  } else {
    prove purged == earlier
  }
}

// The first event that names a person is always theirs to see.
internal proof fn a_participant_sees_something(history: [Event], policy: Policy, viewer: Viewer) {
  require Viewer.find(history, viewer.party.person) == viewer

  claim visible(history, policy, viewer).size > 0

  if not viewer.is_recused and history.find_where(e => e.involves(viewer.party)) is some(at) {
    // It's due at once, so no screening comes in time to withhold it.
    prove may_see(history, at, policy, viewer)
    sources_are_exact(history, policy, viewer)
  }
}
