// Compares a history with the one that's left when a hidden event is removed from it.
part of feeds

// Removing an event that the viewer may not see leaves their events and status as they were.
internal proof fn hidden_event_is_ignored(
  history: [Event],
  at: Int,
  policy: Policy,
  viewer: Viewer,
) {
  require 0 <= at < history.size, not may_see(history, at, policy, viewer)
  require not settles_a_report(history, at, policy, viewer)
  require viewer.is_recused or not has_repeats(history, at)

  claim visible(history, policy, viewer) == visible(history.without(at), policy, viewer)
  claim visible_status(history, policy, viewer)
    == visible_status(history.without(at), policy, viewer)

  if viewer.is_recused {
    kept_ignores(history, at, viewer.party)
  } else {
    if gets_status(history, policy, viewer) { status_ignores(history, at) }
    stance_ignores(history, at, viewer.party)
    places_ignore(history, at, policy, viewer.party)
    only_shown_are_due(history, policy, viewer)
    delivered_ignores(
      history,
      at,
      places_after(history, policy, viewer.party).shown,
      policy,
      viewer,
    )
  }
}

// While no decision follows it, a held report can go even if it's repeated. Its next copy then
// takes its place, and is held as well.
internal proof fn held_report_is_ignored(
  history: [Event],
  at: Int,
  policy: Policy,
  viewer: Viewer,
) {
  require 0 <= at < history.size, history[at].kind == :report
  require policy.access(viewer.party, history[at]) is :denied | :after_release
  require every i in at + 1..history.size { history[i].kind is not :decision(_) }
  decreases history.size

  claim visible(history, policy, viewer) == visible(history.without(at), policy, viewer)
  claim visible_status(history, policy, viewer)
    == visible_status(history.without(at), policy, viewer)

  if history.find_last_where(event => are_copies(history[at], event)) is some(last) and last > at {
    hidden_event_is_ignored(history, last, policy, viewer)
    held_report_is_ignored(history.without(last), at, policy, viewer)
    held_report_is_ignored(history.without(at), last - 1, policy, viewer)
    prove history.without(last).without(at) == history.without(at).without(last - 1)
  } else {
    hidden_event_is_ignored(history, at, policy, viewer)
  }
}

proof fn kept_ignores(history: [Event], at: Int, party: Party) {
  require 0 <= at < history.size
  require (any i in 0..at { recuses(history[i], party) })
    or not (history[at].involves(party) or recuses(history[at], party))

  claim kept_events(history, party) == kept_events(history.without(at), party)
}

// Whether the event at this position has brought no other into the view, and kept none out of it.
spec fn is_idle(history: [Event], gap: Int, policy: Policy, viewer: Party) -> Bool {
  0 <= gap < history.size
    and access_at(history, gap, policy, viewer) != :direct
    and not has_repeats(history, gap)
    and not (releases(history[gap], policy, viewer) and is_engaged_since(history, gap, viewer))
}

// Where an event is once the one at `gap` has been removed.
spec fn moved(at: Int, gap: Int) -> Int {
  if at > gap { at - 1 } else { at }
}

spec fn all_moved(places: [Int], gap: Int) -> [Int] {
  places.filter(at => at != gap).map(at => moved(at, gap))
}

// Whether the two feeds differ only in the event at `gap`. If that's a decision that the viewer has
// yet to get, they may also differ in which reports are still sealed.
spec fn differ_by_gap(history: [Event], gap: Int, policy: Policy, viewer: Party) -> Bool {
  require 0 <= gap < history.size

  full = places_after(history, policy, viewer)
  purged = places_after(history.without(gap), policy, viewer)
  purged.shown == all_moved(full.shown, gap)
    and submissions_in(history.without(gap), purged.waiting)
      == all_moved(submissions_in(history, full.waiting), gap)
    and if not releases(history[gap], policy, viewer) {
      purged.waiting == all_moved(full.waiting, gap)
        and purged.sealed == all_moved(full.sealed, gap)
    }
}

proof fn places_ignore(history: [Event], gap: Int, policy: Policy, viewer: Party) {
  require is_idle(history, gap, policy, viewer)

  claim differ_by_gap(history, gap, policy, viewer)

  earlier = history[..history.size - 1]
  if gap < earlier.size {
    places_ignore(earlier, gap, policy, viewer)
    step_ignores(history, gap, policy, viewer)
  } else {
    last_is_ignored(history, policy, viewer)
  }
}

proof fn last_is_ignored(history: [Event], policy: Policy, viewer: Party) {
  spec gap = history.size - 1

  require is_idle(history, gap, policy, viewer)

  claim differ_by_gap(history, gap, policy, viewer)

  prove history.without(gap) == history[..gap]
  before = places_after(history[..gap], policy, viewer)
  submissions_take_a_step(history, policy, viewer)
  earlier_stay_put(before.shown, gap)
  earlier_stay_put(before.waiting, gap)
  earlier_stay_put(submissions_in(history[..gap], before.waiting), gap)
  earlier_stay_put(before.sealed, gap)
  if not has_declined(history[..gap], viewer) { none_is_a_submission(history, before.waiting) }
  if not releases(history[gap], policy, viewer) {
    waiting = places_after(history, policy, viewer).waiting
    prove waiting == before.waiting or waiting == before.waiting + [gap]
  }
}

proof fn step_ignores(history: [Event], gap: Int, policy: Policy, viewer: Party) {
  spec earlier = history[..history.size - 1]

  require is_idle(history, gap, policy, viewer), gap < earlier.size
  require differ_by_gap(earlier, gap, policy, viewer)

  claim differ_by_gap(history, gap, policy, viewer)

  purged = history.without(gap)
  prove purged[..purged.size - 1] == earlier.without(gap)
  last_access_ignores(history, gap, policy, viewer)
  stance_ignores(history, gap, viewer)
  submissions_take_a_step(history, policy, viewer)
  submissions_take_a_step(purged, policy, viewer)
  if access_at(history, earlier.size, policy, viewer) != :denied {
    waiting = all_waiting(history, policy, viewer)
    purged_waiting = all_waiting(purged, policy, viewer)
    prove submissions_in(purged, purged_waiting) == all_moved(submissions_in(history, waiting), gap)
    prove if not releases(history[gap], policy, viewer) {
      purged_waiting == all_moved(waiting, gap)
    }

    others_ignore(history, gap, waiting)
    prove let_through(purged, purged_waiting, viewer)
      == all_moved(let_through(history, waiting, viewer), gap)
  }
}

proof fn last_access_ignores(history: [Event], gap: Int, policy: Policy, viewer: Party) {
  spec at = history.size - 1

  require is_idle(history, gap, policy, viewer), gap < at

  claim access_at(history.without(gap), at - 1, policy, viewer)
    == access_at(history, at, policy, viewer)
}

proof fn stance_ignores(history: [Event], gap: Int, viewer: Party) {
  require 0 <= gap < history.size, not history[gap].involves(viewer)

  claim is_engaged(history.without(gap), viewer) == is_engaged(history, viewer)
  claim has_declined(history.without(gap), viewer) == has_declined(history, viewer)

  earlier = history[..history.size - 1]
  if gap < earlier.size { stance_ignores(earlier, gap, viewer) }
}

proof fn others_ignore(history: [Event], gap: Int, places: [Int]) {
  require 0 <= gap < history.size

  claim others_in(history.without(gap), all_moved(places, gap))
    == all_moved(others_in(history, places), gap)

  if places.last() is some(at) {
    rest = places[..places.size - 1]
    others_ignore(history, gap, rest)
    prove all_moved(places, gap)
      == all_moved(rest, gap) + if at == gap { [] } else { [moved(at, gap)] }
  }
}

proof fn earlier_stay_put(places: [Int], gap: Int) {
  require every at in places { at < gap }

  claim all_moved(places, gap) == places

  if places.size > 0 { earlier_stay_put(places[..places.size - 1], gap) }
}

proof fn moved_keeps_count(places: [Int], gap: Int, at: Int) {
  require at != gap

  claim all_moved(places, gap).count_of(moved(at, gap)) == places.count_of(at)

  if places.size > 0 { moved_keeps_count(places[..places.size - 1], gap, at) }
}

proof fn due_ignores(history: [Event], gap: Int, at: Int, policy: Policy, viewer: Viewer) {
  require is_idle(history, gap, policy, viewer.party), not viewer.is_recused
  require 0 <= at < history.size, at != gap

  claim is_due(history.without(gap), moved(at, gap), policy, viewer)
    == is_due(history, at, policy, viewer)

  places_ignore(history, gap, policy, viewer.party)
  moved_keeps_count(places_after(history, policy, viewer.party).shown, gap, at)
  is_in_one_place(history, at, policy, viewer)
  is_in_one_place(history.without(gap), moved(at, gap), policy, viewer)
}

proof fn screening_ignores(history: [Event], gap: Int, at: Int, policy: Policy, viewer: Viewer) {
  require is_idle(history, gap, policy, viewer.party), not viewer.is_recused
  require 0 <= at < history.size, at != gap, screening_of(history, at, policy, viewer) != gap

  claim screening_of(history.without(gap), moved(at, gap), policy, viewer)
    == screening_of(history, at, policy, viewer).map(i => moved(i, gap))

  earlier = history[..history.size - 1]
  if gap < earlier.size and at < earlier.size {
    prove history.without(gap)[..earlier.size - 1] == earlier.without(gap)
    due_ignores(earlier, gap, at, policy, viewer)
    if screening_of(history, at, policy, viewer) != earlier.size {
      screening_ignores(earlier, gap, at, policy, viewer)
    }
  }
}

proof fn delivered_ignores(
  history: [Event],
  gap: Int,
  places: [Int],
  policy: Policy,
  viewer: Viewer,
) {
  require is_idle(history, gap, policy, viewer.party), not viewer.is_recused
  require not may_see(history, gap, policy, viewer),
    not settles_a_report(history, gap, policy, viewer)
  require every at in places {
    0 <= at < history.size and is_due(history, at, policy, viewer)
  }

  claim delivered(history.without(gap), all_moved(places, gap), policy, viewer)
    == delivered(history, places, policy, viewer)

  if places.last() is some(at) {
    rest = places[..places.size - 1]
    delivered_ignores(history, gap, rest, policy, viewer)
    if at == gap {
      prove all_moved(places, gap) == all_moved(rest, gap)
    } else {
      prove all_moved(places, gap) == all_moved(rest, gap) + [moved(at, gap)]
      screening_ignores(history, gap, at, policy, viewer)
    }
  }
}
