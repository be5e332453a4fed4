// Follows events through the feed by their positions in the history. Their values wouldn't do,
// since two events can be alike in every field.
part of feeds

// For each of the viewer's events, its position in the history.
internal spec fn sources(history: [Event], policy: Policy, viewer: Viewer) -> [Int] {
  party = viewer.party
  if not viewer.is_recused {
    return not_withheld(history, places_after(history, policy, party).shown, policy, viewer)
  }

  match history.find_where(event => recuses(event, party)) {
    some(end) => own_places(history[..end], party) + [end]
    none => own_places(history, party)
  }
}

spec fn not_withheld(history: [Event], places: [Int], policy: Policy, viewer: Viewer) -> [Int] {
  places.filter(at => not is_withheld(history, at, policy, viewer))
}

// The viewer gets every event that they may see exactly once, and no other.
internal proof fn sources_are_exact(history: [Event], policy: Policy, viewer: Viewer) {
  spec places = sources(history, policy, viewer)
  claim are_from(visible(history, policy, viewer), places, history, policy, viewer)
  claim every at in 0..history.size {
    places.count_of(at) == Int(may_see(history, at, policy, viewer))
  }

  claim every at in places { may_see(history, at, policy, viewer) }

  if viewer.is_recused {
    end = history.find_where(event => recuses(event, viewer.party)) else history.size
    own_places_fit(history[..end], viewer.party)
    prove every at in 0..history.size {
      if is_due(history, at, policy, viewer) { screening_of(history, at, policy, viewer) is none }
    }
  } else {
    delivered_fits(history, places_after(history, policy, viewer.party).shown, policy, viewer)
    prove every at in 0..history.size {
      places.count_of(at) == Int(may_see(history, at, policy, viewer))
    } by {
      is_in_one_place(history, at, policy, viewer)
    }
  }
}

spec fn are_from(
  events: [Event],
  places: [Int],
  history: [Event],
  policy: Policy,
  viewer: Viewer,
) -> Bool {
  events.size == places.size and every i, at in places {
    0 <= at < history.size and events[i] == as_redacted(history, at, policy, viewer)
  }
}

proof fn delivered_fits(history: [Event], places: [Int], policy: Policy, viewer: Viewer) {
  require every at in places { 0 <= at < history.size }

  spec kept = not_withheld(history, places, policy, viewer)
  claim are_from(delivered(history, places, policy, viewer), kept, history, policy, viewer)
  claim every at in 0..history.size {
    kept.count_of(at)
      == if is_withheld(history, at, policy, viewer) { 0 } else { places.count_of(at) }
  }

  if places.size > 0 {
    delivered_fits(history, places[..places.size - 1], policy, viewer)
  }
}

spec fn are_at(events: [Event], places: [Int], history: [Event]) -> Bool {
  events.size == places.size
    and every i, at in places { 0 <= at < history.size and events[i] == history[at] }
}

spec fn own_places(history: [Event], party: Party) -> [Int] {
  last = history.last() else return []
  at = history.size - 1
  own_places(history[..at], party) + if last.involves(party) { [at] } else { [] }
}

proof fn own_places_fit(history: [Event], party: Party) {
  spec places = own_places(history, party)
  claim are_at(history.filter(event => event.involves(party)), places, history)
  claim every at, event in history { places.count_of(at) == Int(event.involves(party)) }

  if history.size > 0 { own_places_fit(history[..history.size - 1], party) }
}

// Where a feed has each event. `shown` has the reports that were due but withheld, too, and
// `waiting` has the held submissions, each in its turn.
spec data Places { shown: List<Int>, waiting: List<Int>, sealed: List<Int> }

spec fn places_after(history: [Event], policy: Policy, viewer: Party) -> Places {
  claim if is_engaged(history, viewer) { result.waiting.size == 0 }
  claim if not has_declined(history, viewer) {
    every at in result.waiting { not is_submission(history, at) }
  }

  claim result.shown.size + result.waiting.size + result.sealed.size <= history.size
  claim every at in result.shown { 0 <= at < history.size }
  claim every at in result.waiting { 0 <= at < history.size }
  claim every at in result.sealed { 0 <= at < history.size and not is_submission(history, at) }

  last = history.last() else return Places { shown: [], waiting: [], sealed: [] }
  at = history.size - 1
  before = places_after(history[..at], policy, viewer)
  access = access_at(history, at, policy, viewer)
  if access == :denied { return before }

  shown = if access == :direct { before.shown + [at] } else { before.shown }
  waiting = before.waiting + newly_waiting(history, before.sealed, policy, viewer)
  held = if access == :after_release { before.sealed + [at] } else { before.sealed }
  Places {
    shown: shown + let_through(history, waiting, viewer),
    waiting: kept_waiting(history, waiting, viewer),
    sealed: if releases(last, policy, viewer) { [] } else { held },
  }
}

// Which of the waiting events the viewer gets once this history has happened.
spec fn let_through(history: [Event], waiting: [Int], viewer: Party) -> [Int] {
  if is_engaged(history, viewer) { return waiting }
  if has_declined(history, viewer) { [] } else { submissions_in(history, waiting) }
}

spec fn kept_waiting(history: [Event], waiting: [Int], viewer: Party) -> [Int] {
  if is_engaged(history, viewer) { return [] }
  if has_declined(history, viewer) { waiting } else { others_in(history, waiting) }
}

// What the last event adds to the waiting ones.
spec fn newly_waiting(history: [Event], sealed: [Int], policy: Policy, viewer: Party) -> [Int] {
  require history.size > 0

  at = history.size - 1
  if access_at(history, at, policy, viewer) is not :unless_declined | :when_engaged { return [] }
  if releases(history[at], policy, viewer) { sealed + [at] } else { [at] }
}

// The events that were waiting before the last one, and what that adds.
spec fn all_waiting(history: [Event], policy: Policy, viewer: Party) -> [Int] {
  require history.size > 0

  before = places_after(history[..history.size - 1], policy, viewer)
  before.waiting + newly_waiting(history, before.sealed, policy, viewer)
}

// Submissions are held in the order of their recording, whichever reports are released among them.
proof fn submissions_take_a_step(history: [Event], policy: Policy, viewer: Party) {
  require history.size > 0

  spec at = history.size - 1
  spec before = places_after(history[..at], policy, viewer)
  spec added = if access_at(history, at, policy, viewer) == :unless_declined { [at] } else { [] }
  spec held = submissions_in(history[..at], before.waiting) + added
  claim submissions_in(history, all_waiting(history, policy, viewer)) == held
  claim submissions_in(history, places_after(history, policy, viewer).waiting)
    == if has_declined(history, viewer) { held } else { [] }

  prove submissions_in(history, before.waiting) == submissions_in(history[..at], before.waiting)
  none_is_a_submission(history, before.sealed)
}

spec fn is_released(history: [Event], at: Int, policy: Policy, viewer: Party) -> Bool {
  require 0 <= at < history.size

  access = access_at(history, at, policy, viewer)
  access is :unless_declined | :when_engaged
    or (access == :after_release
      and any i in at + 1..history.size { releases(history[i], policy, viewer) })
}

// An event moves from sealed to waiting to shown, and is never dropped or copied on the way.
proof fn is_in_one_place(history: [Event], at: Int, policy: Policy, viewer: Viewer) {
  require 0 <= at < history.size, not viewer.is_recused

  spec places = places_after(history, policy, viewer.party)
  spec is_seen = is_due(history, at, policy, viewer)
  spec is_free = is_released(history, at, policy, viewer.party)
  spec access = access_at(history, at, policy, viewer.party)
  claim places.shown.count_of(at) == Int(is_seen)
  claim places.waiting.count_of(at) == Int(is_free and not is_seen)
  claim places.sealed.count_of(at) == Int(access == :after_release and not is_free)

  earlier = history[..history.size - 1]
  if at < earlier.size { is_in_one_place(earlier, at, policy, viewer) }
}

proof fn only_shown_are_due(history: [Event], policy: Policy, viewer: Viewer) {
  require not viewer.is_recused

  spec places = places_after(history, policy, viewer.party)
  claim every at in places.shown { is_due(history, at, policy, viewer) } by {
    is_in_one_place(history, at, policy, viewer)
  }

  claim every at in places.waiting { not is_due(history, at, policy, viewer) } by {
    is_in_one_place(history, at, policy, viewer)
  }

  claim every at in places.sealed { not is_due(history, at, policy, viewer) } by {
    is_in_one_place(history, at, policy, viewer)
  }
}

internal proof fn sources_are_the_permitted(history: [Event], policy: Policy, viewer: Viewer) {
  spec places = sources(history, policy, viewer)
  spec permitted = range_list(0, history.size).filter(at => may_see(history, at, policy, viewer))
  claim is_permutation(places, permitted)

  sources_are_exact(history, policy, viewer)
  prove every at in places + permitted { places.count_of(at) == permitted.count_of(at) } by {
    permitted_once(history, history.size, at, policy, viewer)
  }
}

proof fn permitted_once(history: [Event], size: Int, at: Int, policy: Policy, viewer: Viewer) {
  require 0 <= size <= history.size

  claim range_list(0, size).filter(i => may_see(history, i, policy, viewer)).count_of(at)
    == Int(0 <= at < size and may_see(history, at, policy, viewer))

  if size > 0 { permitted_once(history, size - 1, at, policy, viewer) }
}

// The first event that names a person is always theirs to see.
internal proof fn a_participant_sees_something(history: [Event], policy: Policy, viewer: Viewer) {
  require Viewer.find(history, viewer.party.person) == viewer

  claim visible(history, policy, viewer).size > 0

  if not viewer.is_recused and history.find_where(e => e.involves(viewer.party)) is some(at) {
    // It's due at once, so no screening comes in time to withhold it.
    prove may_see(history, at, policy, viewer)
    sources_are_exact(history, policy, viewer)
  }
}
