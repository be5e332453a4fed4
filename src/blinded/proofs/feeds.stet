part of feeds

// What `visible_events` returns, in a form that the lemmas can take apart by induction.
internal spec fn visible(history: [Event], policy: Policy, viewer: Viewer) -> [Event] {
  claim result.size <= history.size

  if viewer.is_recused { return kept_events(history, viewer.party) }
  delivered(history, places_after(history, policy, viewer.party).shown, policy, viewer)
}

// What the viewer gets of the events at these positions.
spec fn delivered(history: [Event], places: [Int], policy: Policy, viewer: Viewer) -> [Event] {
  places
    .filter(at => may_see(history, at, policy, viewer))
    .map(at => as_received(history, at, policy, viewer))
}

spec data State { is_engaged: Bool, shown: List<Event>, waiting: List<Event>, sealed: List<Event> }

spec fn Feed.matches(self, history: [Event], policy: Policy, viewer: Viewer) -> Bool {
  places = places_after(history, policy, viewer.party)
  @is_engaged == is_engaged(history, viewer.party)
    and @shown == visible(history, policy, viewer)
    and @waiting == places.waiting
    and @sealed == places.sealed
}

spec fn state_after(history: [Event], policy: Policy, viewer: Party) -> State {
  claim result.is_engaged == is_engaged(history, viewer)
  claim if result.is_engaged { result.waiting.size == 0 }
  claim result.shown.size + result.waiting.size + result.sealed.size <= history.size

  last = history.last()
    else return State { is_engaged: viewer.role != :reviewer, shown: [], waiting: [], sealed: [] }

  next_state(state_after(history[..history.size - 1], policy, viewer), last, policy, viewer)
}

spec fn next_state(state: State, event: Event, policy: Policy, viewer: Party) -> State {
  access = policy.access(viewer, event)
  if access == :denied { return state }

  is_release = releases(event, policy, viewer)
  shown = if access == :direct { state.shown + [event] } else { state.shown }
  released = if is_release { state.waiting + state.sealed } else { state.waiting }
  waiting = if access == :when_engaged { released + [event] } else { released }
  held = if access == :after_release { state.sealed + [event] } else { state.sealed }
  sealed = if is_release { [] } else { held }
  is_reply = event.by == viewer and event.kind is :acceptance | :decline
  if (if is_reply { event.kind == :acceptance } else { state.is_engaged }) {
    State { is_engaged: true, shown: shown + waiting, waiting: [], sealed }
  } else {
    State { is_engaged: false, shown, waiting, sealed }
  }
}

// Removing an event that the viewer may not see leaves their events as they were.
internal proof fn hidden_event_is_ignored(
  history: [Event],
  at: Int,
  policy: Policy,
  viewer: Viewer,
) {
  require 0 <= at < history.size, not may_see(history, at, policy, viewer)

  claim visible(history, policy, viewer) == visible(history.without(at), policy, viewer)

  if viewer.is_recused {
    kept_ignores(history, at, viewer.party)
  } else {
    feed_ignores(history, at, policy, viewer)
  }
}

proof fn kept_ignores(history: [Event], at: Int, party: Party) {
  require 0 <= at < history.size
  require (any i in 0..at { recuses(history[i], party) })
    or not (history[at].involves(party) or recuses(history[at], party))

  claim kept_events(history, party) == kept_events(history.without(at), party)
}

// The two feeds differ only in what they still hold back.
proof fn feed_ignores(history: [Event], at: Int, policy: Policy, viewer: Viewer) {
  require 0 <= at < history.size, not viewer.is_recused, not may_see(history, at, policy, viewer)

  spec party = viewer.party
  spec full = state_after(history, policy, party)
  spec purged = state_after(history.without(at), policy, party)
  spec access = policy.access(party, history[at])
  claim full.shown == purged.shown and full.is_engaged == purged.is_engaged
  claim if access == :denied {
    full.waiting == purged.waiting and full.sealed == purged.sealed
  }

  claim if access == :after_release
      and every i in at + 1..history.size { not releases(history[i], policy, party) } {
    full.waiting == purged.waiting
  }

  earlier = history[..history.size - 1]
  if at < earlier.size {
    prove history.without(at)[..earlier.size - 1] == earlier.without(at)
    feed_ignores(earlier, at, policy, viewer)
  } else {
    prove history.without(at) == earlier
  }
}

// Later events only add to the end of what an active viewer sees.
internal proof fn visible_only_grows(history: [Event], size: Int, policy: Policy, viewer: Viewer) {
  require 0 <= size <= history.size, not viewer.is_recused

  claim visible(history[..size], policy, viewer).is_prefix_of(visible(history, policy, viewer))

  if size < history.size {
    visible_only_grows(history[..history.size - 1], size, policy, viewer)
  }
}

// Who the other people are has no bearing on which events are shown.
internal proof fn visible_follows_swap(
  history: [Event],
  swap: Swap,
  policy: Policy,
  viewer: Viewer,
) {
  require swap.spares(viewer.party.person)

  claim visible(swap.events(history), policy, viewer)
    == swap.events(visible(history, policy, viewer))

  if viewer.is_recused {
    kept_follows_swap(history, swap, viewer.party)
  } else {
    feed_follows_swap(history, swap, policy, viewer.party)
  }
}

proof fn kept_follows_swap(history: [Event], swap: Swap, party: Party) {
  require swap.spares(party.person)

  claim kept_events(swap.events(history), party) == swap.events(kept_events(history, party))

  spec end = history.find_where(event => recuses(event, party))
  prove swap.events(history).find_where(event => recuses(event, party)) == end
  own_follows_swap(history[..end else history.size], swap, party)
}

proof fn own_follows_swap(history: [Event], swap: Swap, party: Party) {
  require swap.spares(party.person)

  claim swap.events(history).filter(event => event.involves(party))
    == swap.events(history.filter(event => event.involves(party)))

  if history.size > 0 { own_follows_swap(history[..history.size - 1], swap, party) }
}

proof fn feed_follows_swap(history: [Event], swap: Swap, policy: Policy, viewer: Party) {
  require swap.spares(viewer.person)

  spec real = state_after(history, policy, viewer)
  spec swapped = state_after(swap.events(history), policy, viewer)
  claim swapped.is_engaged == real.is_engaged and swapped.shown == swap.events(real.shown)
  claim swapped.waiting == swap.events(real.waiting) and swapped.sealed == swap.events(real.sealed)

  if history.last() is some(last) {
    earlier = history[..history.size - 1]
    feed_follows_swap(earlier, swap, policy, viewer)
    prove swap.events(history)[..earlier.size] == swap.events(earlier)
    prove policy.access(viewer, swap.event(last)) == policy.access(viewer, last)
  }
}

internal proof fn never_engaged(history: [Event], viewer: Party) {
  require viewer.role == :reviewer
  require every event in history { event.kind != :acceptance or event.by != viewer }

  claim not is_engaged(history, viewer)
  claim every at in 0..history.size { not is_engaged_since(history, at, viewer) }

  if history.size > 0 { never_engaged(history[..history.size - 1], viewer) }
}

internal proof fn editor_gets_all(history: [Event], policy: Policy, viewer: Party) {
  require viewer.role == :editor

  claim state_after(history, policy, viewer).shown == history
  claim state_after(history, policy, viewer).is_engaged

  if history.size > 0 { editor_gets_all(history[..history.size - 1], policy, viewer) }
}
