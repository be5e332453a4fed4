part of feeds

// What `visible_events` returns, in a form that the lemmas can take apart by induction.
internal spec fn visible(history: [Event], policy: Policy, viewer: Viewer) -> [Event] {
  if viewer.is_recused { return kept_events(history, viewer.party) }
  state_after(history, policy, viewer.party).shown
}

spec data State { is_engaged: Bool, shown: List<Event>, waiting: List<Event>, sealed: List<Event> }

spec fn Feed.matches(self, state: State) -> Bool {
  @is_engaged == state.is_engaged
    and @shown == state.shown
    and @waiting == state.waiting
    and @sealed == state.sealed
}

spec fn state_after(history: [Event], policy: Policy, viewer: Party) -> State {
  claim result.is_engaged == is_engaged(history, viewer)
  claim if result.is_engaged { result.waiting.size == 0 }

  last = history.last()
    else return State { is_engaged: viewer.role != :reviewer, shown: [], waiting: [], sealed: [] }

  next_state(state_after(history[..history.size - 1], policy, viewer), last, policy, viewer)
}

spec fn next_state(state: State, event: Event, policy: Policy, viewer: Party) -> State {
  access = policy.access(viewer, event)
  if access == :denied { return state }

  is_release = releases(event, policy, viewer)
  shown = if access == :direct { state.shown + [event] } else { state.shown }
  released = if is_release { state.waiting + state.sealed } else { state.waiting }
  waiting = if access == :when_engaged { released + [event] } else { released }
  held = if access == :after_release { state.sealed + [event] } else { state.sealed }
  sealed = if is_release { [] } else { held }
  is_reply = event.by == viewer and event.kind is :acceptance | :decline
  if (if is_reply { event.kind == :acceptance } else { state.is_engaged }) {
    State { is_engaged: true, shown: shown + waiting, waiting: [], sealed }
  } else {
    State { is_engaged: false, shown, waiting, sealed }
  }
}
