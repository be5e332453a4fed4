// Compares two histories of one length, which differ in their texts, ids or other people's names.
part of feeds

// Whether two histories are the same apart from texts and ids.
internal spec fn are_twins(one: [Event], other: [Event]) -> Bool {
  one.size == other.size and every at, event in one {
    twin = other[at]
    event.date == twin.date
      and event.kind == twin.kind
      and event.by == twin.by
      and event.to == twin.to
  }
}

// Whether two histories agree in all that decides when an event is due to this viewer.
internal spec fn run_alike(one: [Event], other: [Event], viewer: Party) -> Bool {
  one.size == other.size and every at, event in one {
    twin = other[at]
    event.kind == twin.kind
      and (event.by == viewer) == (twin.by == viewer)
      and (event.to == viewer) == (twin.to == viewer)
      and recuses(event, viewer) == recuses(twin, viewer)
      and every i in 0..at { are_copies(one[i], event) == are_copies(other[i], twin) }
  }
}

// Whether the same screenings apply to the event at this position in both.
internal spec fn match_alike(one: [Event], other: [Event], at: Int) -> Bool {
  0 <= at < one.size
    and one.size == other.size
    and every i in at + 1..one.size { screens(one[i], one[at]) == screens(other[i], other[at]) }
}

proof fn places_are_alike(one: [Event], other: [Event], policy: Policy, viewer: Party) {
  require run_alike(one, other, viewer)

  claim own_places(one, viewer) == own_places(other, viewer)
  claim is_engaged(one, viewer) == is_engaged(other, viewer)
  claim has_declined(one, viewer) == has_declined(other, viewer)
  claim places_after(one, policy, viewer) == places_after(other, policy, viewer)

  if one.size > 0 {
    at = one.size - 1
    places_are_alike(one[..at], other[..at], policy, viewer)
    prove policy.access(viewer, one[at]) == policy.access(viewer, other[at])
    prove is_repeat(one, at) == is_repeat(other, at)
    prove access_at(one, at, policy, viewer) == access_at(other, at, policy, viewer)
  }
}

proof fn due_is_alike(one: [Event], other: [Event], at: Int, policy: Policy, viewer: Viewer) {
  require run_alike(one, other, viewer.party), 0 <= at < one.size

  claim is_due(one, at, policy, viewer) == is_due(other, at, policy, viewer)

  if not viewer.is_recused {
    places_are_alike(one, other, policy, viewer.party)
    is_in_one_place(one, at, policy, viewer)
    is_in_one_place(other, at, policy, viewer)
  }
}

internal proof fn screening_is_alike(
  one: [Event],
  other: [Event],
  at: Int,
  policy: Policy,
  viewer: Viewer,
) {
  require run_alike(one, other, viewer.party), match_alike(one, other, at)

  claim screening_of(one, at, policy, viewer) == screening_of(other, at, policy, viewer)

  last = one.size - 1
  if at < last {
    due_is_alike(one[..last], other[..last], at, policy, viewer)
    screening_is_alike(one[..last], other[..last], at, policy, viewer)
  }
}

internal proof fn sources_are_alike(one: [Event], other: [Event], policy: Policy, viewer: Viewer) {
  require run_alike(one, other, viewer.party)
  require every at in 0..one.size {
    is_withheld(one, at, policy, viewer) == is_withheld(other, at, policy, viewer)
  }

  claim sources(one, policy, viewer) == sources(other, policy, viewer)

  party = viewer.party
  spec end = one.find_where(event => recuses(event, party))
  prove other.find_where(event => recuses(event, party)) == end
  places_are_alike(one, other, policy, party)
  if end is some(at) { places_are_alike(one[..at], other[..at], policy, party) }
  withheld_are_alike(one, other, places_after(one, policy, party).shown, policy, viewer)
}

proof fn withheld_are_alike(
  one: [Event],
  other: [Event],
  places: [Int],
  policy: Policy,
  viewer: Viewer,
) {
  require every at in places {
    is_withheld(one, at, policy, viewer) == is_withheld(other, at, policy, viewer)
  }

  claim not_withheld(one, places, policy, viewer) == not_withheld(other, places, policy, viewer)

  if places.size > 0 {
    withheld_are_alike(one, other, places[..places.size - 1], policy, viewer)
  }
}

// Who the other people are has no bearing on which events are shown, or on the status.
internal proof fn visible_follows_swap(
  history: [Event],
  swap: Swap,
  policy: Policy,
  viewer: Viewer,
) {
  require swap.spares(viewer.party.person)

  spec swapped = swap.events(history)
  claim visible(swapped, policy, viewer) == swap.events(visible(history, policy, viewer))
  claim visible_status(swapped, policy, viewer) == visible_status(history, policy, viewer)

  prove every at in 0..history.size {
    screening_of(history, at, policy, viewer) == screening_of(swapped, at, policy, viewer)
  } by {
    screening_is_alike(history, swapped, at, policy, viewer)
  }

  status_is_alike(history, swapped, policy, viewer)
  sources_are_alike(history, swapped, policy, viewer)
  sources_are_exact(history, policy, viewer)
  sources_are_exact(swapped, policy, viewer)
}
