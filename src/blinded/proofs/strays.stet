// `blind` judges whether a screening applies to a report from the viewer's events alone. These
// lemmas show that the whole history would give the same answer.
part of feeds

internal proof fn strays_are_exact(history: [Event], policy: Policy, viewer: Viewer) {
  spec places = sources(history, policy, viewer)
  spec events = visible(history, policy, viewer)
  claim every i, at in places {
    is_stray(events, i, viewer.party) == is_stray(history, at, viewer.party)
  } by {
    stray_is_exact(history, i, policy, viewer)
  }
}

proof fn stray_is_exact(history: [Event], i: Int, policy: Policy, viewer: Viewer) {
  spec places = sources(history, policy, viewer)
  spec events = visible(history, policy, viewer)

  require 0 <= i < places.size

  claim is_stray(events, i, viewer.party) == is_stray(history, places[i], viewer.party)

  sources_are_exact(history, policy, viewer)
  sources_keep_order(history, policy, viewer)
  at = places[i]
  if history[at].to == viewer.party {
    if history[..at].find_where(event => screens(history[at], event)) is some(report) {
      prove may_see(history, report, policy, viewer)
      prove places.find(report) is some(k) and k < i and screens(events[i], events[k])
    }
  }
}

// Whether all that comes before one of the viewer's own events was recorded before it.
spec fn keeps_order(history: [Event], places: [Int], viewer: Party) -> Bool {
  every i, at in places {
    if involves_at(history, at, viewer) {
      every k in 0..i { places[k] < at }
    }
  }
}

spec fn involves_at(history: [Event], at: Int, viewer: Party) -> Bool {
  0 <= at < history.size and history[at].involves(viewer)
}

proof fn sources_keep_order(history: [Event], policy: Policy, viewer: Viewer) {
  claim keeps_order(history, sources(history, policy, viewer), viewer.party)

  if viewer.is_recused {
    end = history.find_where(event => recuses(event, viewer.party)) else history.size
    own_places_rise(history[..end], viewer.party)
  } else {
    shown_keep_order(history, policy, viewer.party)
  }
}

proof fn own_places_rise(history: [Event], viewer: Party) {
  spec places = own_places(history, viewer)
  claim every i, at in places {
    at < history.size and every k in 0..i { places[k] < at }
  }

  if history.size > 0 { own_places_rise(history[..history.size - 1], viewer) }
}

// None of the viewer's own events is ever held back.
proof fn shown_keep_order(history: [Event], policy: Policy, viewer: Party) {
  spec places = places_after(history, policy, viewer)
  claim keeps_order(history, places.shown, viewer)
  claim every at in places.waiting { not involves_at(history, at, viewer) }
  claim every at in places.sealed { not involves_at(history, at, viewer) }

  if history.size > 0 {
    shown_keep_order(history[..history.size - 1], policy, viewer)
  }
}
