// Picks the events that a viewer may see, in the order in which they became visible. An event that
// was held back joins the end when it's released, so nothing that was shown before it moves.
part proofs/feeds, proofs/sources

import ./events { Event, Party }
import ./policies { Policy }
import ./proofs/letters { differ_only_in_letters }
import ./proofs/swaps { Swap }
import ./viewers { Viewer, kept_after_recusal, kept_events, recuses }

internal fn visible_events(history: [Event], policy: Policy, viewer: Viewer) -> List<Event> {
  claim result == visible(history, policy, viewer)

  if viewer.is_recused { return kept_after_recusal(history, viewer.party) }

  var feed = Feed { is_engaged: viewer.party.role != :reviewer }
  for at, event in history {
    invariant feed.matches(state_after(history[..at], policy, viewer.party))

    feed.add(event, policy, viewer.party)
  }

  take feed.shown
}

type Feed {
  is_engaged: Bool,
  shown: List<Event> = [],
  // These are held until the viewer is engaged.
  waiting: List<Event> = [],
  // These are held until a decision, and then wait along with it.
  sealed: List<Event> = [],
}

fn Feed.add(edit self, event: Event, policy: Policy, viewer: Party) {
  claim every state: State {
    if (old self).matches(state) { @matches(next_state(state, event, policy, viewer)) }
  }

  match policy.access(viewer, event) {
    :denied => return
    :direct => @shown.push(event)
    :after_release => @sealed.push(event)
    :when_engaged => {
      if event.kind is :decision(_) { @waiting.append(replace(edit @sealed, [])) }
      @waiting.push(event)
    }
  }

  if event.by == viewer and event.kind == :acceptance { @is_engaged = true }
  if event.by == viewer and event.kind == :decline { @is_engaged = false }
  if @is_engaged { @shown.append(replace(edit @waiting, [])) }
}

// Whether the viewer may see the event at this position. The guarantees are stated in these terms.
internal spec fn may_see(history: [Event], at: Int, policy: Policy, viewer: Viewer) -> Bool {
  require 0 <= at < history.size

  party = viewer.party
  if viewer.is_recused {
    is_in_time = every i in 0..at { not recuses(history[i], party) }
    return is_in_time and (history[at].involves(party) or recuses(history[at], party))
  }

  match policy.access(party, history[at]) {
    :denied => false
    :direct => true
    :when_engaged => is_engaged_since(history, at, party)
    :after_release => any i in at + 1..history.size {
      releases(history[i], policy, party) and is_engaged_since(history, i, party)
    }
  }
}

spec fn releases(event: Event, policy: Policy, viewer: Party) -> Bool {
  event.kind is :decision(_) and policy.access(viewer, event) == :when_engaged
}

// Whether the viewer was engaged just after this position, or at any time since.
spec fn is_engaged_since(history: [Event], at: Int, viewer: Party) -> Bool {
  if history.size == 0 or history.size <= at { return false }
  is_engaged(history, viewer) or is_engaged_since(history[..history.size - 1], at, viewer)
}

spec fn is_engaged(history: [Event], viewer: Party) -> Bool {
  last = history.last() else return viewer.role != :reviewer
  if last.by == viewer and last.kind == :acceptance { return true }
  if last.by == viewer and last.kind == :decline { return false }
  is_engaged(history[..history.size - 1], viewer)
}
