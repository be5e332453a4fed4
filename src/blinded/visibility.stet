// The terms in which the claims say what a viewer may see. Each goes by the whole history, and none
// is ever run. feeds.stet works out the same in one pass, and mustn't share any of them.
import ./events { Event, Party }
import ./policies { Access, Policy }
import ./repeats { is_repeat }
import ./screenings { screens }
import ./viewers { Viewer, recuses }

// Whether the viewer may see the event at this position.
internal spec fn may_see(history: [Event], at: Int, policy: Policy, viewer: Viewer) -> Bool {
  require 0 <= at < history.size

  is_due(history, at, policy, viewer) and not is_withheld(history, at, policy, viewer)
}

internal spec fn is_withheld(history: [Event], at: Int, policy: Policy, viewer: Viewer) -> Bool {
  screening_of(history, at, policy, viewer) is some(i) and history[i].kind == :withholding
}

// The event at this position, with the text of the redaction that counts for this viewer, if any.
internal spec fn as_redacted(history: [Event], at: Int, policy: Policy, viewer: Viewer) -> Event {
  require 0 <= at < history.size

  match screening_of(history, at, policy, viewer) {
    some(i) if history[i].kind == :redaction => Event { ..history[at], text: history[i].text }
    else => history[at]
  }
}

// Whether the viewer's pages say where the paper stands.
internal spec fn gets_status(history: [Event], policy: Policy, viewer: Viewer) -> Bool {
  not viewer.is_recused
    and if viewer.party.role == :reviewer {
      policy.reviewers_see_decisions and is_engaged(history, viewer.party)
    }
}

// Whether this is the screening that counts for a report that's due to the viewer.
internal spec fn settles_a_report(
  history: [Event],
  at: Int,
  policy: Policy,
  viewer: Viewer,
) -> Bool {
  any i in 0..history.size {
    screening_of(history, i, policy, viewer) == at and is_due(history, i, policy, viewer)
  }
}

// The position of the screening that counts for the event at this one. It's the last that was
// recorded before the event was due. Editors and its writer have a report at once, so none counts.
internal spec fn screening_of(history: [Event], at: Int, policy: Policy, viewer: Viewer) -> Int? {
  claim if result is some(i) {
    0 <= at < i < history.size and screens(history[i], history[at])
  }

  claim if result is some(i) { not is_due(history[..i], at, policy, viewer) }
  claim every i, event in history {
    if 0 <= at < i
        and screens(event, history[at])
        and not is_due(history[..i], at, policy, viewer) {
      result is some(last) and i <= last
    }
  }

  last = history.size - 1
  if not (0 <= at < last) { return none }
  if screens(history[last], history[at]) and not is_due(history[..last], at, policy, viewer) {
    return last
  }

  screening_of(history[..last], at, policy, viewer)
}

// Whether the event at this position has joined the view, or would have if it weren't withheld.
internal spec fn is_due(history: [Event], at: Int, policy: Policy, viewer: Viewer) -> Bool {
  require 0 <= at < history.size

  party = viewer.party
  if viewer.is_recused {
    is_in_time = every i in 0..at { not recuses(history[i], party) }
    return is_in_time and (history[at].involves(party) or recuses(history[at], party))
  }

  match access_at(history, at, policy, party) {
    :denied => false
    :direct => true
    :unless_declined => not has_declined(history[..at], party)
      or is_engaged_since(history, at, party)
      or any i in at + 1..history.size { invites(history[i], party) }
    :when_engaged => is_engaged_since(history, at, party)
    :after_release => any i in at + 1..history.size {
      releases(history[i], policy, party) and is_engaged_since(history, i, party)
    }
  }
}

// The policy's access, except that only editors and its writer get a repeat.
internal spec fn access_at(history: [Event], at: Int, policy: Policy, viewer: Party) -> Access {
  require 0 <= at < history.size

  event = history[at]
  if is_repeat(history, at) and viewer.role != :editor and event.by != viewer { return :denied }
  policy.access(viewer, event)
}

// Whether the viewer has declined, with no invitation or acceptance since.
internal spec fn has_declined(history: [Event], viewer: Party) -> Bool {
  claim if result { not is_engaged(history, viewer) }

  last = history.last() else return false
  if last.by == viewer and last.kind == :decline { return true }
  if invites(last, viewer) or (last.by == viewer and last.kind == :acceptance) { return false }
  has_declined(history[..history.size - 1], viewer)
}

internal spec fn invites(event: Event, viewer: Party) -> Bool {
  event.kind == :invitation and event.to == viewer
}

internal spec fn releases(event: Event, policy: Policy, viewer: Party) -> Bool {
  event.kind is :decision(_) and policy.access(viewer, event) == :when_engaged
}

// Whether the viewer was engaged just after this position, or at any time since.
internal spec fn is_engaged_since(history: [Event], at: Int, viewer: Party) -> Bool {
  if history.size == 0 or history.size <= at { return false }
  is_engaged(history, viewer) or is_engaged_since(history[..history.size - 1], at, viewer)
}

internal spec fn is_engaged(history: [Event], viewer: Party) -> Bool {
  last = history.last() else return viewer.role != :reviewer
  if last.by == viewer and last.kind == :acceptance { return true }
  if last.by == viewer and last.kind == :decline { return false }
  is_engaged(history[..history.size - 1], viewer)
}
