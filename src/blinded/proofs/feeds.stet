part of feeds

// The events that `seen_by` returns, in a form that the lemmas can take apart by induction.
internal spec fn visible(history: [Event], policy: Policy, viewer: Viewer) -> [Event] {
  claim result.size <= history.size

  if viewer.is_recused { return kept_events(history, viewer.party) }
  delivered(history, places_after(history, policy, viewer.party).shown, policy, viewer)
}

// What the viewer gets of the events at these positions.
spec fn delivered(history: [Event], places: [Int], policy: Policy, viewer: Viewer) -> [Event] {
  claim result.size <= places.size

  at = places.last() else return []
  earlier = delivered(history, places[..places.size - 1], policy, viewer)
  if not (0 <= at < history.size) or is_withheld(history, at, policy, viewer) { return earlier }
  earlier + [as_redacted(history, at, policy, viewer)]
}

// What someone gets who catches up with them now.
spec fn all_screened(history: [Event], places: [Int]) -> [Event] {
  at = places.last() else return []
  earlier = all_screened(history, places[..places.size - 1])
  if screened(history, at) is some(event) { earlier + [event] } else { earlier }
}

spec fn Feed.matches(self, history: [Event], policy: Policy, viewer: Viewer) -> Bool {
  places = places_after(history, policy, viewer.party)
  @is_engaged == is_engaged(history, viewer.party)
    and @has_declined == has_declined(history, viewer.party)
    and @shown == visible(history, policy, viewer)
    and @waiting == places.waiting
    and has_no_submission(history, @waiting, @searched)
    and @sealed == places.sealed
    and @screenings.covers(history)
    and (viewer.party.role == :editor or @repeats.covers(history))
}

spec fn is_submission(history: [Event], at: Int) -> Bool {
  0 <= at < history.size and history[at].kind == :submission
}

spec fn has_no_submission(history: [Event], places: [Int], end: Int) -> Bool {
  0 <= end <= places.size and every i in 0..end { not is_submission(history, places[i]) }
}

spec fn submissions_in(history: [Event], places: [Int]) -> [Int] {
  places.filter(at => is_submission(history, at))
}

spec fn others_in(history: [Event], places: [Int]) -> [Int] {
  places.filter(at => not is_submission(history, at))
}

proof fn nothing_to_send(history: [Event], places: [Int]) {
  require every at in places { not is_submission(history, at) }

  claim submissions_in(history, places).size == 0 and others_in(history, places) == places
}

proof fn waiting_is_sorted_out(earlier: [Event], history: [Event], policy: Policy, viewer: Viewer) {
  require earlier.is_prefix_of(history)

  spec places = places_after(earlier, policy, viewer.party)
  claim places.submissions == submissions_in(history, places.waiting)
  claim places.others == others_in(history, places.waiting)
  claim every at in places.sealed { not is_submission(history, at) }

  if earlier.size > 0 {
    waiting_is_sorted_out(earlier[..earlier.size - 1], history, policy, viewer)
    before = places_after(earlier[..earlier.size - 1], policy, viewer.party)
    nothing_to_send(history, before.sealed)
    nothing_to_send(history, before.others)
  }
}

// Once an event is due it stays so, and no later screening counts for it.
proof fn due_is_final(history: [Event], size: Int, at: Int, policy: Policy, viewer: Viewer) {
  require 0 <= at < size <= history.size, is_due(history[..size], at, policy, viewer)

  claim is_due(history, at, policy, viewer)
  claim screening_of(history, at, policy, viewer)
    == screening_of(history[..size], at, policy, viewer)

  if size < history.size {
    due_is_final(history[..history.size - 1], size, at, policy, viewer)
  }
}

// Until then, every screening of it counts, and so the last one wins.
proof fn last_screening_counts(history: [Event], at: Int, policy: Policy, viewer: Viewer) {
  require 0 <= at < history.size

  spec earlier = history[..history.size - 1]

  require at == earlier.size or not is_due(earlier, at, policy, viewer)

  claim screening_of(history, at, policy, viewer) == last_screening(history, at)

  if at < earlier.size { last_screening_counts(earlier, at, policy, viewer) }
}

proof fn delivered_is_final(
  history: [Event],
  size: Int,
  places: [Int],
  policy: Policy,
  viewer: Viewer,
) {
  require 0 <= size <= history.size
  require every at in places {
    0 <= at < size and is_due(history[..size], at, policy, viewer)
  }

  claim delivered(history, places, policy, viewer)
    == delivered(history[..size], places, policy, viewer)

  if places.last() is some(at) {
    due_is_final(history, size, at, policy, viewer)
    delivered_is_final(history, size, places[..places.size - 1], policy, viewer)
  }
}

proof fn delivered_is_screened(
  history: [Event],
  done: [Int],
  places: [Int],
  policy: Policy,
  viewer: Viewer,
) {
  require every at in places {
    0 <= at < history.size
      and (at == history.size - 1 or not is_due(history[..history.size - 1], at, policy, viewer))
  }

  claim delivered(history, done + places, policy, viewer)
    == delivered(history, done, policy, viewer) + all_screened(history, places)

  if places.last() is some(at) {
    rest = places[..places.size - 1]
    last_screening_counts(history, at, policy, viewer)
    delivered_is_screened(history, done, rest, policy, viewer)
    prove (done + places)[..done.size + rest.size] == done + rest
  }
}

// The last event adds itself if it's direct, and then whatever an engaged viewer was waiting for,
// or just the submissions if it's an invitation.
proof fn visible_takes_a_step(history: [Event], policy: Policy, viewer: Viewer) {
  require history.size > 0, not viewer.is_recused

  spec at = history.size - 1
  spec before = places_after(history[..at], policy, viewer.party)
  spec is_direct = access_at(history, at, policy, viewer.party) == :direct
  spec waiting = before.waiting + newly_waiting(history, before.sealed, policy, viewer.party)
  spec papers = if invites(history[at], viewer.party) { before.submissions } else { [] }
  spec joining = if is_engaged(history, viewer.party) { waiting } else { papers }
  spec own = if is_direct { [history[at]] } else { [] }
  claim visible(history, policy, viewer)
    == visible(history[..at], policy, viewer) + own + all_screened(history, joining)

  only_shown_are_due(history[..at], policy, viewer)
  delivered_is_final(history, at, before.shown, policy, viewer)
  spec done = if is_direct { before.shown + [at] } else { before.shown }
  prove delivered(history, done, policy, viewer) == visible(history[..at], policy, viewer) + own
  delivered_is_screened(history, done, joining, policy, viewer)
}

// Later events only add to the end of what an active viewer sees.
internal proof fn visible_only_grows(history: [Event], size: Int, policy: Policy, viewer: Viewer) {
  require 0 <= size <= history.size, not viewer.is_recused

  claim visible(history[..size], policy, viewer).is_prefix_of(visible(history, policy, viewer))

  if size < history.size {
    visible_only_grows(history[..history.size - 1], size, policy, viewer)
    visible_takes_a_step(history, policy, viewer)
  }
}

internal proof fn never_engaged(history: [Event], viewer: Party) {
  require viewer.role == :reviewer
  require every event in history { event.kind != :acceptance or event.by != viewer }

  claim not is_engaged(history, viewer)
  claim every at in 0..history.size { not is_engaged_since(history, at, viewer) }

  if history.size > 0 { never_engaged(history[..history.size - 1], viewer) }
}

internal proof fn stays_declined(history: [Event], declined_at: Int, viewer: Party) {
  require 0 <= declined_at < history.size
  require history[declined_at].kind == :decline, history[declined_at].by == viewer
  require every i in declined_at..history.size {
    not (history[i].kind is :invitation | :acceptance and history[i].involves(viewer))
  }

  claim has_declined(history, viewer) and not is_engaged(history, viewer)
  claim every at in declined_at..history.size { not is_engaged_since(history, at, viewer) }

  if declined_at < history.size - 1 {
    stays_declined(history[..history.size - 1], declined_at, viewer)
  }
}

// Authors and editors never hold up their own view.
internal proof fn only_reviewers_decline(history: [Event], viewer: Party) {
  require viewer.role != :reviewer

  claim is_engaged(history, viewer) and not has_declined(history, viewer)

  if history.size > 0 { only_reviewers_decline(history[..history.size - 1], viewer) }
}

internal proof fn editor_gets_all(history: [Event], policy: Policy, viewer: Viewer) {
  require viewer.party.role == :editor, not viewer.is_recused

  claim visible(history, policy, viewer) == history
  claim is_engaged(history, viewer.party)

  if history.size > 0 {
    editor_gets_all(history[..history.size - 1], policy, viewer)
    visible_takes_a_step(history, policy, viewer)
  }
}

internal proof fn authors_are_alike(
  history: [Event],
  at: Int,
  policy: Policy,
  one: Viewer,
  other: Viewer,
) {
  require 0 <= at < history.size, history[at].kind == :report
  require one.party.role == :author, other.party.role == :author
  require not one.is_recused, not other.is_recused

  claim is_due(history, at, policy, one) == is_due(history, at, policy, other)
  claim screening_of(history, at, policy, one) == screening_of(history, at, policy, other)

  if at < history.size - 1 {
    authors_are_alike(history[..history.size - 1], at, policy, one, other)
  }
}
