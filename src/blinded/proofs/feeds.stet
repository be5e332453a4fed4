part of feeds

// The events that `seen_by` returns, in a form that the lemmas can take apart by induction.
internal spec fn visible(history: [Event], policy: Policy, viewer: Viewer) -> [Event] {
  claim result.size <= history.size

  if viewer.is_recused { return kept_events(history, viewer.party) }
  delivered(history, places_after(history, policy, viewer.party).shown, policy, viewer)
}

// What the viewer gets of the events at these positions.
spec fn delivered(history: [Event], places: [Int], policy: Policy, viewer: Viewer) -> [Event] {
  claim result.size <= places.size

  at = places.last() else return []
  earlier = delivered(history, places[..places.size - 1], policy, viewer)
  if not (0 <= at < history.size) or is_withheld(history, at, policy, viewer) { return earlier }
  earlier + [as_redacted(history, at, policy, viewer)]
}

// What someone gets who catches up with them now.
spec fn all_screened(history: [Event], places: [Int]) -> [Event] {
  at = places.last() else return []
  earlier = all_screened(history, places[..places.size - 1])
  if screened(history, at) is some(event) { earlier + [event] } else { earlier }
}

spec fn Feed.matches(self, history: [Event], policy: Policy, viewer: Viewer) -> Bool {
  places = places_after(history, policy, viewer.party)
  (@stance == :engaged) == is_engaged(history, viewer.party)
    and (@stance == :declined) == has_declined(history, viewer.party)
    and @shown == visible(history, policy, viewer)
    and is_sorted_out(history, @waiting, @submissions)
    and in_turn(@waiting, @submissions) == places.waiting
    and @sealed == places.sealed
    and (every at in @sealed { not is_submission(history, at) })
    and @screenings.covers(history)
    and (viewer.party.role == :editor or @repeats.covers(history))
}

// A feed's waiting events, with each held submission in its place among them.
spec fn in_turn(waiting: [Int], submissions: [HeldSubmission]) -> [Int] {
  last = submissions.last() else return waiting
  ahead = last.waiting_ahead
  if not (0 <= ahead <= waiting.size) { return [] }
  in_turn(waiting[..ahead], submissions[..submissions.size - 1]) + [last.at] + waiting[ahead..]
}

// Whether each event is in the right one of a feed's two lists, and the submissions are in order.
spec fn is_sorted_out(history: [Event], waiting: [Int], submissions: [HeldSubmission]) -> Bool {
  (every at in waiting { 0 <= at < history.size and not is_submission(history, at) })
    and every i, submission in submissions {
      is_submission(history, submission.at)
        and 0 <= submission.waiting_ahead <= waiting.size
        and every k in 0..i { submissions[k].waiting_ahead <= submission.waiting_ahead }
    }
}

spec fn is_submission(history: [Event], at: Int) -> Bool {
  0 <= at < history.size and history[at].kind == :submission
}

spec fn submissions_in(history: [Event], places: [Int]) -> [Int] {
  places.filter(at => is_submission(history, at))
}

spec fn others_in(history: [Event], places: [Int]) -> [Int] {
  places.filter(at => not is_submission(history, at))
}

proof fn none_is_a_submission(history: [Event], places: [Int]) {
  require every at in places { not is_submission(history, at) }

  claim submissions_in(history, places).size == 0 and others_in(history, places) == places
}

proof fn turns_sort_out(history: [Event], waiting: [Int], submissions: [HeldSubmission]) {
  require is_sorted_out(history, waiting, submissions)

  spec held = in_turn(waiting, submissions)
  claim submissions_in(history, held) == submissions.map(submission => submission.at)
  claim others_in(history, held) == waiting

  if submissions.last() is some(last) {
    turns_sort_out(history, waiting[..last.waiting_ahead], submissions[..submissions.size - 1])
    none_is_a_submission(history, waiting[last.waiting_ahead..])
  }
}

// The waiting events that no submission follows come last.
proof fn turn_is_next(history: [Event], waiting: [Int], submissions: [HeldSubmission], done: Int) {
  require 0 <= done <= waiting.size
  require if submissions.last() is some(last) { 0 <= last.waiting_ahead <= done }

  spec earlier = in_turn(waiting[..done], submissions)
  claim in_turn(waiting, submissions) == earlier + waiting[done..]
  claim all_screened(history, in_turn(waiting, submissions))
    == all_screened(history, earlier) + all_screened(history, waiting[done..])
}

// Once an event is due it stays so, and no later screening counts for it.
proof fn due_is_final(history: [Event], size: Int, at: Int, policy: Policy, viewer: Viewer) {
  require 0 <= at < size <= history.size, is_due(history[..size], at, policy, viewer)

  claim is_due(history, at, policy, viewer)
  claim screening_of(history, at, policy, viewer)
    == screening_of(history[..size], at, policy, viewer)

  if size < history.size {
    due_is_final(history[..history.size - 1], size, at, policy, viewer)
  }
}

// Until then, every screening of it counts, and so the last one wins.
proof fn last_screening_counts(history: [Event], at: Int, policy: Policy, viewer: Viewer) {
  require 0 <= at < history.size

  spec earlier = history[..history.size - 1]

  require at == earlier.size or not is_due(earlier, at, policy, viewer)

  claim screening_of(history, at, policy, viewer) == last_screening(history, at)

  if at < earlier.size { last_screening_counts(earlier, at, policy, viewer) }
}

proof fn delivered_is_final(
  history: [Event],
  size: Int,
  places: [Int],
  policy: Policy,
  viewer: Viewer,
) {
  require 0 <= size <= history.size
  require every at in places {
    0 <= at < size and is_due(history[..size], at, policy, viewer)
  }

  claim delivered(history, places, policy, viewer)
    == delivered(history[..size], places, policy, viewer)

  if places.last() is some(at) {
    due_is_final(history, size, at, policy, viewer)
    delivered_is_final(history, size, places[..places.size - 1], policy, viewer)
  }
}

proof fn delivered_is_screened(
  history: [Event],
  done: [Int],
  places: [Int],
  policy: Policy,
  viewer: Viewer,
) {
  require every at in places {
    0 <= at < history.size
      and (at == history.size - 1 or not is_due(history[..history.size - 1], at, policy, viewer))
  }

  claim delivered(history, done + places, policy, viewer)
    == delivered(history, done, policy, viewer) + all_screened(history, places)

  if places.last() is some(at) {
    rest = places[..places.size - 1]
    last_screening_counts(history, at, policy, viewer)
    delivered_is_screened(history, done, rest, policy, viewer)
    prove (done + places)[..done.size + rest.size] == done + rest
  }
}

// The last event adds itself if it's direct, and then whatever the viewer's stance lets through.
proof fn visible_takes_a_step(history: [Event], policy: Policy, viewer: Viewer) {
  require history.size > 0, not viewer.is_recused

  spec at = history.size - 1
  spec before = places_after(history[..at], policy, viewer.party)
  spec is_direct = access_at(history, at, policy, viewer.party) == :direct
  spec waiting = before.waiting + newly_waiting(history, before.sealed, policy, viewer.party)
  spec joining = let_through(history, waiting, viewer.party)
  spec own = if is_direct { [history[at]] } else { [] }
  claim visible(history, policy, viewer)
    == visible(history[..at], policy, viewer) + own + all_screened(history, joining)

  only_shown_are_due(history[..at], policy, viewer)
  delivered_is_final(history, at, before.shown, policy, viewer)
  spec done = if is_direct { before.shown + [at] } else { before.shown }
  prove delivered(history, done, policy, viewer) == visible(history[..at], policy, viewer) + own
  delivered_is_screened(history, done, joining, policy, viewer)
}

// Later events only add to the end of what an active viewer sees.
internal proof fn visible_only_grows(history: [Event], size: Int, policy: Policy, viewer: Viewer) {
  require 0 <= size <= history.size, not viewer.is_recused

  claim visible(history[..size], policy, viewer).is_prefix_of(visible(history, policy, viewer))

  if size < history.size {
    visible_only_grows(history[..history.size - 1], size, policy, viewer)
    visible_takes_a_step(history, policy, viewer)
  }
}

internal proof fn never_engaged(history: [Event], viewer: Party) {
  require viewer.role == :reviewer
  require every event in history { event.kind != :acceptance or event.by != viewer }

  claim not is_engaged(history, viewer)
  claim every at in 0..history.size { not is_engaged_since(history, at, viewer) }

  if history.size > 0 { never_engaged(history[..history.size - 1], viewer) }
}

internal proof fn stays_declined(history: [Event], declined_at: Int, viewer: Party) {
  require 0 <= declined_at < history.size
  require history[declined_at].kind == :decline, history[declined_at].by == viewer
  require every i in declined_at..history.size {
    not (history[i].kind is :invitation | :acceptance and history[i].involves(viewer))
  }

  claim has_declined(history, viewer) and not is_engaged(history, viewer)
  claim every at in declined_at..history.size { not is_engaged_since(history, at, viewer) }

  if declined_at < history.size - 1 {
    stays_declined(history[..history.size - 1], declined_at, viewer)
  }
}

internal proof fn editor_gets_all(history: [Event], policy: Policy, viewer: Viewer) {
  require viewer.party.role == :editor, not viewer.is_recused

  claim visible(history, policy, viewer) == history
  claim is_engaged(history, viewer.party)

  if history.size > 0 {
    editor_gets_all(history[..history.size - 1], policy, viewer)
    visible_takes_a_step(history, policy, viewer)
  }
}

internal proof fn authors_are_alike(
  history: [Event],
  at: Int,
  policy: Policy,
  one: Viewer,
  other: Viewer,
) {
  require 0 <= at < history.size, history[at].kind == :report
  require one.party.role == :author, other.party.role == :author
  require not one.is_recused, not other.is_recused

  claim is_due(history, at, policy, one) == is_due(history, at, policy, other)
  claim screening_of(history, at, policy, one) == screening_of(history, at, policy, other)

  if at < history.size - 1 {
    authors_are_alike(history[..history.size - 1], at, policy, one, other)
  }
}
