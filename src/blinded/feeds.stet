// Picks the events that a viewer may see, in the order in which they became visible. An event that
// was held back joins the end when it's released, so nothing that was shown before it moves. A
// report is screened as it joins, so no later redaction or withholding can change it.
part proofs/feeds, proofs/sources, proofs/statuses, proofs/strays, proofs/twins, proofs/removals

import ./closed_texts { is_stray }
import ./events { Event, Party }
import ./policies { Access, Policy }
import ./proofs/swaps { Swap }
import ./repeats { RepeatFinder, are_copies, is_repeat, has_repeats }
import ./screenings { Screenings, last_screening, screened, screens }
import ./statuses { Status, next_status, status_by, status_of }
import ./viewers { Viewer, kept_after_recusal, kept_events, recuses }

// The status is the whole history's, so it's only for a viewer who may see every submission,
// revision and decision. Anyone else has none, since theirs would be false or betray a hidden
// event.
internal data Seen { events: List<Event>, status: Status? }

internal fn seen_by(history: [Event], policy: Policy, viewer: Viewer) -> Seen {
  claim result.events == visible(history, policy, viewer)
  claim result.status == visible_status(history, policy, viewer)

  if viewer.is_recused {
    return Seen { events: kept_after_recusal(history, viewer.party), status: none }
  }

  var feed = Feed { is_engaged: viewer.party.role != :reviewer }
  for at in 0..history.size {
    // The feed has what the viewer would get if the history ended here.
    invariant feed.matches(history[..at], policy, viewer)

    feed.add(history, at, policy, viewer)
  }

  sees_decisions = viewer.party.role != :reviewer or policy.reviewers_see_decisions
  status = if feed.is_engaged and sees_decisions { status_of(history) } else { none }
  Seen { events: take feed.shown, status }
}

type Feed {
  is_engaged: Bool,
  // From a decline until the next invitation or acceptance, submissions wait as well.
  has_declined: Bool = false,
  shown: List<Event> = [],
  // The events at these positions are held until the viewer is engaged.
  waiting: List<Int> = [],
  // This many at the start of `waiting` aren't submissions, so no invitation has to look at them.
  searched: Int = 0,
  // These are held until a decision, and then wait along with it.
  sealed: List<Int> = [],
  screenings: Screenings = Screenings(),
  repeats: RepeatFinder = RepeatFinder(),
}

fn Feed.add(edit self, history: [Event], at: Int, policy: Policy, viewer: Viewer) {
  from history

  proved require 0 <= at < history.size, not viewer.is_recused
  proved require @matches(history[..at], policy, viewer)

  claim @matches(history[..at + 1], policy, viewer)

  proof visible_takes_a_step(history[..at + 1], policy, viewer)
  proof waiting_is_sorted_out(history[..at], history[..at + 1], policy, viewer)
  event = history[at]
  @screenings.add(history, at)

  // Editors get every report, and a writer gets their own. Nobody else gets a repeat.
  if viewer.party.role != :editor {
    if @repeats.next_is_repeat(history, at) and event.by != viewer.party { return }
  }

  match policy.access(viewer.party, event) {
    :denied => return
    :direct if event.kind == :submission and @has_declined => @waiting.push(at)
    :direct => @shown.push(event)
    :after_release => @sealed.push(at)
    :when_engaged => {
      if event.kind is :decision(_) { @waiting.append(replace(edit @sealed, [])) }
      @waiting.push(at)
    }
  }

  if event.to == viewer.party and event.kind == :invitation {
    @has_declined = false
    @send_submissions(history[..at + 1])
  }

  if event.by == viewer.party and event.kind is :acceptance | :decline {
    @is_engaged = event.kind == :acceptance
    @has_declined = event.kind == :decline
  }

  if @is_engaged { @catch_up(history[..at + 1]) }
}

// Someone who is invited needs the paper in order to answer. The other events go on waiting.
fn Feed.send_submissions(edit self, history: [Event]) {
  proved require every at in @waiting { 0 <= at < history.size }
  proved require has_no_submission(history, @waiting, @searched)

  spec held = old @waiting
  spec sent = old @shown
  claim @shown == sent + all_screened(history, submissions_in(history, held))
  claim @waiting == others_in(history, held) and has_no_submission(history, @waiting, @searched)

  proof nothing_to_send(history, held[..@searched])
  for i, at in @waiting.split_off(@searched) {
    invariant @shown == sent + all_screened(history, submissions_in(history, held[..@searched + i]))
    invariant @waiting == others_in(history, held[..@searched + i])

    if history[at].kind == :submission { @shown.push(history[at]) } else { @waiting.push(at) }
  }

  @searched = @waiting.size
}

fn Feed.catch_up(edit self, history: [Event]) {
  proved require @screenings.covers(history), every at in @waiting { 0 <= at < history.size }

  claim @shown == (old @shown) + all_screened(history, old @waiting) and @waiting.size == 0
  claim @searched == 0

  for at in @waiting {
    if @screenings.apply(history, at) is some(event) { @shown.push(event) }
  }

  @waiting.clear()
  @searched = 0
}

// Whether the viewer may see the event at this position. The guarantees are stated in these terms.
internal spec fn may_see(history: [Event], at: Int, policy: Policy, viewer: Viewer) -> Bool {
  require 0 <= at < history.size

  is_due(history, at, policy, viewer) and not is_withheld(history, at, policy, viewer)
}

internal spec fn is_withheld(history: [Event], at: Int, policy: Policy, viewer: Viewer) -> Bool {
  screening_of(history, at, policy, viewer) is some(i) and history[i].kind == :withholding
}

// The event at this position, with the text of the redaction that counts for this viewer, if any.
internal spec fn as_redacted(history: [Event], at: Int, policy: Policy, viewer: Viewer) -> Event {
  require 0 <= at < history.size

  match screening_of(history, at, policy, viewer) {
    some(i) if history[i].kind == :redaction => Event { ..history[at], text: history[i].text }
    else => history[at]
  }
}

// Whether the viewer's pages say where the paper stands.
internal spec fn gets_status(history: [Event], policy: Policy, viewer: Viewer) -> Bool {
  not viewer.is_recused
    and if viewer.party.role == :reviewer {
      policy.reviewers_see_decisions and is_engaged(history, viewer.party)
    }
}

// The status by those of the events before `end` that the viewer may see, in their recorded order.
internal spec fn status_seen(
  history: [Event],
  end: Int,
  policy: Policy,
  viewer: Viewer,
) -> Status? {
  if not (0 < end <= history.size) { return none }
  at = end - 1
  before = status_seen(history, at, policy, viewer)
  if may_see(history, at, policy, viewer) { next_status(before, history[at].kind) } else { before }
}

// Whether this is the screening that counts for a report that's due to the viewer.
internal spec fn settles_a_report(
  history: [Event],
  at: Int,
  policy: Policy,
  viewer: Viewer,
) -> Bool {
  any i in 0..history.size {
    screening_of(history, i, policy, viewer) == at and is_due(history, i, policy, viewer)
  }
}

// The position of the screening that counts for the event at this one. It's the last that was
// recorded before the event was due. Editors and its writer have a report at once, so none counts.
internal spec fn screening_of(history: [Event], at: Int, policy: Policy, viewer: Viewer) -> Int? {
  claim if result is some(i) {
    0 <= at < i < history.size and screens(history[i], history[at])
  }

  claim if result is some(i) { not is_due(history[..i], at, policy, viewer) }
  claim every i, event in history {
    if 0 <= at < i
        and screens(event, history[at])
        and not is_due(history[..i], at, policy, viewer) {
      result is some(last) and i <= last
    }
  }

  last = history.size - 1
  if not (0 <= at < last) { return none }
  if screens(history[last], history[at]) and not is_due(history[..last], at, policy, viewer) {
    return last
  }

  screening_of(history[..last], at, policy, viewer)
}

// Whether the event at this position has joined the view, or would have if it weren't withheld.
internal spec fn is_due(history: [Event], at: Int, policy: Policy, viewer: Viewer) -> Bool {
  require 0 <= at < history.size

  party = viewer.party
  if viewer.is_recused {
    is_in_time = every i in 0..at { not recuses(history[i], party) }
    return is_in_time and (history[at].involves(party) or recuses(history[at], party))
  }

  match access_at(history, at, policy, party) {
    :denied => false
    :direct => true
    :when_engaged => is_engaged_since(history, at, party)
      or (history[at].kind == :submission
        and any i in at + 1..history.size { invites(history[i], party) })
    :after_release => any i in at + 1..history.size {
      releases(history[i], policy, party) and is_engaged_since(history, i, party)
    }
  }
}

// The policy's access, less what the earlier events rule out. Only editors and its writer get a
// repeat, and a submission is held from a reviewer who has declined.
spec fn access_at(history: [Event], at: Int, policy: Policy, viewer: Party) -> Access {
  require 0 <= at < history.size

  event = history[at]
  if is_repeat(history, at) and viewer.role != :editor and event.by != viewer { return :denied }
  if event.kind == :submission and has_declined(history[..at], viewer) { return :when_engaged }
  policy.access(viewer, event)
}

// Whether the viewer has declined, with no invitation or acceptance since.
spec fn has_declined(history: [Event], viewer: Party) -> Bool {
  last = history.last() else return false
  if last.by == viewer and last.kind == :decline { return true }
  if invites(last, viewer) or (last.by == viewer and last.kind == :acceptance) { return false }
  has_declined(history[..history.size - 1], viewer)
}

spec fn invites(event: Event, viewer: Party) -> Bool {
  event.kind == :invitation and event.to == viewer
}

spec fn releases(event: Event, policy: Policy, viewer: Party) -> Bool {
  event.kind is :decision(_) and policy.access(viewer, event) == :when_engaged
}

// Whether the viewer was engaged just after this position, or at any time since.
spec fn is_engaged_since(history: [Event], at: Int, viewer: Party) -> Bool {
  if history.size == 0 or history.size <= at { return false }
  is_engaged(history, viewer) or is_engaged_since(history[..history.size - 1], at, viewer)
}

spec fn is_engaged(history: [Event], viewer: Party) -> Bool {
  last = history.last() else return viewer.role != :reviewer
  if last.by == viewer and last.kind == :acceptance { return true }
  if last.by == viewer and last.kind == :decline { return false }
  is_engaged(history[..history.size - 1], viewer)
}
