// Picks the events that a viewer may see, in the order in which they became visible. An event that
// was held back joins the end when it's released, so nothing that was shown before it moves. A
// report is screened as it joins, so no later redaction or withholding can change it.
part proofs/feeds, proofs/sources, proofs/statuses, proofs/strays, proofs/twins, proofs/removals

import ./closed_texts { is_stray }
import ./events { Event, Party }
import ./policies { Policy }
import ./proofs/swaps { Swap }
import ./repeats { RepeatFinder, are_copies, is_repeat, has_repeats }
import ./screenings { Screenings, last_screening, screened, screens }
import ./statuses { Status, next_status, status_by, status_of }
import ./viewers { Viewer, kept_after_recusal, kept_events, recuses }
import ./visibility {
  access_at, as_redacted, gets_status, has_declined, invites, is_due, is_engaged, is_engaged_since,
  is_withheld, may_see, releases, screening_of, settles_a_report, status_seen,
}

// The status is the whole history's, so it's only for a viewer who may see every submission,
// revision and decision. Anyone else has none, since theirs would be false or betray a hidden
// event.
internal data Seen { events: List<Event>, status: Status? }

internal fn seen_by(history: [Event], policy: Policy, viewer: Viewer) -> Seen {
  claim result.events == visible(history, policy, viewer)
  claim result.status == visible_status(history, policy, viewer)

  if viewer.is_recused {
    return Seen { events: kept_after_recusal(history, viewer.party), status: none }
  }

  var feed = Feed { is_engaged: viewer.party.role != :reviewer }
  for at in 0..history.size {
    // The feed has what the viewer would get if the history ended here.
    invariant feed.matches(history[..at], policy, viewer)

    feed.add(history, at, policy, viewer)
  }

  sees_decisions = viewer.party.role != :reviewer or policy.reviewers_see_decisions
  status = if feed.is_engaged and sees_decisions { status_of(history) } else { none }
  Seen { events: take feed.shown, status }
}

type Feed {
  is_engaged: Bool,
  // From a decline until the next invitation or acceptance, submissions wait as well.
  has_declined: Bool = false,
  shown: List<Event> = [],
  // The events at these positions are held until the viewer is engaged.
  waiting: List<Int> = [],
  // This many at the start of `waiting` aren't submissions, so no invitation has to look at them.
  searched: Int = 0,
  // These are held until a decision, and then wait along with it.
  sealed: List<Int> = [],
  screenings: Screenings = Screenings(),
  repeats: RepeatFinder = RepeatFinder(),
}

fn Feed.add(edit self, history: [Event], at: Int, policy: Policy, viewer: Viewer) {
  from history

  proved require 0 <= at < history.size, not viewer.is_recused
  proved require @matches(history[..at], policy, viewer)

  claim @matches(history[..at + 1], policy, viewer)

  proof visible_takes_a_step(history[..at + 1], policy, viewer)
  proof waiting_is_sorted_out(history[..at], history[..at + 1], policy, viewer)
  event = history[at]
  @screenings.add(history, at)

  // Editors get every report, and a writer gets their own. Nobody else gets a repeat.
  if viewer.party.role != :editor {
    if @repeats.next_is_repeat(history, at) and event.by != viewer.party { return }
  }

  match policy.access(viewer.party, event) {
    :denied => return
    :direct if event.kind == :submission and @has_declined => @waiting.push(at)
    :direct => @shown.push(event)
    :after_release => @sealed.push(at)
    :when_engaged => {
      if event.kind is :decision(_) { @waiting.append(replace(edit @sealed, [])) }
      @waiting.push(at)
    }
  }

  if event.to == viewer.party and event.kind == :invitation {
    @has_declined = false
    @send_submissions(history[..at + 1])
  }

  if event.by == viewer.party and event.kind is :acceptance | :decline {
    @is_engaged = event.kind == :acceptance
    @has_declined = event.kind == :decline
  }

  if @is_engaged { @catch_up(history[..at + 1]) }
}

// Someone who is invited needs the paper in order to answer. The other events go on waiting.
fn Feed.send_submissions(edit self, history: [Event]) {
  proved require every at in @waiting { 0 <= at < history.size }
  proved require has_no_submission(history, @waiting, @searched)

  spec held = old @waiting
  spec sent = old @shown
  claim @shown == sent + all_screened(history, submissions_in(history, held))
  claim @waiting == others_in(history, held) and has_no_submission(history, @waiting, @searched)

  proof nothing_to_send(history, held[..@searched])
  for i, at in @waiting.split_off(@searched) {
    invariant @shown == sent + all_screened(history, submissions_in(history, held[..@searched + i]))
    invariant @waiting == others_in(history, held[..@searched + i])

    if history[at].kind == :submission { @shown.push(history[at]) } else { @waiting.push(at) }
  }

  @searched = @waiting.size
}

fn Feed.catch_up(edit self, history: [Event]) {
  proved require @screenings.covers(history), every at in @waiting { 0 <= at < history.size }

  claim @shown == (old @shown) + all_screened(history, old @waiting) and @waiting.size == 0
  claim @searched == 0

  for at in @waiting {
    if @screenings.apply(history, at) is some(event) { @shown.push(event) }
  }

  @waiting.clear()
  @searched = 0
}
