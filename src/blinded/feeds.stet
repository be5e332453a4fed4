// Picks the events that a viewer may see, in the order in which they became visible. An event that
// was held back joins the end when it's released, so nothing that was shown before it moves. A
// report is screened as it joins, so no later redaction or withholding can change it.
part proofs/feeds, proofs/sources, proofs/statuses, proofs/strays, proofs/twins, proofs/removals

import ./closed_texts { is_stray }
import ./events { Event, Kind, Party }
import ./policies { Access, Policy }
import ./proofs/swaps { Swap }
import ./repeats { RepeatFinder, are_copies, has_repeats, is_repeat }
import ./screenings { Screenings, last_screening, screened, screens }
import ./statuses { Status, next_status, status_by, status_of }
import ./viewers { Viewer, kept_after_recusal, kept_events, recuses }
import ./visibility {
  access_at, as_redacted, gets_status, has_declined, invites, is_due, is_engaged, is_engaged_since,
  is_withheld, may_see, releases, screening_of, settles_a_report,
}

// The status is the whole history's, so it's only for a viewer who may see every submission,
// revision and decision. Anyone else has none, since theirs would be false or betray a hidden
// event.
internal data Seen { events: List<Event>, status: Status? }

internal fn seen_by(history: [Event], policy: Policy, viewer: Viewer) -> Seen {
  claim result.events == visible(history, policy, viewer)
  claim result.status == visible_status(history, policy, viewer)

  if viewer.is_recused {
    return Seen { events: kept_after_recusal(history, viewer.party), status: none }
  }

  var feed = Feed { stance: if viewer.party.role == :reviewer { :undecided } else { :engaged } }
  for at in 0..history.size {
    // The feed has what the viewer would get if the history ended here.
    invariant feed.matches(history[..at], policy, viewer)

    feed.add(history, at, policy, viewer)
  }

  sees_decisions = viewer.party.role != :reviewer or policy.reviewers_see_decisions
  status = if feed.stance == :engaged and sees_decisions { status_of(history) } else { none }
  Seen { events: take feed.shown, status }
}

// What a reviewer has said about reviewing. They're undecided until they reply, and again if
// they're invited after declining. Authors and editors are always engaged.
type Stance = undecided | engaged | declined

// The stance after an event of this kind that's by or to the viewer.
table stance_after(stance: Stance, kind: Kind) -> Stance {
  _         | :acceptance => :engaged
  _         | :decline    => :declined
  :declined | :invitation => :undecided
  _         | _           => stance
}

// An event that can't be shown yet is kept as its position in the history.
type Feed {
  stance: Stance,
  shown: List<Event> = [],
  // These go out at once, unless the viewer has declined.
  submissions: List<HeldSubmission> = [],
  // These are held until the viewer is engaged.
  waiting: List<Int> = [],
  // These are held until a decision, and then wait along with it.
  sealed: List<Int> = [],
  screenings: Screenings = Screenings(),
  repeats: RepeatFinder = RepeatFinder(),
}

// If the viewer catches up with everything at once, this comes after that many of `waiting`.
data HeldSubmission { at: Int, waiting_ahead: Int }

// This runs for every event, so its steps are inline.
fn Feed.add(edit self, history: [Event], at: Int, policy: Policy, viewer: Viewer) {
  from history

  proved require 0 <= at < history.size, not viewer.is_recused
  proved require @matches(history[..at], policy, viewer)

  claim @matches(history[..at + 1], policy, viewer)

  proof visible_takes_a_step(history[..at + 1], policy, viewer)
  @screenings.add(history, at)
  access = @next_access(history, at, policy, viewer.party)
  if access == :denied { return }

  event = history[at]
  @route(history, at, access)
  prove in_turn(@waiting, @submissions)
    == places_after(history[..at], policy, viewer.party).waiting
      + newly_waiting(history[..at + 1], old @sealed, policy, viewer.party)

  if event.kind is :invitation | :acceptance | :decline and event.involves(viewer.party) {
    @stance = stance_after(@stance, event.kind)
  }

  match @stance {
    :declined => {}
    :undecided => @show_submissions(history[..at + 1])
    :engaged => @catch_up(history[..at + 1])
  }
}

// Moves on to the event at this position, and returns when the viewer is to get it. Editors get
// every report, and a writer gets their own. Nobody else gets a repeat.
inline fn Feed.next_access(
  edit self,
  history: [Event],
  at: Int,
  policy: Policy,
  viewer: Party,
) -> Access {
  from history

  proved require 0 <= at < history.size, viewer.role == :editor or @repeats.covers(history[..at])

  claim result == access_at(history, at, policy, viewer)
  claim viewer.role == :editor or @repeats.covers(history[..at + 1])

  event = history[at]
  if viewer.role != :editor and @repeats.next_is_repeat(history, at) and event.by != viewer {
    return :denied
  }

  policy.access(viewer, event)
}

inline fn Feed.route(edit self, history: [Event], at: Int, access: Access) {
  proved require 0 <= at < history.size

  match access {
    :denied => {}
    :direct => @shown.push(history[at])
    :unless_declined => @submissions.push(HeldSubmission { at, waiting_ahead: @waiting.size })
    :after_release => @sealed.push(at)
    :when_engaged => {
      if history[at].kind is :decision(_) { @waiting.append(replace(edit @sealed, [])) }
      @waiting.push(at)
    }
  }
}

// Someone who is invited needs the paper in order to answer. The other events go on waiting.
inline fn Feed.show_submissions(edit self, history: [Event]) {
  proved require is_sorted_out(history, @waiting, @submissions)

  spec held = in_turn(old @waiting, old @submissions)
  claim @shown == (old @shown) + all_screened(history, submissions_in(history, held))
  claim @waiting == others_in(history, held) and @submissions.size == 0

  proof turns_sort_out(history, @waiting, @submissions)
  for i, submission in @submissions {
    invariant @shown == (old @shown) + all_screened(history, @submissions[..i].map(one => one.at))

    @shown.push(history[submission.at])
  }

  @submissions.clear()
}

// Shows the waiting events, with each held submission in its place among them.
inline fn Feed.catch_up(edit self, history: [Event]) {
  proved require @screenings.covers(history), is_sorted_out(history, @waiting, @submissions)

  claim @shown == (old @shown) + all_screened(history, in_turn(old @waiting, old @submissions))
  claim @waiting.size == 0 and @submissions.size == 0

  var done = 0
  for i, submission in @submissions {
    invariant done == if i == 0 { 0 } else { @submissions[i - 1].waiting_ahead }
    invariant @shown
      == (old @shown) + all_screened(history, in_turn(@waiting[..done], @submissions[..i]))

    proof turn_is_next(history, @waiting[..submission.waiting_ahead], @submissions[..i], done)
    show(edit @shown, history, @waiting[done..submission.waiting_ahead], @screenings)
    @shown.push(history[submission.at])
    done = submission.waiting_ahead
  }

  proof turn_is_next(history, @waiting, @submissions, done)
  show(edit @shown, history, @waiting[done..], @screenings)
  @waiting.clear()
  @submissions.clear()
}

// Adds the events at these positions to a view, each as it's screened now.
fn show(edit shown: List<Event>, history: [Event], places: [Int], screenings: Screenings) {
  proved require screenings.covers(history), every at in places { 0 <= at < history.size }

  claim shown == (old shown) + all_screened(history, places)

  for at in places {
    if screenings.apply(history, at) is some(event) { shown.push(event) }
  }
}
