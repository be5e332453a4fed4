// The claims behind "Hidden things leave no trace" in README.md. One of `page`'s own says which ids
// and warnings an editor gets.
part of views

// INDEPENDENT OF THE LIBRARY'S RULES

// Until a decision follows it, a report that the policy holds back might as well not exist.
pub proof fn no_report_is_read_early(
  history: [Event],
  at: Int,
  purged: [Event],
  policy: Policy,
  person: Person,
  after: Marker?,
  size: PageSize,
) {
  require 0 <= at < history.size, purged == history.without(at)
  require history[at].kind == :report, history[at].by.person != person
  require every i in at + 1..history.size { history[i].kind is not :decision(_) }

  claim if page(history, policy, person, after, size) returns shown
      and holds_reports(policy, shown.role) {
    answer(purged, policy, person, after, size) == :shown(shown)
  }

  prove Viewer.find(history, person) == Viewer.find(purged, person)

  if Viewer.find(history, person) is some(viewer) and holds_reports(policy, viewer.party.role) {
    feeds.held_report_is_ignored(history, at, policy, viewer)
  }
}

// A reviewer who has said no can't tell that there's been another submission, until they're asked
// again or accept. One of their own would recuse them.
pub proof fn a_decline_keeps_the_next_paper_away(
  history: [Event],
  declined_at: Int,
  at: Int,
  purged: [Event],
  policy: Policy,
  person: Person,
  after: Marker?,
  size: PageSize,
) {
  spec reviewer = Party { role: :reviewer, person }

  require 0 <= declined_at < at < history.size, purged == history.without(at)
  require history[declined_at].kind == :decline, history[declined_at].by == reviewer
  require history[at].kind == :submission, history[at].by.person != person
  require every i in declined_at..history.size {
    not (history[i].kind == :invitation and history[i].to == reviewer)
      and not (history[i].kind == :acceptance and history[i].by == reviewer)
  }

  claim if page(history, policy, person) returns first and first.role == :reviewer {
    answer(history, policy, person, after, size) == answer(purged, policy, person, after, size)
  }

  feeds.stays_declined(history[..at], declined_at, reviewer)
  feeds.stays_declined(history, declined_at, reviewer)
  if Viewer.find(history, person) is some(viewer) and viewer.party.role == :reviewer {
    hidden_events_leave_no_trace(history, at, purged, policy, person, after, size)
  }
}

// Whatever an invitation or a reply says, an author's answer is the same. So no greeting, signature
// or suggestion of a colleague can tell them who a reviewer is.
pub proof fn invitations_and_replies_tell_an_author_nothing(
  history: [Event],
  reworded: [Event],
  policy: Policy,
  person: Person,
  after: Marker?,
  size: PageSize,
) {
  require are_twins(history, reworded)
  require every at, event in history {
    event.kind is :invitation | :acceptance | :decline or event == reworded[at]
  }

  claim if page(history, policy, person) returns first and first.role == :author {
    answer(history, policy, person, after, size) == answer(reworded, policy, person, after, size)
  }

  if Viewer.find(history, person) is some(viewer) and viewer.party.role == :author {
    unread_changes_are_ignored(history, reworded, policy, viewer, after, size)
  }
}

// Unless the policy allows it, a reviewer's answer is the same whatever the decisions say. So no
// greeting can tell them who an author is.
pub proof fn decision_letters_tell_a_reviewer_nothing(
  history: [Event],
  reworded: [Event],
  policy: Policy,
  person: Person,
  after: Marker?,
  size: PageSize,
) {
  require not policy.reviewers_read_decision_letters, are_twins(history, reworded)
  require every at, event in history { event.kind is :decision(_) or event == reworded[at] }

  claim if page(history, policy, person) returns first and first.role == :reviewer {
    answer(history, policy, person, after, size) == answer(reworded, policy, person, after, size)
  }

  if Viewer.find(history, person) is some(viewer) and viewer.party.role == :reviewer {
    unread_changes_are_ignored(history, reworded, policy, viewer, after, size)
  }
}

// IN THE LIBRARY'S TERMS
// The first two rely on `Viewer.find`, with visibility.stet or `knows_names`. The others rely only
// on what counts as a repeat, and on which reports a screening applies to.

// A hidden event leaves no trace. To compare two histories, remove theirs one at a time. A report
// that was withheld in time is hidden too. The one exception is the screening that counts for a
// report whose turn has come. A report counts as one with its repeats, so remove those first.
pub proof fn hidden_events_leave_no_trace(
  history: [Event],
  at: Int,
  purged: [Event],
  policy: Policy,
  person: Person,
  after: Marker?,
  size: PageSize,
) {
  require 0 <= at < history.size, purged == history.without(at), not has_repeats(history, at)
  require if Viewer.find(history, person) is some(viewer) {
    not may_see(history, at, policy, viewer) and not settles_a_report(history, at, policy, viewer)
  }

  claim answer(history, policy, person, after, size) == answer(purged, policy, person, after, size)

  prove Viewer.find(history, person) == Viewer.find(purged, person)

  if Viewer.find(history, person) is some(viewer) {
    feeds.hidden_event_is_ignored(history, at, policy, viewer)
  }
}

// A hidden identity leaves no trace: the answer is the same if someone else had played that part.
pub proof fn hidden_identities_leave_no_trace(
  history: [Event],
  swap: Swap,
  swapped: [Event],
  policy: Policy,
  person: Person,
  after: Marker?,
  size: PageSize,
) {
  require swapped == swap.events(history), swap.spares(person)
  require if Viewer.find(history, person) is some(viewer) {
    not entries.knows_names(viewer, swap.role, policy)
  }

  claim answer(history, policy, person, after, size) == answer(swapped, policy, person, after, size)

  prove Viewer.find(history, person) == Viewer.find(swapped, person)

  if Viewer.find(history, person) is some(viewer) {
    feeds.visible_follows_swap(history, swap, policy, viewer)
    entries.blind_ignores_swap(
      visible(history, policy, viewer),
      visible(swapped, policy, viewer),
      swap,
      policy,
      viewer,
    )
  }
}

// Sending a report again gets nothing past an editor. An author or another reviewer gets just what
// they would have if it had been sent once.
pub proof fn a_repeat_leaves_no_trace(
  history: [Event],
  at: Int,
  purged: [Event],
  policy: Policy,
  person: Person,
  after: Marker?,
  size: PageSize,
) {
  require is_repeat(history, at), purged == history.without(at)

  claim if page(history, policy, person) returns first
      and first.role != :editor
      and history[at].by != viewer_of(first, person).party {
    answer(history, policy, person, after, size) == answer(purged, policy, person, after, size)
  }

  if Viewer.find(history, person) is some(viewer) and not may_see(history, at, policy, viewer) {
    hidden_events_leave_no_trace(history, at, purged, policy, person, after, size)
  }
}

// Ids that count up can't tell anyone how many reports there have been. Only an editor who isn't
// recused gets ids or warnings, and for anyone else any ids will do, if the same ones match.
pub proof fn ids_tell_only_editors_anything(
  history: [Event],
  relabeled: [Event],
  policy: Policy,
  person: Person,
  after: Marker?,
  size: PageSize,
) {
  require are_twins(history, relabeled)
  require every at, event in history { event.text == relabeled[at].text }
  require every at in 0..history.size {
    every i in at + 1..history.size {
      screens(history[i], history[at]) == screens(relabeled[i], relabeled[at])
        and are_copies(history[at], history[i]) == are_copies(relabeled[at], relabeled[i])
    }
  }

  claim if page(history, policy, person) returns first
      and (first.role != :editor or first.is_recused) {
    answer(history, policy, person, after, size) == answer(relabeled, policy, person, after, size)
  }

  claim if page(history, policy, person, after, size) returns shown
      and (shown.role != :editor or shown.is_recused) {
    every entry in shown.entries { entry.report_id is none and entry.warning is none }
  }

  if Viewer.find(history, person) is some(viewer)
      and (viewer.party.role != :editor or viewer.is_recused) {
    unread_changes_are_ignored(history, relabeled, policy, viewer, after, size)
  }
}
