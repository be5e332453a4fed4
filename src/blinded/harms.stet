// What must never happen to the people in a review. The claims here speak only of the history, the
// policy and the page, so they can't move with a mistake in one of the library's own rules.
part of views

// An author or a reviewer is shown only these of other people's events.
pub proof fn confidential_events_stay_hidden(
  history: [Event],
  policy: Policy,
  person: Person,
  after: Marker?,
  size: PageSize,
) {
  claim if page(history, policy, person, after, size) returns shown and not shown.is_recused {
    every entry in shown.entries {
      is_by_or_to_you(entry, shown.role) or match shown.role {
        :editor => true
        :author => is_for_authors(entry.kind, policy)
        :reviewer => is_for_reviewers(entry.kind, policy)
      }
    }
  }

  if Viewer.find(history, person) is some(viewer) {
    feeds.sources_are_exact(history, policy, viewer)

    // With this step, the proof needs no long search.
    prove if not viewer.is_recused {
      every event in visible(history, policy, viewer) {
        event.involves(viewer.party) or match viewer.party.role {
          :editor => true
          :author => is_for_authors(event.kind, policy)
          :reviewer => is_for_reviewers(event.kind, policy)
        }
      }
    }
  }
}

spec fn is_by_or_to_you(entry: Entry, role: Role) -> Bool {
  you = Mention { role, name: :you }
  entry.by == you or entry.to == you
}

spec fn viewer_of(shown: Page, person: Person) -> Viewer {
  Viewer { party: Party { role: shown.role, person }, is_recused: shown.is_recused }
}

spec fn is_for_authors(kind: Kind, policy: Policy) -> Bool {
  match kind {
    :submission | :revision | :coauthor | :decision(_) => true
    :invitation | :acceptance | :decline => policy.invitations_to_authors != :hidden
    :report => policy.reports_to_authors != :hidden
    :assignment | :comment | :recusal | :redaction | :withholding => false
  }
}

spec fn is_for_reviewers(kind: Kind, policy: Policy) -> Bool {
  match kind {
    :submission | :revision => true
    :decision(_) => policy.reviewers_see_decisions
    // A report that was held for a decision would betray that there had been one.
    :report => policy.reports_to_other_reviewers == :at_once
      or (policy.reports_to_other_reviewers == :after_decision and policy.reviewers_see_decisions)
    :coauthor | :assignment | :invitation | :acceptance | :decline | :comment | :recusal => false
    :redaction | :withholding => false
  }
}

// Until a decision follows it, a report that the policy holds back might as well not exist.
pub proof fn no_report_is_read_early(
  history: [Event],
  at: Int,
  purged: [Event],
  policy: Policy,
  person: Person,
  after: Marker?,
  size: PageSize,
) {
  require 0 <= at < history.size, purged == history.without(at)
  require history[at].kind == :report, history[at].by.person != person
  require every i in at + 1..history.size { history[i].kind is not :decision(_) }

  claim if page(history, policy, person, after, size) returns shown
      and holds_reports(policy, shown.role) {
    answer(purged, policy, person, after, size) == :shown(shown)
  }

  prove Viewer.find(history, person) == Viewer.find(purged, person)

  if Viewer.find(history, person) is some(viewer) and holds_reports(policy, viewer.party.role) {
    feeds.held_report_is_ignored(history, at, policy, viewer)
  }
}

// Whatever an invitation or a reply says, an author's answer is the same. So no greeting, signature
// or suggestion of a colleague can tell them who a reviewer is.
pub proof fn invitations_and_replies_tell_an_author_nothing(
  history: [Event],
  reworded: [Event],
  policy: Policy,
  person: Person,
  after: Marker?,
  size: PageSize,
) {
  require are_twins(history, reworded)
  require every at, event in history {
    event.kind is :invitation | :acceptance | :decline or event == reworded[at]
  }

  claim if page(history, policy, person) returns first and first.role == :author {
    answer(history, policy, person, after, size) == answer(reworded, policy, person, after, size)
  }

  if Viewer.find(history, person) is some(viewer) and viewer.party.role == :author {
    unread_changes_are_ignored(history, reworded, policy, viewer, after, size)
  }
}

// If an editor screens a held report before any decision follows it, nothing that it said reaches
// an author or another reviewer, such as a signature or an insult. No later event can undo that,
// not even a repeat. The report is reworded along with its repeats, and not into another's copy.
pub proof fn a_screened_text_never_gets_out(
  history: [Event],
  at: Int,
  screened_at: Int,
  text: Text,
  reworded: [Event],
  policy: Policy,
  person: Person,
  after: Marker?,
  size: PageSize,
) {
  require 0 <= at < screened_at < history.size, screens(history[screened_at], history[at])
  require every i in at..screened_at { history[i].kind is not :decision(_) }
  require history[at].by.person != person, not is_repeat(history, at)
  require every event in history { not are_copies(event, Event { ..history[at], text }) }
  require reworded == history.map(event => {
    if are_copies(event, history[at]) { Event { ..event, text } } else { event }
  })

  claim if page(history, policy, person) returns first and holds_reports(policy, first.role) {
    answer(history, policy, person, after, size) == answer(reworded, policy, person, after, size)
  }

  if Viewer.find(history, person) is some(viewer) and holds_reports(policy, viewer.party.role) {
    prove screening_of(history, at, policy, viewer) is not none
    unread_changes_are_ignored(history, reworded, policy, viewer, after, size)
  }
}

// A screening that applies to no report may have been meant for someone else's. Whatever it says,
// every reviewer's answer is the same, even that of the one whom it's to, recused or not.
pub proof fn a_stray_screening_tells_a_reviewer_nothing(
  history: [Event],
  at: Int,
  text: Text,
  reworded: [Event],
  policy: Policy,
  person: Person,
  after: Marker?,
  size: PageSize,
) {
  require 0 <= at < history.size, history[at].kind is :redaction | :withholding
  require every i in 0..at { not screens(history[at], history[i]) }
  require reworded == history.with_item_at(at, Event { ..history[at], text })

  claim if page(history, policy, person) returns first and first.role == :reviewer {
    answer(history, policy, person, after, size) == answer(reworded, policy, person, after, size)
  }

  if Viewer.find(history, person) is some(viewer) and viewer.party.role == :reviewer {
    unread_changes_are_ignored(history, reworded, policy, viewer, after, size)
  }
}

spec fn holds_reports(policy: Policy, role: Role) -> Bool {
  match role {
    :editor => false
    :author => policy.reports_to_authors != :at_once
    :reviewer => policy.reports_to_other_reviewers != :at_once
  }
}

// Sending a report again gets nothing past an editor. An author or another reviewer gets just what
// they would have if it had been sent once.
pub proof fn a_repeat_leaves_no_trace(
  history: [Event],
  at: Int,
  purged: [Event],
  policy: Policy,
  person: Person,
  after: Marker?,
  size: PageSize,
) {
  require is_repeat(history, at), purged == history.without(at)

  claim if page(history, policy, person) returns first
      and first.role != :editor
      and history[at].by != viewer_of(first, person).party {
    answer(history, policy, person, after, size) == answer(purged, policy, person, after, size)
  }

  if Viewer.find(history, person) is some(viewer) and not may_see(history, at, policy, viewer) {
    hidden_events_leave_no_trace(history, at, purged, policy, person, after, size)
  }
}

// No editor can take a report from its writer, or put other words in it.
pub proof fn a_writer_keeps_their_report(
  history: [Event],
  at: Int,
  policy: Policy,
  person: Person,
  size: PageSize,
) {
  require 0 <= at < history.size, history[at].kind == :report, history[at].by.person == person

  claim if page(history, policy, person, none, size) returns shown
      and shown.role == :reviewer
      and not shown.is_recused
      and not shown.has_more {
    any entry in shown.entries {
      entry.kind == :report and entry.by.name == :you and entry.text == history[at].text
    }
  }

  if Viewer.find(history, person) is some(viewer)
      and viewer.party.role == :reviewer
      and not viewer.is_recused {
    feeds.sources_are_exact(history, policy, viewer)
    prove screening_of(history, at, policy, viewer) is none
    prove sources(history, policy, viewer).find(at) is some(i)
      and visible(history, policy, viewer)[i] == history[at]
  }
}

// Ids that count up can't tell anyone how many reports there have been. Only an editor who isn't
// recused gets ids or warnings, and for anyone else any ids will do, if the same ones match.
pub proof fn ids_tell_only_editors_anything(
  history: [Event],
  relabeled: [Event],
  policy: Policy,
  person: Person,
  after: Marker?,
  size: PageSize,
) {
  require are_twins(history, relabeled)
  require every at, event in history { event.text == relabeled[at].text }
  require every at in 0..history.size {
    every i in at + 1..history.size {
      screens(history[i], history[at]) == screens(relabeled[i], relabeled[at])
        and are_copies(history[at], history[i]) == are_copies(relabeled[at], relabeled[i])
    }
  }

  claim if page(history, policy, person) returns first
      and (first.role != :editor or first.is_recused) {
    answer(history, policy, person, after, size) == answer(relabeled, policy, person, after, size)
  }

  claim if page(history, policy, person, after, size) returns shown
      and (shown.role != :editor or shown.is_recused) {
    every entry in shown.entries { entry.report_id is none and entry.warning is none }
  }

  if Viewer.find(history, person) is some(viewer)
      and (viewer.party.role != :editor or viewer.is_recused) {
    unread_changes_are_ignored(history, relabeled, policy, viewer, after, size)
  }
}

// Unless the policy allows it, a reviewer's answer is the same whatever the decisions say. So no
// greeting can tell them who an author is.
pub proof fn decision_letters_tell_a_reviewer_nothing(
  history: [Event],
  reworded: [Event],
  policy: Policy,
  person: Person,
  after: Marker?,
  size: PageSize,
) {
  require not policy.reviewers_read_decision_letters, are_twins(history, reworded)
  require every at, event in history { event.kind is :decision(_) or event == reworded[at] }

  claim if page(history, policy, person) returns first and first.role == :reviewer {
    answer(history, policy, person, after, size) == answer(reworded, policy, person, after, size)
  }

  if Viewer.find(history, person) is some(viewer) and viewer.party.role == :reviewer {
    unread_changes_are_ignored(history, reworded, policy, viewer, after, size)
  }
}

// An editor can't overlook anything: their view is the history, in its order.
pub proof fn editors_miss_nothing(
  history: [Event],
  policy: Policy,
  person: Person,
  after: Marker?,
  size: PageSize,
) {
  claim if page(history, policy, person, after, size) returns shown
      and shown.role == :editor
      and not shown.is_recused {
    shown.total == history.size and every entry in shown.entries {
      tells_of(entry, history[entry.number - 1], viewer_of(shown, person))
        and every mention in mentions(entry) { mention.name is not :stand_in(_) }
    }
  }

  feeds.editor_gets_all(history, policy, Viewer {
    party: Party { role: :editor, person },
    is_recused: false,
  })
}

// Being invited isn't enough to read a review: a reviewer has to accept first.
pub proof fn a_reviewer_has_to_accept(
  history: [Event],
  policy: Policy,
  person: Person,
  after: Marker?,
  size: PageSize,
) {
  require every event in history { event.kind != :acceptance or event.by.person != person }

  claim if page(history, policy, person, after, size) returns shown
      and shown.role == :reviewer
      and not shown.is_recused {
    every entry in shown.entries {
      is_by_or_to_you(entry, shown.role) or entry.kind == :submission
    }
  }

  if Viewer.find(history, person) is some(viewer) {
    feeds.sources_are_exact(history, policy, viewer)
    if viewer.party.role == :reviewer { feeds.never_engaged(history, viewer.party) }

    // With this step, the proof needs no long search.
    prove if viewer.party.role == :reviewer and not viewer.is_recused {
      every event in visible(history, policy, viewer) {
        event.involves(viewer.party) or event.kind == :submission
      }
    }
  }
}

// A reviewer who has said no can't tell that there's been another submission, until they're asked
// again or accept. One of their own would recuse them.
pub proof fn a_decline_keeps_the_next_paper_away(
  history: [Event],
  declined_at: Int,
  at: Int,
  purged: [Event],
  policy: Policy,
  person: Person,
  after: Marker?,
  size: PageSize,
) {
  spec reviewer = Party { role: :reviewer, person }

  require 0 <= declined_at < at < history.size, purged == history.without(at)
  require history[declined_at].kind == :decline, history[declined_at].by == reviewer
  require history[at].kind == :submission, history[at].by.person != person
  require every i in declined_at..history.size {
    not (history[i].kind is :invitation | :acceptance and history[i].involves(reviewer))
  }

  claim if page(history, policy, person) returns first and first.role == :reviewer {
    answer(history, policy, person, after, size) == answer(purged, policy, person, after, size)
  }

  feeds.stays_declined(history[..at], declined_at, reviewer)
  feeds.stays_declined(history, declined_at, reviewer)
  if Viewer.find(history, person) is some(viewer) and viewer.party.role == :reviewer {
    hidden_events_leave_no_trace(history, at, purged, policy, person, after, size)
  }
}

// Under `editors_are_named: false`, only the editors are told who an editor is.
pub proof fn unnamed_editors_stay_unnamed(
  history: [Event],
  policy: Policy,
  person: Person,
  after: Marker?,
  size: PageSize,
) {
  require not policy.editors_are_named

  claim if page(history, policy, person, after, size) returns shown and shown.role != :editor {
    every entry in shown.entries {
      every mention in mentions(entry) { mention.role != :editor or mention.name is not :real(_) }
    }
  }
}

// This follows a person through all their roles. A reviewer gets nobody's name unless the history
// has that person as an editor, and an author gets nobody's whom it has only as a reviewer.
pub proof fn a_name_needs_a_public_role(
  history: [Event],
  policy: Policy,
  person: Person,
  after: Marker?,
  size: PageSize,
  other: Person,
) {
  claim if page(history, policy, person, after, size) returns shown
      and shown.entries.any(entry => gives_real_name(entry, other)) {
    shown.role == :editor
      or (policy.editors_are_named and appears_as(history, other, :editor))
      or (shown.role == :author and appears_as(history, other, :author))
  }

  if Viewer.find(history, person) is some(viewer) {
    feeds.sources_are_exact(history, policy, viewer)
  }
}

spec fn mentions(entry: Entry) -> [Mention] {
  if entry.to is some(to) { [entry.by, to] } else { [entry.by] }
}

spec fn gives_real_name(entry: Entry, person: Person) -> Bool {
  entry.by.name == :real(person) or entry.to?.name == :real(person)
}

spec fn appears_as(history: [Event], person: Person, role: Role) -> Bool {
  any event in history { has_part(event, person, role) }
}

spec fn has_part(event: Event, person: Person, role: Role) -> Bool {
  (event.by.person == person and event.by.role == role)
    or (event.to?.person == person and event.to?.role == role)
}

// Nothing that happens later moves a person across the blind. A reviewer who is then named as an
// editor keeps a reviewer's view, and an author who is invited to review keeps an author's.
pub proof fn a_role_never_changes(
  earlier: [Event],
  later: [Event],
  policy: Policy,
  new_policy: Policy,
  person: Person,
  after: Marker?,
  size: PageSize,
) {
  require earlier.is_prefix_of(later)

  claim if page(earlier, policy, person) returns was
      and page(later, new_policy, person, after, size) returns now {
    now.role == was.role and appears_as(earlier, person, now.role)
  }
}

// It costs an author nothing to step aside from judging her own paper, and gains her nothing. Every
// answer is what it would have been without that recusal.
pub proof fn an_author_can_step_aside_from_judging(
  history: [Event],
  at: Int,
  purged: [Event],
  policy: Policy,
  person: Person,
  after: Marker?,
  size: PageSize,
) {
  require 0 <= at < history.size, purged == history.without(at)
  require history[at].kind == :recusal, history[at].by.role is :reviewer | :editor

  claim if page(history, policy, person) returns first and first.role == :author {
    answer(history, policy, person, after, size) == answer(purged, policy, person, after, size)
  }

  if Viewer.find(history, person) is some(viewer) and not may_see(history, at, policy, viewer) {
    hidden_events_leave_no_trace(history, at, purged, policy, person, after, size)
  }
}

// An author who has stepped aside as an author counts as recused. So does anyone else who has
// stepped aside in any role, or has joined the authors, and nobody else does. They get only their
// own events, and the last, which is what recused them.
pub proof fn a_conflict_of_interest_closes_the_review(
  history: [Event],
  policy: Policy,
  person: Person,
  after: Marker?,
  size: PageSize,
) {
  claim if page(history, policy, person, after, size) returns shown {
    shown.is_recused == any event in history { is_conflict(event, person, shown.role) }
  }

  claim if page(history, policy, person, after, size) returns shown and shown.is_recused {
    every entry in shown.entries {
      if entry.number < shown.total {
        is_by_or_to_you(entry, shown.role)
      } else {
        any event in history {
          tells_of(entry, event, viewer_of(shown, person))
            and is_conflict(event, person, shown.role)
        }
      }
    }
  }
}

// A recused person is told nothing about other people alone. Every entry mentions them as "you", so
// they can't take what recused them for someone else's conflict of interest.
pub proof fn a_recused_view_is_all_about_you(
  history: [Event],
  policy: Policy,
  person: Person,
  after: Marker?,
  size: PageSize,
) {
  claim if page(history, policy, person, after, size) returns shown and shown.is_recused {
    every entry in shown.entries { entry.by.name == :you or entry.to?.name == :you }
  }
}

spec fn is_conflict(event: Event, person: Person, role: Role) -> Bool {
  steps_aside = event.kind == :recusal and event.by.person == person
  match role {
    :author => steps_aside and event.by.role == :author
    :reviewer | :editor => steps_aside or has_part(event, person, :author)
  }
}

// The top of a page betrays no verdict and no date that the viewer's own entries don't have.
pub proof fn the_heading_tells_no_secret(
  history: [Event],
  policy: Policy,
  person: Person,
  size: PageSize,
) {
  claim if page(history, policy, person, none, size) returns shown and not shown.has_more {
    shown.entries.any(entry => entry.date == shown.last_activity)
  }

  claim if page(history, policy, person, none, size) returns shown and not shown.has_more {
    match shown.status {
      none | some(:under_review) => true
      some(:awaiting_revision) => shown.entries.any(entry => entry.kind == :decision(:revise))
      some(:accepted) => shown.entries.any(entry => entry.kind == :decision(:accept))
      some(:rejected) => shown.entries.any(entry => entry.kind == :decision(:reject))
    }
  }

  if Viewer.find(history, person) is some(viewer) and gets_status(history, policy, viewer) {
    feeds.a_verdict_was_seen(history, history.size, policy, viewer)
  }
}
