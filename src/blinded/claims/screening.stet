// The claims behind "Screening" in README.md.
part of views

// INDEPENDENT OF THE LIBRARY'S RULES

// No editor can take a report from its writer, or put other words in it.
pub proof fn a_writer_keeps_their_report(
  history: [Event],
  at: Int,
  policy: Policy,
  person: Person,
  size: PageSize,
) {
  require 0 <= at < history.size, history[at].kind == :report, history[at].by.person == person

  claim if page(history, policy, person, none, size) returns shown
      and shown.role == :reviewer
      and not shown.is_recused
      and not shown.has_more {
    any entry in shown.entries {
      entry.kind == :report and entry.by.name == :you and entry.text == history[at].text
    }
  }

  if Viewer.find(history, person) is some(viewer)
      and viewer.party.role == :reviewer
      and not viewer.is_recused {
    feeds.sources_are_exact(history, policy, viewer)
    prove screening_of(history, at, policy, viewer) is none
    prove sources(history, policy, viewer).find(at) is some(i)
      and visible(history, policy, viewer)[i] == history[at]
  }
}

// IN THE LIBRARY'S TERMS
// The first three rely on visibility.stet. The others rely only on what counts as a repeat, and on
// which reports a screening applies to.

// A report that's screened in time gives just what it would have if it had never been written, or
// had been written that way, with no id for a screening to find. Do that to each report in turn,
// and the screenings settle nothing, so they can be removed like any hidden event. Here too, a
// report's repeats are removed first.
pub proof fn screening_rewrites_the_past(
  history: [Event],
  at: Int,
  as_if: [Event],
  policy: Policy,
  viewer: Viewer,
  after: Marker?,
  size: PageSize,
) {
  spec person = viewer.party.person

  require 0 <= at < history.size, Viewer.find(history, person) == viewer
  require not is_repeat(history, at), not has_repeats(history, at)
  require screening_of(history, at, policy, viewer) is some(i) and match history[i].kind {
    :withholding => as_if == history.without(at)
    else => as_if
      == history.with_item_at(at, Event { ..history[at], text: history[i].text, report_id: none })
  }

  claim answer(history, policy, person, after, size) == answer(as_if, policy, person, after, size)

  if is_withheld(history, at, policy, viewer) {
    hidden_events_leave_no_trace(history, at, as_if, policy, person, after, size)
  } else {
    prove every i in 0..history.size { arrives_alike(history, as_if, i, policy, viewer) } by {
      if i != at { feeds.screening_is_alike(history, as_if, i, policy, viewer) }
    }

    twins_get_one_answer(history, as_if, policy, viewer, after, size)
  }
}

// An editor can trust a screening that has no warning. It came in time for every author and every
// reviewer but the writer, for each report that it applies to.
pub proof fn a_screening_with_no_warning_is_in_time(
  history: [Event],
  at: Int,
  policy: Policy,
  editor: Person,
  after: Marker?,
  size: PageSize,
  reader: Viewer,
) {
  require 0 <= at < history.size, reader.party.role != :editor, history[at].by != reader.party

  claim if page(history, policy, editor, after, size) returns shown
      and shown.role == :editor
      and not shown.is_recused {
    every entry in shown.entries {
      i = entry.number - 1
      if at < i and screens(history[i], history[at]) and entry.warning is none {
        screening_of(history[..i + 1], at, policy, reader) == i
      }
    }
  }

  feeds.editor_gets_all(history, policy, Viewer {
    party: Party { role: :editor, person: editor },
    is_recused: false,
  })
}

// A report is screened in one way for all the authors who aren't recused, whenever they were added.
pub proof fn authors_get_the_same_reports(
  history: [Event],
  at: Int,
  policy: Policy,
  one: Viewer,
  other: Viewer,
) {
  require 0 <= at < history.size, history[at].kind == :report
  require one.party.role == :author, other.party.role == :author
  require not one.is_recused, not other.is_recused

  claim may_see(history, at, policy, one) == may_see(history, at, policy, other)
  claim as_redacted(history, at, policy, one) == as_redacted(history, at, policy, other)

  feeds.authors_are_alike(history, at, policy, one, other)
}

// If an editor screens a held report before any decision follows it, nothing that it said reaches
// an author or another reviewer, such as a signature or an insult. No later event can undo that,
// not even a repeat. The report is reworded along with its repeats, and not into another's copy.
pub proof fn a_screened_text_never_gets_out(
  history: [Event],
  at: Int,
  screened_at: Int,
  text: Text,
  reworded: [Event],
  policy: Policy,
  person: Person,
  after: Marker?,
  size: PageSize,
) {
  require 0 <= at < screened_at < history.size, screens(history[screened_at], history[at])
  require every i in at..screened_at { history[i].kind is not :decision(_) }
  require history[at].by.person != person, not is_repeat(history, at)
  require every event in history { not are_copies(event, Event { ..history[at], text }) }
  require reworded == history.map(event => {
    if are_copies(event, history[at]) { Event { ..event, text } } else { event }
  })

  claim if page(history, policy, person) returns first and holds_reports(policy, first.role) {
    answer(history, policy, person, after, size) == answer(reworded, policy, person, after, size)
  }

  if Viewer.find(history, person) is some(viewer) and holds_reports(policy, viewer.party.role) {
    prove screening_of(history, at, policy, viewer) is not none
    unread_changes_are_ignored(history, reworded, policy, viewer, after, size)
  }
}

// A screening that applies to no report may have been meant for someone else's. Whatever it says,
// every reviewer's answer is the same, even that of the one whom it's to, recused or not.
pub proof fn a_stray_screening_tells_a_reviewer_nothing(
  history: [Event],
  at: Int,
  text: Text,
  reworded: [Event],
  policy: Policy,
  person: Person,
  after: Marker?,
  size: PageSize,
) {
  require 0 <= at < history.size, history[at].kind is :redaction | :withholding
  require every i in 0..at { not screens(history[at], history[i]) }
  require reworded == history.with_item_at(at, Event { ..history[at], text })

  claim if page(history, policy, person) returns first and first.role == :reviewer {
    answer(history, policy, person, after, size) == answer(reworded, policy, person, after, size)
  }

  if Viewer.find(history, person) is some(viewer) and viewer.party.role == :reviewer {
    unread_changes_are_ignored(history, reworded, policy, viewer, after, size)
  }
}
