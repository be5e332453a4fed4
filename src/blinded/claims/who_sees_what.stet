// The claims behind "Who sees what" in README.md.
part of views

// INDEPENDENT OF THE LIBRARY'S RULES

// An author or a reviewer is shown only these of other people's events.
pub proof fn confidential_events_stay_hidden(
  history: [Event],
  policy: Policy,
  person: Person,
  after: Marker?,
  size: PageSize,
) {
  claim if page(history, policy, person, after, size) returns shown and not shown.is_recused {
    every entry in shown.entries {
      is_by_or_to_you(entry, shown.role) or match shown.role {
        :editor => true
        :author => is_for_authors(entry.kind, policy)
        :reviewer => is_for_reviewers(entry.kind, policy)
      }
    }
  }

  if Viewer.find(history, person) is some(viewer) {
    feeds.sources_are_exact(history, policy, viewer)

    // With this step, the proof needs no long search.
    prove if not viewer.is_recused {
      every event in visible(history, policy, viewer) {
        event.involves(viewer.party) or match viewer.party.role {
          :editor => true
          :author => is_for_authors(event.kind, policy)
          :reviewer => is_for_reviewers(event.kind, policy)
        }
      }
    }
  }
}

spec fn is_for_authors(kind: Kind, policy: Policy) -> Bool {
  match kind {
    :submission | :revision | :coauthor | :decision(_) => true
    :invitation | :acceptance | :decline => policy.invitations_to_authors != :hidden
    :report => policy.reports_to_authors != :hidden
    :assignment | :comment | :recusal | :redaction | :withholding => false
  }
}

spec fn is_for_reviewers(kind: Kind, policy: Policy) -> Bool {
  match kind {
    :submission | :revision => true
    :decision(_) => policy.reviewers_see_decisions
    // A report that was held for a decision would betray that there had been one.
    :report => policy.reports_to_other_reviewers == :at_once
      or (policy.reports_to_other_reviewers == :after_decision and policy.reviewers_see_decisions)
    :coauthor | :assignment | :invitation | :acceptance | :decline | :comment | :recusal => false
    :redaction | :withholding => false
  }
}

// Being invited isn't enough to read a review: a reviewer has to accept first.
pub proof fn a_reviewer_has_to_accept(
  history: [Event],
  policy: Policy,
  person: Person,
  after: Marker?,
  size: PageSize,
) {
  require every event in history { event.kind != :acceptance or event.by.person != person }

  claim if page(history, policy, person, after, size) returns shown
      and shown.role == :reviewer
      and not shown.is_recused {
    every entry in shown.entries {
      is_by_or_to_you(entry, shown.role) or entry.kind == :submission
    }
  }

  if Viewer.find(history, person) is some(viewer) {
    feeds.sources_are_exact(history, policy, viewer)
    if viewer.party.role == :reviewer { feeds.never_engaged(history, viewer.party) }

    // With this step, the proof needs no long search.
    prove if viewer.party.role == :reviewer and not viewer.is_recused {
      every event in visible(history, policy, viewer) {
        event.involves(viewer.party) or event.kind == :submission
      }
    }
  }
}

// An editor can't overlook anything: their view is the history, in its order.
pub proof fn editors_miss_nothing(
  history: [Event],
  policy: Policy,
  person: Person,
  after: Marker?,
  size: PageSize,
) {
  claim if page(history, policy, person, after, size) returns shown
      and shown.role == :editor
      and not shown.is_recused {
    shown.total == history.size and every entry in shown.entries {
      tells_of(entry, history[entry.number - 1], viewer_of(shown, person))
        and every mention in mentions(entry) { mention.name is not :stand_in(_) }
    }
  }

  feeds.editor_gets_all(history, policy, Viewer {
    party: Party { role: :editor, person },
    is_recused: false,
  })
}

// Nothing that happens later moves a person across the blind. A reviewer who is then named as an
// editor keeps a reviewer's view, and an author who is invited to review keeps an author's.
pub proof fn a_role_never_changes(
  earlier: [Event],
  later: [Event],
  policy: Policy,
  new_policy: Policy,
  person: Person,
  after: Marker?,
  size: PageSize,
) {
  require earlier.is_prefix_of(later)

  claim if page(earlier, policy, person) returns was
      and page(later, new_policy, person, after, size) returns now {
    now.role == was.role and appears_as(earlier, person, now.role)
  }
}

// IN THE LIBRARY'S TERMS
// These rely on visibility.stet, closed_texts.stet and `Viewer.find`.

// Every entry is of an event that the viewer may see. A private comment is one that they wrote or
// were sent, unless they're an editor.
pub proof fn only_permitted_events_are_shown(
  history: [Event],
  policy: Policy,
  person: Person,
  after: Marker?,
  size: PageSize,
) {
  claim if page(history, policy, person, after, size) returns shown
      and Viewer.find(history, person) is some(viewer) {
    every entry in shown.entries {
      at = sources(history, policy, viewer)[entry.number - 1]
      tells_of(entry, as_redacted_or_blanked(history, at, policy, viewer), viewer)
        and may_see(history, at, policy, viewer)
    }
  }

  claim if page(history, policy, person, after, size) returns shown
      and shown.role != :editor
      and not shown.is_recused {
    every entry in shown.entries {
      if entry.kind == :comment { entry.by.name == :you or entry.to?.name == :you }
    }
  }

  if Viewer.find(history, person) is some(viewer) {
    feeds.sources_are_exact(history, policy, viewer)
    feeds.strays_are_exact(history, policy, viewer)
  }
}

// A page that's large enough for the whole view has one entry for each event that the viewer may
// see. They're matched by position, so two events count as two however alike they are.
pub proof fn permitted_events_are_shown_once(
  history: [Event],
  policy: Policy,
  person: Person,
  size: PageSize,
) {
  claim if page(history, policy, person, none, size) returns shown
      and not shown.has_more
      and Viewer.find(history, person) is some(viewer) {
    places = sources(history, policy, viewer)
    permitted = range_list(0, history.size).filter(at => may_see(history, at, policy, viewer))
    is_permutation(places, permitted)
      and shown.entries.size == permitted.size
      and every i, entry in shown.entries {
        tells_of(entry, as_redacted_or_blanked(history, places[i], policy, viewer), viewer)
      }
  }

  if Viewer.find(history, person) is some(viewer) {
    feeds.sources_are_exact(history, policy, viewer)
    feeds.strays_are_exact(history, policy, viewer)
    feeds.sources_are_the_permitted(history, policy, viewer)
  }
}

// The event at this position as it was redacted for the viewer, or with no text if that's closed.
spec fn as_redacted_or_blanked(history: [Event], at: Int, policy: Policy, viewer: Viewer) -> Event {
  require 0 <= at < history.size

  event = as_redacted(history, at, policy, viewer)
  is_closed = has_closed_text(history, at, policy, viewer.party)
  if is_closed { Event { ..event, text: "" } } else { event }
}
