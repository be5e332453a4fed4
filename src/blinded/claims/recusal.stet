// The claims behind "Recusal" in README.md.
part of views

// INDEPENDENT OF THE LIBRARY'S RULES

// An author who has stepped aside as an author counts as recused. So does anyone else who has
// stepped aside in any role, or has joined the authors, and nobody else does. They get only their
// own events, and the last, which is what recused them.
pub proof fn a_conflict_of_interest_closes_the_review(
  history: [Event],
  policy: Policy,
  person: Person,
  after: Marker?,
  size: PageSize,
) {
  claim if page(history, policy, person, after, size) returns shown {
    shown.is_recused == any event in history { is_conflict(event, person, shown.role) }
  }

  claim if page(history, policy, person, after, size) returns shown and shown.is_recused {
    every entry in shown.entries {
      if entry.number < shown.total {
        is_by_or_to_you(entry, shown.role)
      } else {
        any event in history {
          tells_of(entry, event, viewer_of(shown, person))
            and is_conflict(event, person, shown.role)
        }
      }
    }
  }
}

spec fn is_conflict(event: Event, person: Person, role: Role) -> Bool {
  steps_aside = event.kind == :recusal and event.by.person == person
  match role {
    :author => steps_aside and event.by.role == :author
    :reviewer | :editor => steps_aside or has_part(event, person, :author)
  }
}

// A recused person is told nothing about other people alone. Every entry mentions them as "you", so
// they can't take what recused them for someone else's conflict of interest.
pub proof fn a_recused_view_is_all_about_you(
  history: [Event],
  policy: Policy,
  person: Person,
  after: Marker?,
  size: PageSize,
) {
  claim if page(history, policy, person, after, size) returns shown and shown.is_recused {
    every entry in shown.entries { entry.by.name == :you or entry.to?.name == :you }
  }
}

// It costs an author nothing to step aside from judging her own paper, and gains her nothing. Every
// answer is what it would have been without that recusal.
pub proof fn an_author_can_step_aside_from_judging(
  history: [Event],
  at: Int,
  purged: [Event],
  policy: Policy,
  person: Person,
  after: Marker?,
  size: PageSize,
) {
  require 0 <= at < history.size, purged == history.without(at)
  require history[at].kind == :recusal, history[at].by.role is :reviewer | :editor

  claim if page(history, policy, person) returns first and first.role == :author {
    answer(history, policy, person, after, size) == answer(purged, policy, person, after, size)
  }

  if Viewer.find(history, person) is some(viewer) and not may_see(history, at, policy, viewer) {
    hidden_events_leave_no_trace(history, at, purged, policy, person, after, size)
  }
}

// IN THE LIBRARY'S TERMS
// This relies on `Viewer.find` to say who is recused.

// After a recusal, no later event and no change of policy makes any difference to an answer.
pub proof fn a_recusal_is_final(
  earlier: [Event],
  later: [Event],
  policy: Policy,
  new_policy: Policy,
  person: Person,
  after: Marker?,
  size: PageSize,
) {
  require earlier.is_prefix_of(later), Viewer.find(earlier, person)?.is_recused == true

  claim answer(later, new_policy, person, after, size)
    == answer(earlier, policy, person, after, size)
  claim if after?.is_recused == false {
    answer(later, new_policy, person, after, size) == :refused(:stale_marker)
  }

  prove Viewer.find(later, person) == Viewer.find(earlier, person)

  if Viewer.find(earlier, person) is some(viewer) {
    entries.recused_ignore_policy(visible(earlier, policy, viewer), policy, new_policy, viewer)
  }
}
