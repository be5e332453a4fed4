// What the library promises about `page`, for every history, policy, person, marker and page size.
part of views

// All that a caller gets from `page`. A refusal could betray something too, so it's compared as
// well.
pub type Answer = shown(Page) | refused(Refusal)

fn answer(
  history: [Event],
  policy: Policy,
  person: Person,
  after: Marker?,
  size: PageSize,
) -> Answer {
  :shown(page(history, policy, person, after, size) catch refusal { return :refused(refusal) })
}

// A hidden event leaves no trace. To compare two histories, remove theirs one at a time. A report
// that was withheld in time is hidden too. The one exception is the screening that counts for a
// report whose turn has come. A report counts as one with its repeats, so remove those first.
pub proof fn hidden_events_leave_no_trace(
  history: [Event],
  at: Int,
  purged: [Event],
  policy: Policy,
  person: Person,
  after: Marker?,
  size: PageSize,
) {
  require 0 <= at < history.size, purged == history.without(at), not has_repeats(history, at)
  require if Viewer.find(history, person) is some(viewer) {
    not may_see(history, at, policy, viewer) and not settles_a_report(history, at, policy, viewer)
  }

  claim answer(history, policy, person, after, size) == answer(purged, policy, person, after, size)

  prove Viewer.find(history, person) == Viewer.find(purged, person)

  if Viewer.find(history, person) is some(viewer) {
    feeds.hidden_event_is_ignored(history, at, policy, viewer)
  }
}

// A report that's screened in time gives just what it would have if it had never been written, or
// had been written that way, with no id for a screening to find. Do that to each report in turn,
// and the screenings settle nothing, so they can be removed like any hidden event. Here too, a
// report's repeats are removed first.
pub proof fn screening_rewrites_the_past(
  history: [Event],
  at: Int,
  as_if: [Event],
  policy: Policy,
  viewer: Viewer,
  after: Marker?,
  size: PageSize,
) {
  spec person = viewer.party.person

  require 0 <= at < history.size, Viewer.find(history, person) == viewer
  require not is_repeat(history, at), not has_repeats(history, at)
  require screening_of(history, at, policy, viewer) is some(i) and match history[i].kind {
    :withholding => as_if == history.without(at)
    else => as_if
      == history.with_item_at(at, Event { ..history[at], text: history[i].text, report_id: none })
  }

  claim answer(history, policy, person, after, size) == answer(as_if, policy, person, after, size)

  if is_withheld(history, at, policy, viewer) {
    hidden_events_leave_no_trace(history, at, as_if, policy, person, after, size)
  } else {
    prove every i in 0..history.size { arrives_alike(history, as_if, i, policy, viewer) } by {
      if i != at { feeds.screening_is_alike(history, as_if, i, policy, viewer) }
    }

    twins_get_one_answer(history, as_if, policy, viewer, after, size)
  }
}

// An editor can trust a screening that has no warning. It came in time for every author and every
// reviewer but the writer, for each report that it applies to.
pub proof fn a_screening_with_no_warning_is_in_time(
  history: [Event],
  at: Int,
  policy: Policy,
  editor: Person,
  after: Marker?,
  size: PageSize,
  reader: Viewer,
) {
  require 0 <= at < history.size, reader.party.role != :editor, history[at].by != reader.party

  claim if page(history, policy, editor, after, size) returns shown
      and shown.role == :editor
      and not shown.is_recused {
    every entry in shown.entries {
      i = entry.number - 1
      if at < i and screens(history[i], history[at]) and entry.warning is none {
        screening_of(history[..i + 1], at, policy, reader) == i
      }
    }
  }

  feeds.editor_gets_all(history, policy, Viewer {
    party: Party { role: :editor, person: editor },
    is_recused: false,
  })
}

// A report is screened in one way for all the authors who aren't recused, whenever they were added.
pub proof fn authors_get_the_same_reports(
  history: [Event],
  at: Int,
  policy: Policy,
  one: Viewer,
  other: Viewer,
) {
  require 0 <= at < history.size, history[at].kind == :report
  require one.party.role == :author, other.party.role == :author
  require not one.is_recused, not other.is_recused

  claim may_see(history, at, policy, one) == may_see(history, at, policy, other)
  claim as_redacted(history, at, policy, one) == as_redacted(history, at, policy, other)

  feeds.authors_are_alike(history, at, policy, one, other)
}

// A hidden identity leaves no trace: the answer is the same if someone else had played that part.
pub proof fn hidden_identities_leave_no_trace(
  history: [Event],
  swap: Swap,
  swapped: [Event],
  policy: Policy,
  person: Person,
  after: Marker?,
  size: PageSize,
) {
  require swapped == swap.events(history), swap.spares(person)
  require if Viewer.find(history, person) is some(viewer) {
    not entries.knows_names(viewer, swap.role, policy)
  }

  claim answer(history, policy, person, after, size) == answer(swapped, policy, person, after, size)

  prove Viewer.find(history, person) == Viewer.find(swapped, person)

  if Viewer.find(history, person) is some(viewer) {
    feeds.visible_follows_swap(history, swap, policy, viewer)
    entries.blind_ignores_swap(
      visible(history, policy, viewer),
      visible(swapped, policy, viewer),
      swap,
      policy,
      viewer,
    )
  }
}

// Only an editor who hasn't recused is told who a reviewer is, and no reviewer is told who an
// author is. This goes by each mention's role, so a person may still be named in another role.
pub proof fn names_stay_hidden(
  history: [Event],
  policy: Policy,
  person: Person,
  after: Marker?,
  size: PageSize,
) {
  claim if page(history, policy, person, after, size) returns shown {
    every entry in shown.entries {
      is_blind(entry.by, shown) and if entry.to is some(to) { is_blind(to, shown) }
    }
  }
}

spec fn is_blind(mention: Mention, shown: Page) -> Bool {
  if mention.name is not :real(_) { return true }
  not shown.is_recused and match shown.role {
    :editor => true
    :author => mention.role != :reviewer
    :reviewer => mention.role == :editor
  }
}

// Every entry is of an event that the viewer may see. A private comment is one that they wrote or
// were sent, unless they're an editor.
pub proof fn only_permitted_events_are_shown(
  history: [Event],
  policy: Policy,
  person: Person,
  after: Marker?,
  size: PageSize,
) {
  claim if page(history, policy, person, after, size) returns shown
      and Viewer.find(history, person) is some(viewer) {
    every entry in shown.entries {
      at = sources(history, policy, viewer)[entry.number - 1]
      tells_of(entry, as_redacted_or_blanked(history, at, policy, viewer), viewer)
        and may_see(history, at, policy, viewer)
    }
  }

  claim if page(history, policy, person, after, size) returns shown
      and shown.role != :editor
      and not shown.is_recused {
    every entry in shown.entries {
      if entry.kind == :comment { entry.by.name == :you or entry.to?.name == :you }
    }
  }

  if Viewer.find(history, person) is some(viewer) {
    feeds.sources_are_exact(history, policy, viewer)
    feeds.strays_are_exact(history, policy, viewer)
  }
}

// The event at this position as it was redacted for the viewer, or with no text if that's closed.
spec fn as_redacted_or_blanked(history: [Event], at: Int, policy: Policy, viewer: Viewer) -> Event {
  require 0 <= at < history.size

  event = as_redacted(history, at, policy, viewer)
  is_closed = has_closed_text(history, at, policy, viewer.party)
  if is_closed { Event { ..event, text: "" } } else { event }
}

// Whether the entry has the event's date, kind and text, and its mentions stand for the event's
// people.
spec fn tells_of(entry: Entry, event: Event, viewer: Viewer) -> Bool {
  to_fits = match (entry.to, event.to) {
    (some(mention), some(to)) => stands_for(mention, to, viewer)
    (none, none) => true
    else => false
  }

  is_copy = entry.date == event.date and entry.kind == event.kind and entry.text == event.text
  is_copy and stands_for(entry.by, event.by, viewer) and to_fits
}

// "You" is the viewer in their own role, or in any role once they're recused, and never anyone
// else.
spec fn stands_for(mention: Mention, party: Party, viewer: Viewer) -> Bool {
  is_viewer =
    party.person == viewer.party.person and (party.role == viewer.party.role or viewer.is_recused)
  mention.role == party.role
    and (mention.name == :you) == is_viewer
    and if mention.name is :real(person) { person == party.person }
}

// A page that's large enough for the whole view has one entry for each event that the viewer may
// see. They're matched by position, so two events count as two however alike they are.
pub proof fn permitted_events_are_shown_once(
  history: [Event],
  policy: Policy,
  person: Person,
  size: PageSize,
) {
  claim if page(history, policy, person, none, size) returns shown
      and not shown.has_more
      and Viewer.find(history, person) is some(viewer) {
    places = sources(history, policy, viewer)
    permitted = range_list(0, history.size).filter(at => may_see(history, at, policy, viewer))
    is_permutation(places, permitted)
      and shown.entries.size == permitted.size
      and every i, entry in shown.entries {
        tells_of(entry, as_redacted_or_blanked(history, places[i], policy, viewer), viewer)
      }
  }

  if Viewer.find(history, person) is some(viewer) {
    feeds.sources_are_exact(history, policy, viewer)
    feeds.strays_are_exact(history, policy, viewer)
    feeds.sources_are_the_permitted(history, policy, viewer)
  }
}

// Across all of a viewer's pages, two mentions are the same just if they're of one person in one
// role. So no two reviewers share a stand-in, and none has two.
pub proof fn stand_ins_tell_people_apart(
  history: [Event],
  policy: Policy,
  person: Person,
  afters: (Marker?, Marker?),
  size: PageSize,
) {
  claim if page(history, policy, person, afters.0, size) returns one
      and page(history, policy, person, afters.1, size) returns other
      and Viewer.find(history, person) is some(viewer) {
    places = sources(history, policy, viewer)
    every a in one.entries {
      every b in other.entries {
        entries.are_told_apart(a, history[places[a.number - 1]], b, history[places[b.number - 1]])
      }
    }
  }

  if Viewer.find(history, person) is some(viewer) {
    feeds.sources_are_exact(history, policy, viewer)
    entries.mentions_are_distinct(visible(history, policy, viewer), policy, viewer)
  }
}

// After a recusal, no later event and no change of policy makes any difference to an answer.
pub proof fn a_recusal_is_final(
  earlier: [Event],
  later: [Event],
  policy: Policy,
  new_policy: Policy,
  person: Person,
  after: Marker?,
  size: PageSize,
) {
  require earlier.is_prefix_of(later), Viewer.find(earlier, person)?.is_recused == true

  claim answer(later, new_policy, person, after, size)
    == answer(earlier, policy, person, after, size)
  claim if after?.is_recused == false {
    answer(later, new_policy, person, after, size) == :refused(:stale_marker)
  }

  prove Viewer.find(later, person) == Viewer.find(earlier, person)

  if Viewer.find(earlier, person) is some(viewer) {
    entries.recused_ignore_policy(visible(earlier, policy, viewer), policy, new_policy, viewer)
  }
}

// New events leave the entries that a viewer has read as they were, unless they recuse the viewer.
pub proof fn entries_never_change(
  earlier: [Event],
  later: [Event],
  policy: Policy,
  person: Person,
  after: Marker?,
  size: PageSize,
) {
  require earlier.is_prefix_of(later), Viewer.find(later, person)?.is_recused == false

  claim if page(earlier, policy, person, after, size) returns was {
    page(later, policy, person, after, size) returns now and was.entries.is_prefix_of(now.entries)
  }

  if Viewer.find(later, person) is some(viewer) {
    feeds.visible_only_grows(later, earlier.size, policy, viewer)
  }
}

// The marker of any page is accepted later, unless the viewer has been recused in between. That
// page and the next then hold just what one longer page would, so nothing is skipped or repeated.
pub proof fn pages_join_up(
  earlier: [Event],
  later: [Event],
  policy: Policy,
  person: Person,
  after: Marker?,
  size: PageSize,
  next_size: PageSize,
  long_size: PageSize,
) {
  require earlier.is_prefix_of(later)

  claim if page(earlier, policy, person, after, size) returns first
      and Viewer.find(later, person)?.is_recused == first.is_recused
      and long_size == first.entries.size + next_size {
    page(later, policy, person, first.next, next_size) returns second
      and page(later, policy, person, after, long_size) returns long
      and first.entries + second.entries == long.entries
  }

  if Viewer.find(later, person) is some(viewer) and not viewer.is_recused {
    feeds.visible_only_grows(later, earlier.size, policy, viewer)
  }
}

// A history has one status, and a page has that or none. Nobody who is recused gets it. Every other
// author and editor does, and a reviewer does just while they're engaged and are shown decisions.
pub proof fn a_page_has_the_true_status_or_none(
  history: [Event],
  policy: Policy,
  person: Person,
  after: Marker?,
  size: PageSize,
) {
  spec reviewer = Party { role: :reviewer, person }
  spec is_following = is_engaged(history, reviewer) and policy.reviewers_see_decisions

  claim if page(history, policy, person, after, size) returns shown {
    gets_it = not shown.is_recused and (shown.role != :reviewer or is_following)
    shown.status == if gets_it { status_by(history) } else { none }
  }
}

// Whoever gets the status may see every event that it goes by.
pub proof fn a_status_rests_on_nothing_hidden(
  history: [Event],
  policy: Policy,
  person: Person,
  after: Marker?,
  size: PageSize,
) {
  claim if page(history, policy, person, after, size) returns shown
      and shown.status is not none
      and Viewer.find(history, person) is some(viewer) {
    every at, event in history {
      if event.kind is :submission | :revision | :decision(_) {
        may_see(history, at, policy, viewer)
      }
    }
  }

  if Viewer.find(history, person) is some(viewer) and gets_status(history, policy, viewer) {
    feeds.status_events_are_seen(history, policy, viewer)
  }
}

// Everyone's last activity is the greatest date of the events that they may see.
pub proof fn the_last_activity_is_the_latest_visible_date(
  history: [Event],
  policy: Policy,
  person: Person,
  after: Marker?,
  size: PageSize,
) {
  claim if page(history, policy, person, after, size) returns shown
      and Viewer.find(history, person) is some(viewer) {
    (any at, event in history {
      may_see(history, at, policy, viewer) and event.date == shown.last_activity
    })
      and every at, event in history {
        if may_see(history, at, policy, viewer) { event.date <= shown.last_activity }
      }
  }

  if Viewer.find(history, person) is some(viewer) {
    feeds.sources_are_exact(history, policy, viewer)
  }
}

// No marker or size changes a page's status or last activity, even if it has no entries.
pub proof fn pages_agree_on_where_the_paper_stands(
  history: [Event],
  policy: Policy,
  person: Person,
  afters: (Marker?, Marker?),
  sizes: (PageSize, PageSize),
) {
  claim if page(history, policy, person, afters.0, sizes.0) returns one
      and page(history, policy, person, afters.1, sizes.1) returns other {
    one.status == other.status and one.last_activity == other.last_activity
  }
}
