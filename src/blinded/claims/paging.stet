// The claims behind "Paging" in README.md. `page` has more of its own, and markers.stet proves
// that a marker reads back from its text.
part of views

// IN THE LIBRARY'S TERMS
// These rely on `Viewer.find` to say who is recused.

// New events leave the entries that a viewer has read as they were, unless they recuse the viewer.
pub proof fn entries_never_change(
  earlier: [Event],
  later: [Event],
  policy: Policy,
  person: Person,
  after: Marker?,
  size: PageSize,
) {
  require earlier.is_prefix_of(later), Viewer.find(later, person)?.is_recused == false

  claim if page(earlier, policy, person, after, size) returns was {
    page(later, policy, person, after, size) returns now and was.entries.is_prefix_of(now.entries)
  }

  if Viewer.find(later, person) is some(viewer) {
    feeds.visible_only_grows(later, earlier.size, policy, viewer)
  }
}

// The marker of any page is accepted later, unless the viewer has been recused in between. That
// page and the next then hold just what one longer page would, so nothing is skipped or repeated.
pub proof fn pages_join_up(
  earlier: [Event],
  later: [Event],
  policy: Policy,
  person: Person,
  after: Marker?,
  size: PageSize,
  next_size: PageSize,
  long_size: PageSize,
) {
  require earlier.is_prefix_of(later)

  claim if page(earlier, policy, person, after, size) returns first
      and Viewer.find(later, person)?.is_recused == first.is_recused
      and long_size == first.entries.size + next_size {
    page(later, policy, person, first.next, next_size) returns second
      and page(later, policy, person, after, long_size) returns long
      and first.entries + second.entries == long.entries
  }

  if Viewer.find(later, person) is some(viewer) and not viewer.is_recused {
    feeds.visible_only_grows(later, earlier.size, policy, viewer)
  }
}
