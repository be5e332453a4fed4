part of views

// Any ids may change if the same events still match, and so may any text that the viewer doesn't
// read.
proof fn unread_changes_are_ignored(
  one: [Event],
  other: [Event],
  policy: Policy,
  viewer: Viewer,
  after: Marker?,
  size: PageSize,
) {
  spec person = viewer.party.person

  require are_twins(one, other), Viewer.find(one, person) == viewer
  require viewer.party.role != :editor or viewer.is_recused
  require feeds.run_alike(one, other, viewer.party)
  require every at in 0..one.size { feeds.match_alike(one, other, at) }
  require every at in 0..one.size {
    if may_see(one, at, policy, viewer) and not has_closed_text(one, at, policy, viewer.party) {
      source = screening_of(one, at, policy, viewer) else at
      one[source].text == other[source].text
    }
  }

  claim answer(one, policy, person, after, size) == answer(other, policy, person, after, size)

  prove every at in 0..one.size { arrives_alike(one, other, at, policy, viewer) } by {
    feeds.screening_is_alike(one, other, at, policy, viewer)
  }

  twins_get_one_answer(one, other, policy, viewer, after, size)
}

// Histories that differ only in texts and ids give one answer, if each event reaches the viewer
// reading the same.
proof fn twins_get_one_answer(
  one: [Event],
  other: [Event],
  policy: Policy,
  viewer: Viewer,
  after: Marker?,
  size: PageSize,
) {
  spec person = viewer.party.person

  require are_twins(one, other), Viewer.find(one, person) == viewer
  require viewer.party.role != :editor or viewer.is_recused
  require feeds.run_alike(one, other, viewer.party)
  require every at in 0..one.size { arrives_alike(one, other, at, policy, viewer) }

  claim answer(one, policy, person, after, size) == answer(other, policy, person, after, size)

  prove Viewer.find(one, person) == Viewer.find(other, person)
  feeds.status_is_alike(one, other, policy, viewer)
  feeds.sources_are_alike(one, other, policy, viewer)
  feeds.sources_are_exact(one, policy, viewer)
  feeds.sources_are_exact(other, policy, viewer)

  // In both histories, the viewer's own events are enough to tell which screenings are stray.
  feeds.strays_are_exact(one, policy, viewer)
  feeds.strays_are_exact(other, policy, viewer)
  entries.blind_ignores_ids_and_closed_texts(
    visible(one, policy, viewer),
    visible(other, policy, viewer),
    policy,
    viewer,
  )
}

spec fn arrives_alike(
  one: [Event],
  other: [Event],
  at: Int,
  policy: Policy,
  viewer: Viewer,
) -> Bool {
  require 0 <= at < one.size, one.size == other.size

  has_one_text =
    as_redacted(one, at, policy, viewer).text == as_redacted(other, at, policy, viewer).text
  is_withheld(one, at, policy, viewer) == is_withheld(other, at, policy, viewer)
    and if may_see(one, at, policy, viewer) {
      is_closed = has_closed_text(one, at, policy, viewer.party)
      is_closed == has_closed_text(other, at, policy, viewer.party) and (is_closed or has_one_text)
    }
}
