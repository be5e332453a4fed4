// What must never happen to the people in a review. These claims speak only of the history, the
// policy and the page. They call none of the library's rules, so they can't move with a mistake in
// one.
part of views

// An author or a reviewer is shown only these of other people's events.
pub proof fn confidential_events_stay_hidden(
  history: [Event],
  policy: Policy,
  person: Person,
  after: Marker?,
  size: PageSize,
) {
  claim if page(history, policy, person, after, size) returns shown and not shown.is_recused {
    every entry in shown.entries {
      is_own(entry) or match shown.role {
        :editor => true
        :author => is_for_authors(entry.kind, policy)
        :reviewer => is_for_reviewers(entry.kind, policy)
      }
    }
  }

  if Viewer.find(history, person) is some(viewer) {
    feeds.visible_is_exact(history, policy, viewer)
  }
}

spec fn is_own(entry: Entry) -> Bool { entry.by.name == :you or entry.to?.name == :you }

spec fn is_for_authors(kind: Kind, policy: Policy) -> Bool {
  match kind {
    :submission | :revision | :coauthor | :decision(_) => true
    :invitation | :acceptance | :decline => policy.invitations_to_authors != :hidden
    :report => policy.reports_to_authors != :hidden
    :assignment | :comment | :recusal => false
  }
}

spec fn is_for_reviewers(kind: Kind, policy: Policy) -> Bool {
  match kind {
    :submission | :revision => true
    :decision(_) => policy.reviewers_see_decisions
    // A report that was held for a decision would betray that there had been one.
    :report => policy.reports_to_other_reviewers == :at_once
      or (policy.reports_to_other_reviewers == :after_decision and policy.reviewers_see_decisions)
    :coauthor | :assignment | :invitation | :acceptance | :decline | :comment | :recusal => false
  }
}

// Being invited isn't enough to read a review: a reviewer has to accept first.
pub proof fn a_reviewer_has_to_accept(
  history: [Event],
  policy: Policy,
  person: Person,
  after: Marker?,
  size: PageSize,
) {
  require every event in history { event.kind != :acceptance or event.by.person != person }

  claim if page(history, policy, person, after, size) returns shown
      and shown.role == :reviewer
      and not shown.is_recused {
    every entry in shown.entries { is_own(entry) or entry.kind == :submission }
  }

  if Viewer.find(history, person) is some(viewer) {
    feeds.visible_is_exact(history, policy, viewer)
    if viewer.party.role == :reviewer { feeds.never_engaged(history, viewer.party) }
  }
}
