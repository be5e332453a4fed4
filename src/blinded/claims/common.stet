// What the library promises about `page`, for every history, policy, person, marker and page size.
// Each other file in this folder has the claims for one heading of README.md's "What's proved", in
// up to two groups.
//
// - Those that are independent of the library's rules speak only of the history, the policy and the
//   page, so they can't move with a mistake in one of those rules. What they require and claim uses
//   only the words in this file, those in their own group, and `are_twins`. The steps that follow
//   may use anything, since they only guide the proof.
// - Those in the library's terms also use its own definitions, and are only as right as those are.
part of views

// All that a caller gets from `page`. A refusal could betray something too, so it's compared as
// well.
pub type Answer = shown(Page) | refused(Refusal)

fn answer(
  history: [Event],
  policy: Policy,
  person: Person,
  after: Marker?,
  size: PageSize,
) -> Answer {
  :shown(page(history, policy, person, after, size) catch refusal { return :refused(refusal) })
}

spec fn viewer_of(shown: Page, person: Person) -> Viewer {
  Viewer { party: Party { role: shown.role, person }, is_recused: shown.is_recused }
}

// Whether the entry has the event's date, kind and text, and its mentions stand for the event's
// people.
spec fn tells_of(entry: Entry, event: Event, viewer: Viewer) -> Bool {
  to_fits = match (entry.to, event.to) {
    (some(mention), some(to)) => stands_for(mention, to, viewer)
    (none, none) => true
    else => false
  }

  is_copy = entry.date == event.date and entry.kind == event.kind and entry.text == event.text
  is_copy and stands_for(entry.by, event.by, viewer) and to_fits
}

// "You" is the viewer in their own role, or in any role once they're recused, and never anyone
// else.
spec fn stands_for(mention: Mention, party: Party, viewer: Viewer) -> Bool {
  is_viewer =
    party.person == viewer.party.person and (party.role == viewer.party.role or viewer.is_recused)
  mention.role == party.role
    and (mention.name == :you) == is_viewer
    and if mention.name is :real(person) { person == party.person }
}

spec fn is_by_or_to_you(entry: Entry, role: Role) -> Bool {
  you = Mention { role, name: :you }
  entry.by == you or entry.to == you
}

spec fn mentions(entry: Entry) -> [Mention] {
  if entry.to is some(to) { [entry.by, to] } else { [entry.by] }
}

spec fn appears_as(history: [Event], person: Person, role: Role) -> Bool {
  any event in history { has_part(event, person, role) }
}

spec fn has_part(event: Event, person: Person, role: Role) -> Bool {
  (event.by.person == person and event.by.role == role)
    or (event.to?.person == person and event.to?.role == role)
}

spec fn holds_reports(policy: Policy, role: Role) -> Bool {
  match role {
    :editor => false
    :author => policy.reports_to_authors != :at_once
    :reviewer => policy.reports_to_other_reviewers != :at_once
  }
}
