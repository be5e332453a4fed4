// The claims behind "Names" in README.md.
part of views

// INDEPENDENT OF THE LIBRARY'S RULES

// Only an editor who hasn't recused is told who a reviewer is, and no reviewer is told who an
// author is. This goes by each mention's role, so a person may still be named in another role.
pub proof fn names_stay_hidden(
  history: [Event],
  policy: Policy,
  person: Person,
  after: Marker?,
  size: PageSize,
) {
  claim if page(history, policy, person, after, size) returns shown {
    every entry in shown.entries {
      is_blind(entry.by, shown) and if entry.to is some(to) { is_blind(to, shown) }
    }
  }
}

spec fn is_blind(mention: Mention, shown: Page) -> Bool {
  if mention.name is not :real(_) { return true }
  not shown.is_recused and match shown.role {
    :editor => true
    :author => mention.role != :reviewer
    :reviewer => mention.role == :editor
  }
}

// Under `editors_are_named: false`, only the editors are told who an editor is.
pub proof fn unnamed_editors_stay_unnamed(
  history: [Event],
  policy: Policy,
  person: Person,
  after: Marker?,
  size: PageSize,
) {
  require not policy.editors_are_named

  claim if page(history, policy, person, after, size) returns shown and shown.role != :editor {
    every entry in shown.entries {
      every mention in mentions(entry) { mention.role != :editor or mention.name is not :real(_) }
    }
  }
}

// This follows a person through all their roles. A reviewer gets nobody's name unless the history
// has that person as an editor, and an author gets nobody's whom it has only as a reviewer.
pub proof fn a_name_needs_a_public_role(
  history: [Event],
  policy: Policy,
  person: Person,
  after: Marker?,
  size: PageSize,
  other: Person,
) {
  claim if page(history, policy, person, after, size) returns shown
      and shown.entries.any(entry => gives_real_name(entry, other)) {
    shown.role == :editor
      or (policy.editors_are_named and appears_as(history, other, :editor))
      or (shown.role == :author and appears_as(history, other, :author))
  }

  if Viewer.find(history, person) is some(viewer) {
    feeds.sources_are_exact(history, policy, viewer)
  }
}

spec fn gives_real_name(entry: Entry, person: Person) -> Bool {
  entry.by.name == :real(person) or entry.to?.name == :real(person)
}

// IN THE LIBRARY'S TERMS
// This relies on `Viewer.find`, and on `sources` to say which event each entry is of.

// Across all of a viewer's pages, two mentions are the same just if they're of one person in one
// role. So no two reviewers share a stand-in, and none has two.
pub proof fn stand_ins_tell_people_apart(
  history: [Event],
  policy: Policy,
  person: Person,
  afters: (Marker?, Marker?),
  size: PageSize,
) {
  claim if page(history, policy, person, afters.0, size) returns one
      and page(history, policy, person, afters.1, size) returns other
      and Viewer.find(history, person) is some(viewer) {
    places = sources(history, policy, viewer)
    every a in one.entries {
      every b in other.entries {
        entries.are_told_apart(a, history[places[a.number - 1]], b, history[places[b.number - 1]])
      }
    }
  }

  if Viewer.find(history, person) is some(viewer) {
    feeds.sources_are_exact(history, policy, viewer)
    entries.mentions_are_distinct(visible(history, policy, viewer), policy, viewer)
  }
}
