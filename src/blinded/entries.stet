// Numbers a viewer's events, replaces the names that they may not know, and leaves out the texts
// that they may not read. This module is given only the visible events, so it has nothing hidden
// that it could count.
part proofs/entries

import json { Json }
import time
import ./closed_texts { ClosedTextFinder, has_closed_text, is_stray }
import ./events { Event, Kind, Party, Person, ReportId, Role }
import ./feeds { are_twins }
import ./policies { Policy }
import ./proofs/swaps { Swap }
import ./viewers { Viewer }
import ./warnings { WarningFinder, Warning, warning_for }

// A role's stand-ins count from 1, in the order in which this viewer first sees them. So one
// viewer's "Reviewer 1" may be another's "Reviewer 2".
pub type Name = you | real(Person) | stand_in(Int)

pub data Mention { role: Role, name: Name }

// An event as one viewer sees it. Each viewer's entries are numbered from 1, with no gaps.
pub data Entry {
  number: Int,
  date: time.Date,
  kind: Kind,
  by: Mention,
  to: Mention?,
  text: Text,
  // Only an editor who isn't recused gets these two. Ids often count up, so one could betray the
  // reports that came before it.
  report_id: ReportId? = none,
  warning: Warning? = none,
}

pub Entry is Json

internal fn knows_names(viewer: Viewer, role: Role, policy: Policy) -> Bool {
  claim if viewer.party.role == :author and role == :reviewer { not result }
  claim if viewer.party.role == :reviewer and role != :editor { not result }

  // The claims about `page` are stated through this function, so every other answer is settled too.
  claim result
    == (not viewer.is_recused and match (viewer.party.role, role) {
      (:editor, _) | (:author, :author) => true
      (_, :editor) => policy.editors_are_named
      else => false
    })

  if viewer.is_recused { return false }
  if viewer.party.role == :editor { return true }
  match role {
    :author => viewer.party.role == :author
    :reviewer => false
    :editor => policy.editors_are_named
  }
}

internal fn blind(visible: [Event], policy: Policy, viewer: Viewer) -> List<Entry> {
  claim result.size == visible.size
  claim every at, entry in result { is_entry_for(entry, visible, at, policy, viewer) }

  gets_ids = viewer.party.role == :editor and not viewer.is_recused
  var cast = Cast {}, warning_finder = WarningFinder(), text_finder = ClosedTextFinder()
  var entries = List<Entry>()
  entries.reserve(visible.size)
  for at, event in visible {
    invariant entries.size == at
    invariant every i, entry in entries { is_entry_for(entry, visible, i, policy, viewer) }
    invariant every role: Role {
      cast.people(role) == strangers(visible[..at], role, policy, viewer)
    }

    invariant text_finder.covers(visible[..at], viewer.party)
    invariant if gets_ids { warning_finder.covers(visible[..at]) }

    proof {
      if gets_ids {
        warnings.warning_is_exact(warning_finder, event, visible[..at], policy)
      }
    }

    by = cast.mention(event.by, policy, viewer)
    to = if event.to is some(party) { cast.mention(party, policy, viewer) } else { none }
    is_closed = text_finder.next_is_closed(visible, at, policy, viewer.party)
    entries.push(Entry {
      number: at + 1,
      date: event.date,
      kind: event.kind,
      by,
      to,
      text: if is_closed { "" } else { event.text },
      report_id: if gets_ids { event.report_id } else { none },
      warning: if gets_ids { warning_finder.warning(event, policy) } else { none },
    })

    if gets_ids { warning_finder.add(visible, at) }
  }

  entries
}

// The people who have been given stand-ins so far, in order. Someone with two roles is in two sets,
// so nothing links their stand-ins.
type Cast { authors: Set<Text> = Set(), reviewers: Set<Text> = Set(), editors: Set<Text> = Set() }

fn Cast.mention(edit self, party: Party, policy: Policy, viewer: Viewer) -> Mention {
  claim every role: Role {
    @people(role) == meet((old self).people(role), role, party, policy, viewer)
  }

  claim is_mention_of(result, party, @people(party.role), policy, viewer)

  role = party.role
  if viewer.recognizes(party) { return Mention { role, name: :you } }
  if knows_names(viewer, role, policy) { return Mention { role, name: :real(party.person) } }

  number = match role {
    :author => enroll(edit @authors, party.person)
    :reviewer => enroll(edit @reviewers, party.person)
    :editor => enroll(edit @editors, party.person)
  }

  Mention { role, name: :stand_in(number) }
}

// Returns the person's number in the set, adding them if they're new.
fn enroll(edit people: Set<Text>, person: Str) -> Int {
  claim people.keys()
    == if (old people).keys().has(person) {
      (old people).keys()
    } else {
      (old people).keys() + [person]
    }

  claim people.keys().find(person) == result - 1

  if people.position(person) is some(at) { return at + 1 }
  people.add(person)
  people.size
}
