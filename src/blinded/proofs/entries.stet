part of entries

// What `blind` makes of the event at one position. It settles every field of the entry.
internal spec fn is_entry_for(
  entry: Entry,
  events: [Event],
  at: Int,
  policy: Policy,
  viewer: Viewer,
) -> Bool {
  if not (0 <= at < events.size) { return false }

  event = events[at]
  so_far = events[..at + 1]
  text = if has_closed_text(events, at, policy, viewer.party) { "" } else { event.text }
  is_copy = entry.date == event.date and entry.kind == event.kind and entry.text == text
  by_fits = is_mention_of(
    entry.by,
    event.by,
    strangers(so_far, event.by.role, policy, viewer),
    policy,
    viewer,
  )
  to_fits = match (entry.to, event.to) {
    (some(mention), some(to)) =>
      is_mention_of(mention, to, strangers(so_far, to.role, policy, viewer), policy, viewer)
    (none, none) => true
    else => false
  }

  notes_fit = if viewer.party.role == :editor and not viewer.is_recused {
    entry.report_id == event.report_id and entry.warning == warning_for(event, events[..at], policy)
  } else {
    entry.report_id is none and entry.warning is none
  }

  entry.number == at + 1 and is_copy and by_fits and to_fits and notes_fit
}

spec fn is_mention_of(
  mention: Mention,
  party: Party,
  people: [Text],
  policy: Policy,
  viewer: Viewer,
) -> Bool {
  mention.role == party.role and match mention.name {
    :you => viewer.recognizes(party)
    :real(person) => not viewer.recognizes(party)
      and knows_names(viewer, party.role, policy)
      and person == party.person
    :stand_in(number) =>
      is_stranger(party, policy, viewer) and people.find(party.person) == number - 1
  }
}

spec fn is_stranger(party: Party, policy: Policy, viewer: Viewer) -> Bool {
  not viewer.recognizes(party) and not knows_names(viewer, party.role, policy)
}

// The people in one role who need stand-ins, in the order that these events first name them.
spec fn strangers(events: [Event], role: Role, policy: Policy, viewer: Viewer) -> [Text] {
  last = events.last() else return []
  earlier = strangers(events[..events.size - 1], role, policy, viewer)
  with_actor = meet(earlier, role, last.by, policy, viewer)
  if last.to is some(to) { meet(with_actor, role, to, policy, viewer) } else { with_actor }
}

spec fn meet(people: [Text], role: Role, party: Party, policy: Policy, viewer: Viewer) -> [Text] {
  is_new =
    party.role == role and is_stranger(party, policy, viewer) and not people.has(party.person)
  if is_new { people + [party.person] } else { people }
}

spec fn Cast.people(self, role: Role) -> [Text] {
  match role {
    :author => @authors.keys()
    :reviewer => @reviewers.keys()
    :editor => @editors.keys()
  }
}

// A recused viewer knows no names, whatever the policy.
internal proof fn recused_ignore_policy(
  events: [Event],
  one: Policy,
  other: Policy,
  viewer: Viewer,
) {
  require viewer.is_recused
  require if viewer.party.role == :reviewer {
    every event in events { event.kind is not :decision(_) }
  }

  claim blind(events, one, viewer) == blind(events, other, viewer)

  prove every at in 0..events.size {
    every role: Role {
      strangers(events[..at + 1], role, one, viewer)
        == strangers(events[..at + 1], role, other, viewer)
    }
  }
}

// Whether two lists of events are the same apart from ids, and from texts that are closed to this
// viewer.
spec fn read_alike(one: [Event], other: [Event], policy: Policy, viewer: Party) -> Bool {
  are_twins(one, other) and every at, event in one {
    is_closed = has_closed_text(one, at, policy, viewer)
    is_closed == has_closed_text(other, at, policy, viewer)
      and (is_closed or event.text == other[at].text)
  }
}

// Ids and closed texts make no difference to the entries of a viewer who doesn't get them.
internal proof fn blind_ignores_ids_and_closed_texts(
  events: [Event],
  reworded: [Event],
  policy: Policy,
  viewer: Viewer,
) {
  require read_alike(events, reworded, policy, viewer.party)
  require viewer.party.role != :editor or viewer.is_recused

  claim blind(events, policy, viewer) == blind(reworded, policy, viewer)

  prove every at in 0..events.size {
    every role: Role {
      strangers(events[..at + 1], role, policy, viewer)
        == strangers(reworded[..at + 1], role, policy, viewer)
    }
  }
}

// Two people whose names are hidden get the same stand-ins if they change places.
internal proof fn blind_ignores_swap(
  events: [Event],
  swapped: [Event],
  swap: Swap,
  policy: Policy,
  viewer: Viewer,
) {
  require swapped == swap.events(events)
  require swap.spares(viewer.party.person), not knows_names(viewer, swap.role, policy)

  claim blind(events, policy, viewer) == blind(swapped, policy, viewer)

  spec real = blind(events, policy, viewer)
  spec other = blind(swapped, policy, viewer)
  prove every at in 0..events.size { real[at] == other[at] } by {
    entry_ignores_swap(real[at], other[at], events, at, swap, policy, viewer)
  }
}

proof fn entry_ignores_swap(
  real: Entry,
  other: Entry,
  events: [Event],
  at: Int,
  swap: Swap,
  policy: Policy,
  viewer: Viewer,
) {
  require swap.spares(viewer.party.person), not knows_names(viewer, swap.role, policy)
  require is_entry_for(real, events, at, policy, viewer)
  require is_entry_for(other, swap.events(events), at, policy, viewer)

  claim real == other

  prove is_stray(events, at, viewer.party) == is_stray(swap.events(events), at, viewer.party)

  so_far = events[..at + 1]
  prove swap.events(events)[..at + 1] == swap.events(so_far)
  number_ignores_swap(so_far, events[at].by, swap, policy, viewer)
  if events[at].to is some(to) { number_ignores_swap(so_far, to, swap, policy, viewer) }
}

proof fn number_ignores_swap(
  events: [Event],
  party: Party,
  swap: Swap,
  policy: Policy,
  viewer: Viewer,
) {
  require swap.spares(viewer.party.person)

  claim strangers(swap.events(events), party.role, policy, viewer).find(swap.party(party).person)
    == strangers(events, party.role, policy, viewer).find(party.person)

  strangers_follow_swap(events, party.role, swap, policy, viewer)
}

proof fn strangers_follow_swap(
  events: [Event],
  role: Role,
  swap: Swap,
  policy: Policy,
  viewer: Viewer,
) {
  require swap.spares(viewer.party.person)

  claim strangers(swap.events(events), role, policy, viewer)
    == strangers(events, role, policy, viewer).map(person => swap.person(role, person))

  if events.last() is some(last) {
    earlier = events[..events.size - 1]
    strangers_follow_swap(earlier, role, swap, policy, viewer)
    prove swap.events(events)[..earlier.size] == swap.events(earlier)
    people = strangers(earlier, role, policy, viewer)
    meet_follows_swap(people, role, last.by, swap, policy, viewer)
    if last.to is some(to) {
      meet_follows_swap(meet(people, role, last.by, policy, viewer), role, to, swap, policy, viewer)
    }
  }
}

proof fn meet_follows_swap(
  people: [Text],
  role: Role,
  party: Party,
  swap: Swap,
  policy: Policy,
  viewer: Viewer,
) {
  require swap.spares(viewer.party.person)

  claim meet(
    people.map(person => swap.person(role, person)),
    role,
    swap.party(party),
    policy,
    viewer,
  ) == meet(people, role, party, policy, viewer).map(person => swap.person(role, person))
}

internal spec fn are_told_apart(a: Entry, of_a: Event, b: Entry, of_b: Event) -> Bool {
  (a.by == b.by) == (of_a.by == of_b.by)
    and (a.to == b.by) == (of_a.to == of_b.by)
    and (a.to == b.to) == (of_a.to == of_b.to)
}

internal proof fn mentions_are_distinct(events: [Event], policy: Policy, viewer: Viewer) {
  claim every i in 0..events.size {
    every j in 0..events.size {
      every a: Entry {
        every b: Entry {
          if is_entry_for(a, events, i, policy, viewer)
              and is_entry_for(b, events, j, policy, viewer) {
            are_told_apart(a, events[i], b, events[j])
          }
        }
      }
    }
  }

  prove every at in 0..events.size {
    every role: Role {
      strangers(events[..at + 1], role, policy, viewer)
        .is_prefix_of(strangers(events, role, policy, viewer))
    }
  } by {
    strangers_only_grow(events, at + 1, policy, viewer)
  }
}

proof fn strangers_only_grow(events: [Event], size: Int, policy: Policy, viewer: Viewer) {
  require 0 <= size <= events.size

  claim every role: Role {
    strangers(events[..size], role, policy, viewer)
      .is_prefix_of(strangers(events, role, policy, viewer))
  }

  if size < events.size {
    strangers_only_grow(events[..events.size - 1], size, policy, viewer)
  }
}
