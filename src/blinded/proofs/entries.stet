part of entries

// What `blind` makes of the event at one position. It settles every field of the entry.
internal spec fn is_entry_for(
  entry: Entry,
  events: [Event],
  at: Int,
  policy: Policy,
  viewer: Viewer,
) -> Bool {
  if not (0 <= at < events.size) { return false }

  event = events[at]
  so_far = events[..at + 1]
  is_copy = entry.date == event.date and entry.kind == event.kind and entry.text == event.text
  by_fits = is_mention_of(
    entry.by,
    event.by,
    strangers(so_far, event.by.role, policy, viewer),
    policy,
    viewer,
  )
  to_fits = match (entry.to, event.to) {
    (some(mention), some(to)) =>
      is_mention_of(mention, to, strangers(so_far, to.role, policy, viewer), policy, viewer)
    (none, none) => true
    else => false
  }

  entry.number == at + 1 and is_copy and by_fits and to_fits
}

spec fn is_mention_of(
  mention: Mention,
  party: Party,
  people: [Text],
  policy: Policy,
  viewer: Viewer,
) -> Bool {
  mention.role == party.role and match mention.name {
    :you => party == viewer.party
    :real(person) =>
      party != viewer.party and knows_names(viewer, party.role, policy) and person == party.person
    :stand_in(number) =>
      is_stranger(party, policy, viewer) and people.find(party.person) == number - 1
  }
}

spec fn is_stranger(party: Party, policy: Policy, viewer: Viewer) -> Bool {
  party != viewer.party and not knows_names(viewer, party.role, policy)
}

// The people in one role who need stand-ins, in the order that these events first name them.
spec fn strangers(events: [Event], role: Role, policy: Policy, viewer: Viewer) -> [Text] {
  last = events.last() else return []
  earlier = strangers(events[..events.size - 1], role, policy, viewer)
  with_actor = meet(earlier, role, last.by, policy, viewer)
  if last.to is some(to) { meet(with_actor, role, to, policy, viewer) } else { with_actor }
}

spec fn meet(people: [Text], role: Role, party: Party, policy: Policy, viewer: Viewer) -> [Text] {
  is_new =
    party.role == role and is_stranger(party, policy, viewer) and not people.has(party.person)
  if is_new { people + [party.person] } else { people }
}

spec fn Cast.people(self, role: Role) -> [Text] {
  match role {
    :author => @authors.keys()
    :reviewer => @reviewers.keys()
    :editor => @editors.keys()
  }
}

// A recused viewer knows no names, whatever the policy.
internal proof fn recused_ignore_policy(
  events: [Event],
  one: Policy,
  other: Policy,
  viewer: Viewer,
) {
  require viewer.is_recused

  claim blind(events, one, viewer) == blind(events, other, viewer)

  prove every at in 0..events.size {
    every role: Role {
      strangers(events[..at + 1], role, one, viewer)
        == strangers(events[..at + 1], role, other, viewer)
    }
  } by {
    same_strangers(events[..at + 1], one, other, viewer)
  }
}

proof fn same_strangers(events: [Event], one: Policy, other: Policy, viewer: Viewer) {
  require viewer.is_recused

  claim every role: Role {
    strangers(events, role, one, viewer) == strangers(events, role, other, viewer)
  }
}
