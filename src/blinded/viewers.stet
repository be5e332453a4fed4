// Works out from the history what a person is to the submission. A caller only says who is asking,
// so it can't claim a role for them or forget that they've recused.
import ./events { Event, Party, Person, Role }

internal data Viewer { party: Party, is_recused: Bool }

// Returns none if no event names the person. The first one that does fixes their role, so a later
// mistake, such as inviting an author to review, can't move them across the blind.
internal fn Viewer.find(history: [Event], person: Person) -> Viewer? {
  claim (result is none)
    == every event in history { event.by.person != person and event.to?.person != person }
  claim if result is some(viewer) {
    viewer.party.person == person and history.any(event => event.involves(viewer.party))
  }

  // The role is the first that they were given, and an event's `by` comes before its `to`.
  claim if result is some(viewer) {
    every at, event in history {
      if is_first_to_name(history, at, person) {
        viewer.party == if event.by.person == person { some(event.by) } else { event.to }
      }
    }
  }

  // An author is recused only by a recusal as an author. For anyone else no recusal is missed, and
  // nobody who is named as an author goes on to see the other side.
  claim if result is some(viewer) {
    viewer.is_recused == any event in history {
      if viewer.party.role == :author {
        event.kind == :recusal and event.by == viewer.party
      } else {
        (event.kind == :recusal and event.by.person == person)
          or event.involves(Party { role: :author, person })
      }
    }
  }

  first = try history.find_where(event => role_in(event, person) is not none)
  party = Party { role: try role_in(history[first], person), person }
  Viewer { party, is_recused: history.any(event => recuses(event, party)) }
}

// Whether the viewer is shown this party as "you". An event in a second role counts as someone
// else's, except in a recused view, where it may be the very one that recused them.
internal fn Viewer.recognizes(self, party: Party) -> Bool {
  party.person == @party.person and (party.role == @party.role or @is_recused)
}

internal spec fn is_first_to_name(history: [Event], at: Int, person: Person) -> Bool {
  require 0 <= at < history.size

  is_party_to(person, history[at]) and every i in 0..at { not is_party_to(person, history[i]) }
}

spec fn is_party_to(person: Person, event: Event) -> Bool {
  event.by.person == person or event.to?.person == person
}

internal fn role_in(event: Event, person: Person) -> Role? {
  if event.by.person == person { return event.by.role }
  if event.to is some(to) and to.person == person { to.role } else { none }
}

// An author who steps aside as a reviewer or an editor has only ever had an author's view, and
// keeps it. For anyone else a recusal counts in whichever role it was recorded, and becoming an
// author is a conflict of interest too.
internal fn recuses(event: Event, party: Party) -> Bool {
  steps_aside = event.kind == :recusal and event.by.person == party.person
  is_author = event.involves(Party { role: :author, person: party.person })
  if party.role == :author { steps_aside and is_author } else { steps_aside or is_author }
}

// A recused person keeps what they did or were sent, and then the event that recused them. Keeping
// all that they once could see would let them go on to read the reports that they hadn't opened.
internal fn kept_after_recusal(history: [Event], party: Party) -> List<Event> {
  claim result == kept_events(history, party)

  var kept = List<Event>()
  for at, event in history {
    invariant kept == history[..at].filter(earlier => earlier.involves(party))

    if recuses(event, party) {
      kept.push(event)
      break
    }

    if event.involves(party) { kept.push(event) }
  }

  kept
}

internal spec fn kept_events(history: [Event], party: Party) -> [Event] {
  match history.find_where(event => recuses(event, party)) {
    some(end) => history[..end].filter(event => event.involves(party)) + [history[end]]
    none => history.filter(event => event.involves(party))
  }
}
