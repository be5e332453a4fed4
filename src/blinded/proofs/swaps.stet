// Exchanges two people throughout one role, to state that hidden identities leave no trace.
import ../events { Event, Party, Person, Role }

// Either person may be someone who isn't in the history, so a series of swaps can rename everyone.
pub data Swap { role: Role, one: Person, other: Person }

pub spec fn Swap.person(self, role: Role, person: Text) -> Text {
  if role != @role {
    person
  } else if person == @one {
    @other
  } else if person == @other {
    @one
  } else {
    person
  }
}

pub spec fn Swap.party(self, party: Party) -> Party {
  Party { role: party.role, person: @person(party.role, party.person) }
}

pub spec fn Swap.event(self, event: Event) -> Event {
  to = if event.to is some(party) { some(@party(party)) } else { none }
  Event { ..event, by: @party(event.by), to }
}

pub spec fn Swap.events(self, events: [Event]) -> [Event] { events.map(event => @event(event)) }

pub spec fn Swap.spares(self, person: Text) -> Bool { @one != person and @other != person }
