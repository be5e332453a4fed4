// Where a paper stands, going by its submissions, revisions and decisions.
import ./events { Event, Kind }

pub type Status = under_review | awaiting_revision | accepted | rejected

// The status once an event of this kind has followed.
table status_after(status: Status?, kind: Kind) -> Status? {
  _                                  | :submission        => :under_review
  _                                  | :decision(:revise) => :awaiting_revision
  _                                  | :decision(:accept) => :accepted
  _                                  | :decision(:reject) => :rejected
  some(:accepted) or some(:rejected) | :revision          => status
  _                                  | :revision          => :under_review
  _                                  | _                  => status
}

// The events have to be in the order in which they were recorded.
internal fn status_of(events: [Event]) -> Status? {
  claim result == status_by(events)

  var status: Status? = none
  for at, event in events {
    invariant status == status_by(events[..at])

    status = status_after(status, event.kind)
  }

  status
}

internal spec fn status_by(events: [Event]) -> Status? {
  last = events.last() else return none
  next_status(status_by(events[..events.size - 1]), last.kind)
}

// README.md's rule for the status. The code mustn't share any of it.
internal spec fn next_status(status: Status?, kind: Kind) -> Status? {
  is_closed = status == :accepted or status == :rejected
  if kind == :submission or (kind == :revision and not is_closed) { return :under_review }
  :decision(verdict) = kind else return status
  match verdict {
    :accept => :accepted
    :revise => :awaiting_revision
    :reject => :rejected
  }
}
