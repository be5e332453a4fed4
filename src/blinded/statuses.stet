// Where a paper stands, going by its submissions, revisions and decisions.
import ./events { Event, Kind }

pub type Status = under_review | awaiting_revision | accepted | rejected

// The status once an event of this kind has followed.
internal table status_after(status: Status?, kind: Kind) -> Status? {
  _                                  | :submission        => :under_review
  _                                  | :decision(:revise) => :awaiting_revision
  _                                  | :decision(:accept) => :accepted
  _                                  | :decision(:reject) => :rejected
  some(:accepted) or some(:rejected) | :revision          => status
  _                                  | :revision          => :under_review
  _                                  | _                  => status
}

// The events have to be in the order in which they were recorded.
internal fn status_of(events: [Event]) -> Status? {
  var status: Status? = none
  for event in events { status = status_after(status, event.kind) }
  status
}
