// A letter is an invitation or a reply to one. These terms state that its text leaves no trace in
// an author's view.
import ../events { Event, Kind }

pub spec fn is_letter(kind: Kind) -> Bool { kind is :invitation | :acceptance | :decline }

// Whether two histories are the same, apart from what their letters say.
pub spec fn differ_only_in_letters(one: [Event], other: [Event]) -> Bool {
  one.size == other.size and every at, event in one {
    twin = other[at]
    (event.date == twin.date
        and event.kind == twin.kind
        and event.by == twin.by
        and event.to == twin.to)
      and (event.text == twin.text or is_letter(event.kind))
  }
}
