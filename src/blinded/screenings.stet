// To screen a report is to redact or withhold it. This module matches screenings with reports
// through an index, so a long history takes one pass however many of them there are.
import ./events { Event, Person, ReportId, is_screening }

internal data ReportKey { reviewer: Person, id: ReportId }

// A screening has the same key as the reports that it's about. An event with no id has none.
internal fn report_key(event: Event) -> ReportKey? {
  id = try event.report_id
  ReportKey { reviewer: if event.to is some(to) { to.person } else { event.by.person }, id }
}

// Where in the history the last screening with each key is.
internal type Screenings { last: Map<ReportKey, Int> }

internal fn Screenings.new() -> Screenings {
  claim result.covers([])

  Screenings { last: Map() }
}

internal fn Screenings.add(edit self, history: [Event], at: Int) {
  proved require 0 <= at < history.size, @covers(history[..at])

  claim @covers(history[..at + 1])

  event = history[at]
  if is_screening(event.kind) and report_key(event) is some(key) { @last.put(key, at) }
}

// Returns the event at this position as it may be passed on now, or none if it's withheld.
internal fn Screenings.apply(self, history: [Event], at: Int) -> Event? {
  proved require 0 <= at < history.size, @covers(history)

  claim result == screened(history, at)

  event = history[at]
  if event.kind != :report { return event }
  key = report_key(event) else return event
  last = @last.get(key) else return event
  if last <= at { return event }

  if history[last].kind == :withholding { return none }
  Event { ..event, text: history[last].text }
}

// Whether this is a screening of that report, if it comes later. The code mustn't share this.
internal spec fn screens(screening: Event, report: Event) -> Bool {
  screening.kind is :redaction | :withholding
    and report.kind == :report
    and screening.to == report.by
    and screening.report_id == report.report_id
}

internal spec fn screened(history: [Event], at: Int) -> Event? {
  event = try history.get(at)
  last = last_screening(history, at) else return event
  if history[last].kind == :withholding {
    none
  } else {
    Event { ..event, text: history[last].text }
  }
}

internal spec fn last_screening(history: [Event], at: Int) -> Int? {
  claim if result is some(i) {
    0 <= at < i < history.size and screens(history[i], history[at])
  }

  claim every i, event in history {
    if 0 <= at < i and screens(event, history[at]) { result is some(last) and i <= last }
  }

  end = history.size - 1
  if not (0 <= at < end) { return none }
  if screens(history[end], history[at]) { end } else { last_screening(history[..end], at) }
}

internal spec fn Screenings.covers(self, history: [Event]) -> Bool {
  is_sound = every key, at in @last {
    0 <= at < history.size and is_screening(history[at].kind) and report_key(history[at]) == key
  }

  is_sound and every at, event in history {
    if is_screening(event.kind) and report_key(event) is some(key) {
      @last.get(key) is some(last) and at <= last
    }
  }
}
