// To screen a report is to redact or withhold it. This module matches screenings with reports
// through an index, so a long history takes one pass however many of them there are.
import ./events { Event, Person, ReportId, is_screening }

internal data ReportKey { reviewer: Person, id: ReportId }

// A screening has the key of the reports that it's about. No other kind of event has one.
internal fn report_key(event: Event) -> ReportKey? {
  id = try event.report_id
  ReportKey { reviewer: if event.to is some(to) { to.person } else { event.by.person }, id }
}

// Where in the history the last screening with each key is.
internal type Screenings { last: Map<ReportKey, Int> }

internal fn Screenings.new() -> Screenings { Screenings { last: Map() } }

internal fn Screenings.add(edit self, event: Event, at: Int) {
  if is_screening(event.kind) and report_key(event) is some(key) { @last.put(key, at) }
}

// Returns the event at this position as it may be passed on now, or none if it's withheld.
internal fn Screenings.apply(self, history: [Event], at: Int) -> Event? {
  event = history[at]
  key = report_key(event) else return event
  last = @last.get(key) else return event
  if last <= at { return event }

  if history[last].kind == :withholding { return none }
  Event { ..event, text: history[last].text }
}

// Whether this is a screening of that report, if it comes later. The code mustn't share this.
internal spec fn screens(screening: Event, report: Event) -> Bool {
  screening.kind is :redaction | :withholding
    and report.kind == :report
    and screening.to == report.by
    and screening.report_id == report.report_id
}
