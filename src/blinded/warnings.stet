// Tells an editor when a redaction or withholding may not do what they meant. It's only advice: an
// error here would make an event's validity depend on others, which may be hidden.
import ./events { Event, is_screening }
import ./policies { Policy }
import ./screenings { ReportKey, report_key, screens }

pub type Warning = no_such_report | too_late_for_authors

// What the events so far say about reports.
internal type Ledger {
  // Of the reports with one key, the first is the first to go out, so only its position matters.
  first: Map<ReportKey, Int>,
  // The authors' moment has passed for the reports before this position.
  released_until: Int,
}

internal fn Ledger.new() -> Ledger { Ledger { first: Map(), released_until: 0 } }

internal fn Ledger.add(edit self, event: Event, at: Size, policy: Policy) {
  if event.kind == :report and report_key(event) is some(key) and not @first.has(key) {
    @first.put(key, at)
  }

  match policy.reports_to_authors {
    :hidden => {}
    :after_decision => if event.kind is :decision(_) { @released_until = at }
    :at_once => @released_until = at + 1
  }
}

internal fn Ledger.warning(self, event: Event) -> Warning? {
  if not is_screening(event.kind) { return none }
  first = @first.get(try report_key(event)) else return :no_such_report
  if first < @released_until { :too_late_for_authors } else { none }
}

// The warning for an event that follows these. The code mustn't share any of it.
internal spec fn warning_for(event: Event, earlier: [Event], policy: Policy) -> Warning? {
  if event.kind is not :redaction | :withholding { return none }
  if every report in earlier { not screens(event, report) } { return :no_such_report }

  is_late = any at, report in earlier {
    screens(event, report) and is_past_for_authors(earlier, at, policy)
  }

  if is_late { :too_late_for_authors } else { none }
}

spec fn is_past_for_authors(history: [Event], at: Int, policy: Policy) -> Bool {
  match policy.reports_to_authors {
    :hidden => false
    :after_decision => any i, later in history { i > at and later.kind is :decision(_) }
    :at_once => true
  }
}
