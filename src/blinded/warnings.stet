// Tells an editor when a redaction or withholding may not do what they meant. It's only advice: an
// error here would make an event's validity depend on others, which may be hidden.
import ./events { Event, is_screening }
import ./policies { Policy }
import ./screenings { ReportKey, report_key, screens }

pub type Warning = no_such_report | too_late_for_authors

// What the events so far say about reports.
internal type Ledger {
  // Of the reports with one key, the first is the first to go out, so only its position matters.
  first: Map<ReportKey, Int>,
  // The authors' moment has passed for the reports before this position.
  released_until: Int,
}

internal fn Ledger.new() -> Ledger {
  claim every policy: Policy { result.covers([], policy) }

  Ledger { first: Map(), released_until: 0 }
}

internal fn Ledger.add(edit self, history: [Event], at: Int, policy: Policy) {
  proved require 0 <= at < history.size, @covers(history[..at], policy)

  claim @covers(history[..at + 1], policy)

  event = history[at]
  if event.kind == :report and report_key(event) is some(key) and not @first.has(key) {
    @first.put(key, at)
  }

  match policy.reports_to_authors {
    :hidden => {}
    :after_decision => if event.kind is :decision(_) { @released_until = at }
    :at_once => @released_until = at + 1
  }
}

internal fn Ledger.warning(self, event: Event) -> Warning? {
  if not is_screening(event.kind) { return none }
  first = @first.get(try report_key(event)) else return :no_such_report
  if first < @released_until { :too_late_for_authors } else { none }
}

// The warning for an event that follows these. The code mustn't share any of it.
internal spec fn warning_for(event: Event, earlier: [Event], policy: Policy) -> Warning? {
  if event.kind is not :redaction | :withholding { return none }
  if every report in earlier { not screens(event, report) } { return :no_such_report }

  is_late = any at, report in earlier {
    screens(event, report) and is_past_for_authors(earlier, at, policy)
  }

  if is_late { :too_late_for_authors } else { none }
}

spec fn is_past_for_authors(history: [Event], at: Int, policy: Policy) -> Bool {
  match policy.reports_to_authors {
    :hidden => false
    :after_decision => any i, later in history { i > at and later.kind is :decision(_) }
    :at_once => true
  }
}

internal spec fn Ledger.covers(self, history: [Event], policy: Policy) -> Bool {
  is_sound = every key, at in @first {
    0 <= at < history.size and history[at].kind == :report and report_key(history[at]) == key
  }

  is_complete = every at, event in history {
    if event.kind == :report and report_key(event) is some(key) {
      @first.get(key) is some(first) and first <= at
    }
  }

  is_sound and is_complete and match policy.reports_to_authors {
    :hidden => @released_until == 0
    :after_decision =>
      @released_until == (history.find_last_where(event => event.kind is :decision(_)) else 0)
    :at_once => @released_until == history.size
  }
}

internal proof fn warning_is_exact(ledger: Ledger, event: Event, earlier: [Event], policy: Policy) {
  require ledger.covers(earlier, policy)

  claim ledger.warning(event) == warning_for(event, earlier, policy)
}
