// Tells an editor when a redaction or withholding may not do what they meant. It's only advice: an
// error here would make an event's validity depend on others, which may be hidden.
import ./events { Event, is_screening }
import ./policies { Policy, Timing }
import ./screenings { ReportKey, report_key, screens }

pub type Warning = no_such_report | too_late_for_authors | too_late_for_reviewers

// Remembers the reports and decisions so far, in order to tell when a screening misses its mark.
internal type WarningFinder {
  // Of the reports with one key, the first is the first to go out, so only its position matters.
  first: Map<ReportKey, Int>,
  // A decision has followed the reports before this position.
  decided_until: Int,
}

internal fn WarningFinder.new() -> WarningFinder {
  claim result.covers([])

  WarningFinder { first: Map(), decided_until: 0 }
}

internal fn WarningFinder.add(edit self, history: [Event], at: Int) {
  proved require 0 <= at < history.size, @covers(history[..at])

  claim @covers(history[..at + 1])

  event = history[at]
  if event.kind == :report and report_key(event) is some(key) and not @first.has(key) {
    @first.put(key, at)
  }

  if event.kind is :decision(_) { @decided_until = at }
}

internal fn WarningFinder.warning(self, event: Event, policy: Policy) -> Warning? {
  if not is_screening(event.kind) { return none }
  first = @first.get(try report_key(event)) else return :no_such_report
  is_decided = first < @decided_until
  if has_come(policy.reports_to_authors, is_decided) { return :too_late_for_authors }

  reviewers_know = is_decided and policy.reviewers_see_decisions
  if has_come(policy.reports_to_other_reviewers, reviewers_know) { return :too_late_for_reviewers }
  none
}

// Whether it's past the moment for a report to go out.
fn has_come(moment: Timing, is_decided: Bool) -> Bool {
  moment == :at_once or (moment == :after_decision and is_decided)
}

// The warning for an event that follows these. The code mustn't share any of it.
internal spec fn warning_for(event: Event, earlier: [Event], policy: Policy) -> Warning? {
  if event.kind is not :redaction | :withholding { return none }
  if every report in earlier { not screens(event, report) } { return :no_such_report }

  misses_authors = any at, report in earlier {
    screens(event, report) and is_past_for_authors(earlier, at, policy)
  }

  misses_reviewers = any at, report in earlier {
    screens(event, report) and is_past_for_reviewers(earlier, at, policy)
  }

  if misses_authors { return :too_late_for_authors }
  if misses_reviewers { :too_late_for_reviewers } else { none }
}

spec fn is_past_for_authors(history: [Event], at: Int, policy: Policy) -> Bool {
  match policy.reports_to_authors {
    :hidden => false
    :after_decision => is_followed_by_decision(history, at)
    :at_once => true
  }
}

spec fn is_past_for_reviewers(history: [Event], at: Int, policy: Policy) -> Bool {
  match policy.reports_to_other_reviewers {
    :hidden => false
    :after_decision => policy.reviewers_see_decisions and is_followed_by_decision(history, at)
    :at_once => true
  }
}

spec fn is_followed_by_decision(history: [Event], at: Int) -> Bool {
  any i, later in history { i > at and later.kind is :decision(_) }
}

internal spec fn WarningFinder.covers(self, history: [Event]) -> Bool {
  is_sound = every key, at in @first {
    0 <= at < history.size and history[at].kind == :report and report_key(history[at]) == key
  }

  is_complete = every at, event in history {
    if event.kind == :report and report_key(event) is some(key) {
      @first.get(key) is some(first) and first <= at
    }
  }

  is_sound
    and is_complete
    and @decided_until == (history.find_last_where(event => event.kind is :decision(_)) else 0)
}

internal proof fn warning_is_exact(
  finder: WarningFinder,
  event: Event,
  earlier: [Event],
  policy: Policy,
) {
  require finder.covers(earlier)

  claim finder.warning(event, policy) == warning_for(event, earlier, policy)
}
