// A repeat is a report that has been recorded before, as by a retry.
import ./events { Event }

// Whether these are one report, recorded twice. The code mustn't share this.
internal spec fn are_copies(one: Event, other: Event) -> Bool {
  one.kind == :report
    and other.kind == :report
    and one.report_id is not none
    and one.report_id == other.report_id
    and one.by == other.by
    and one.text == other.text
}

internal spec fn is_repeat(history: [Event], at: Int) -> Bool {
  0 <= at < history.size and any i in 0..at { are_copies(history[i], history[at]) }
}
