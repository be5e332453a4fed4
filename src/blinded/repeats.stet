// A repeat is a report that has been recorded before, as by a retry. Repeats are found through an
// index, so a long history takes one pass however many of them there are.
import ./events { Event }

data Written { reviewer: Str, id: Str, text: Str }

// A report with no id has nothing to tell a retry from a second report that says the same.
fn as_written(event: Event) -> Written? {
  if event.kind != :report { return none }
  Written { reviewer: event.by.person, id: try event.report_id, text: event.text }
}

// The reports that have been recorded so far.
internal type Reports { written: Set<Written> }

internal fn Reports.new() -> Reports {
  claim result.covers([])

  Reports { written: Set() }
}

// Returns false if the event at this position is a repeat.
internal fn Reports.add(edit self, history: [Event], at: Int) -> Bool {
  from history

  proved require 0 <= at < history.size, @covers(history[..at])

  claim @covers(history[..at + 1])
  claim result == not is_repeat(history, at)

  @written.add(as_written(history[at]) else return true)
}

// Whether these are one report, recorded twice. The code mustn't share this.
internal spec fn are_copies(one: Event, other: Event) -> Bool {
  one.kind == :report
    and other.kind == :report
    and one.report_id is not none
    and one.report_id == other.report_id
    and one.by == other.by
    and one.text == other.text
}

internal spec fn is_repeat(history: [Event], at: Int) -> Bool {
  0 <= at < history.size and any i in 0..at { are_copies(history[i], history[at]) }
}

// Whether the event at this position is a report's first copy, and there's another.
internal spec fn is_repeated(history: [Event], at: Int) -> Bool {
  0 <= at < history.size
    and not is_repeat(history, at)
    and any i in at + 1..history.size { are_copies(history[at], history[i]) }
}

internal spec fn Reports.covers(self, history: [Event]) -> Bool {
  every report: Written {
    @written.has(report) == any event in history { as_written(event) == report }
  }
}
