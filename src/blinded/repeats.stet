// A repeat is a report that has been recorded before, as by a retry. Repeats are found through an
// index, so a long history takes one pass however many of them there are.
import ./events { Event }

data Written { reviewer: Str, id: Str, text: Str }

// A report with no id has nothing to tell a retry from a second report that says the same.
fn as_written(event: Event) -> Written? {
  if event.kind != :report { return none }
  Written { reviewer: event.by.person, id: try event.report_id, text: event.text }
}

// Remembers the reports so far, in order to tell when one is recorded again.
internal type RepeatFinder { written: Set<Written> }

internal fn RepeatFinder.new() -> RepeatFinder {
  claim result.covers([])

  RepeatFinder { written: Set() }
}

// Moves on to the event at this position, and returns whether it's a repeat.
internal inline fn RepeatFinder.next_is_repeat(edit self, history: [Event], at: Int) -> Bool {
  from history

  proved require 0 <= at < history.size, @covers(history[..at])

  claim @covers(history[..at + 1])
  claim result == is_repeat(history, at)

  report = as_written(history[at]) else return false
  not @written.add(report)
}

// Whether these are one report, recorded twice. The code mustn't share this.
internal spec fn are_copies(one: Event, other: Event) -> Bool {
  one.kind == :report
    and other.kind == :report
    and one.report_id is not none
    and one.report_id == other.report_id
    and one.by == other.by
    and one.text == other.text
}

// Whether the event at this position is a later copy of a report.
internal spec fn is_repeat(history: [Event], at: Int) -> Bool {
  0 <= at < history.size and any i in 0..at { are_copies(history[i], history[at]) }
}

// Whether the event at this position is a report's first copy, and there's another.
internal spec fn has_repeats(history: [Event], at: Int) -> Bool {
  0 <= at < history.size
    and not is_repeat(history, at)
    and any i in at + 1..history.size { are_copies(history[at], history[i]) }
}

internal spec fn RepeatFinder.covers(self, history: [Event]) -> Bool {
  every report: Written {
    @written.has(report) == any event in history { as_written(event) == report }
  }
}
