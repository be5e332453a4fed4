// review-history FILE PERSON
//
// Prints one participant's view of the history in a file. It's for the journal's staff and
// developers: whoever can read the file can already see all of it.
import cli
import io
import json { Json }
import ./blinded/events { Event, Person }
import ./blinded/markers { Marker }
import ./blinded/policies { Policy }
import ./blinded/views { PageSize }
import ./display

// Prints a participant's view of a submission's history.
data Options {
  file: cli.File,
  person: Person,
  size: PageSize?,  // print at most N events, and not all of them
  after: Marker?,   // continue from a page marker
  json: Bool,       // print the page as JSON
}

Options is cli.Cli {
  file as "FILE", person as "PERSON", after as "--after MARKER"
}

data Submission { policy: Policy = Policy {}, events: List<Event> }

Submission is Json

// This is strict, since skipping a misspelled rule of the policy could show what it meant to hide.
fn read_submission(path: Path) -> Submission { json.decode_strict<Submission>(io.read(path)) }

fn main() -> u8 {
  options = cli.read<Options>("review-history") catch e { return cli.report(e) }
  submission = read_submission(options.file.path()) catch e {
    return io.report(2, "review-history: {e}")
  }

  size = options.size else Int.max_value()
  page = views.page(
    submission.events, submission.policy, options.person, options.after, size,
  ) catch refusal {
    return io.report(1, "review-history: {refusal}")
  }

  output = if options.json { json.encode(page) + "\n" } else { display.page_text(page) }
  io.write_stdout(output) catch e { return io.report(3, "review-history: output was lost: {e}") }

  0
}
