// Writes a page as text for a terminal.
import printf
import ./blinded/entries { Entry, Mention }
import ./blinded/events { Role }
import ./blinded/statuses { Status }
import ./blinded/views { Page }
import ./blinded/warnings { Warning }

pub fn page_text(page: Page) -> Text {
  recused = if page.is_recused { " (recused)" } else { "" }
  var text = "{title(page.role)}'s view{recused}, {page.total.with_noun("event", "events")}\n"
  text.add(match page.status {
    some(status) => "{status_text(status)}, last activity {page.last_activity}\n"
    none => "Last activity {page.last_activity}\n"
  })

  for entry in page.entries {
    text.add("{entry.number}. {entry.date} {mention_text(entry.by)} {action_text(entry)}")
    if entry.report_id is some(id) { text.add(" [{printf.replace_control_chars(id)}]") }
    if entry.warning is some(warning) { text.add(" ({warning_text(warning)})") }
    text.add("\n")

    // The bar keeps a line of someone's text from passing for an entry.
    for line in entry.text.lines() { text.add("   | {printf.replace_control_chars(line)}\n") }
  }

  if page.has_more { text.add("More with --after {page.next}\n") }
  text
}

fn action_text(entry: Entry) -> Text {
  recipient = if entry.to is some(to) { mention_text(to) } else { "the editors" }
  match entry.kind {
    :submission => "submitted the paper"
    :coauthor => "added {recipient}"
    :assignment => "assigned {recipient}"
    :invitation => "invited {recipient}"
    :acceptance => "agreed to review"
    :decline => "declined to review"
    :report => "reported"
    :comment => "wrote privately to {recipient}"
    :revision => "revised the paper"
    :decision(verdict) => "decided: {verdict.name}"
    :recusal => "recused"
    :redaction => "redacted a report by {recipient}"
    :withholding => "withheld a report by {recipient}"
  }
}

fn mention_text(mention: Mention) -> Text {
  match mention.name {
    :you => "You"
    :real(person) => "{printf.replace_control_chars(person)} ({mention.role.name})"
    :stand_in(number) => "{title(mention.role)} {number}"
  }
}

table status_text(status: Status) -> Str {
  :under_review      => "Under review"
  :awaiting_revision => "Awaiting revision"
  :accepted          => "Accepted"
  :rejected          => "Rejected"
}

table warning_text(warning: Warning) -> Str {
  :no_such_report         => "no such report"
  :too_late_for_authors   => "too late for the authors"
  :too_late_for_reviewers => "too late for reviewers who had accepted"
}

table title(role: Role) -> Str {
  :author   => "Author"
  :reviewer => "Reviewer"
  :editor   => "Editor"
}
