// Ways to get a person's view in a test, and to read it. blinded/samples.tests has the events.
import ./blinded/events { Event }
import ./blinded/policies { Policy }
import ./blinded/samples { dated }
import ./blinded/views { Page }
import ./display

// The person's whole view, with event N on day N of January 2027.
pub fn view(events: [Event], person: Text, policy: Policy = Policy {}) -> Page {
  views.page(dated(events), policy, person, size: Int.max_value())
}

// What the command prints for a page, less the last line break.
pub fn printed(shown: Page) -> Text { display.page_text(shown).trim_end() }

pub fn texts(shown: Page) -> List<Text> { shown.entries.map(entry => entry.text) }

pub fn report_texts(shown: Page) -> List<Text> {
  shown.entries.filter(entry => entry.kind == :report).map(entry => entry.text)
}
