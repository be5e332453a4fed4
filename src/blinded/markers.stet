// A marker says how far someone has read in their own view. It holds no identity, no position in
// the real history and no permission, so one that's shared or forged unlocks nothing. It has no
// digest of the entries either, since guessed names could be tested against an editor's.

// A recusal shortens and renumbers a view, so a marker says on which side of one it was made.
pub data Marker { entries_read: Size, is_recused: Bool }

pub Marker is Shown, FromText {
  misfit = "must be a page marker, such as after-20"

  fn text(self) -> Text {
    if @is_recused { "recused-{@entries_read}" } else { "after-{@entries_read}" }
  }

  fn read(text: Str) -> Marker? { Marker.parse(text) }
}

pub fn Marker.parse(text: Str) -> Marker? {
  claim never panics

  (word, digits) = text.cut('-')
  if word != "after" and word != "recused" { return none }
  number = try (try digits).parse_digits(10)
  Marker { entries_read: try Size.of(number), is_recused: word == "recused" }
}

// A marker's text keeps its place, and its side of a recusal.
pub proof fn a_marker_reads_back(marker: Marker) { claim Marker.parse(marker.text()) == marker }

test "a marker reads back from its text" (marker: Marker) {
  expect Marker.parse("{marker}") == marker
}

test "other text isn't a marker" {
  text =
    each("", "3", "after", "after-", "after--1", "after-3x", "page-3", "after-" + "9".repeat(30))
  expect Marker.parse(text) is none
}
