#!/bin/sh
# Runs the built program, $PROGRAM, on long histories in which every report is screened. A search of
# the held reports for each screening would take minutes.
set -eu
. "$(dirname "$0")/helpers.sh"

# 100,000 reports all wait for one decision. Each is then redacted, and every second one withheld.
# Rosa accepts last. With "one", every report is by one reviewer and has one id. With "repeats",
# they have just 50,000 texts between them as well.
history() {
  write_history '
    function key(n) { return sharing == "many" ? n : 1 }
    function written(n) { return "secret " (sharing == "repeats" ? n % 50000 : n) }
    function reviewer(n) { return party("reviewer", "rev" key(n)) }
    function about(n, words) { return ",\"report_id\":\"id" key(n) "\"" text(words) }
    function events() {
      event("submission", ann)
      for (n = 1; n <= 100000; n++) event("report", reviewer(n), about(n, written(n)))
      for (n = 1; n <= 100000; n++) {
        event("redaction", eve, to(reviewer(n)) about(n, "Fine " n))
        if (n % 2 == 1) event("withholding", eve, to(reviewer(n)) about(n, "secret"))
      }
      event("revise", eve, text("Dear Ann"))
      event("acceptance", rosa)
      event("withholding", eve, to(reviewer(2)) about(2, "secret"))
    }' -v sharing="$1"
}

view() { timeout 30 "$PROGRAM" "$1" "$2" > "$2"; }

history many > many.json
for person in Ann Rosa Eve; do view many.json "$person"; done
expect_line Ann "Author's view, 50,002 events"
expect_line Ann "50001. 2027-01-04 Reviewer 50000 reported"
expect_line Ann "   | Fine 100000"
expect_line Rosa "Reviewer's view, 50,003 events"
if grep -E 'rev[0-9]|id[0-9]|secret' Ann Rosa || grep Ann Rosa; then echo "a view leaks"; exit 1; fi

late="You withheld a report by rev2 (reviewer) [id2] (too late for the authors)"
expect_line Eve "250004. 2027-01-04 $late"
[ "$(grep -cE 'too late|no such' Eve)" = 1 ]

history one > one.json
for person in Ann Eve; do view one.json "$person"; done
[ "$(grep -cxF '   | Fine 100000' Ann)" = 100000 ]
[ "$(grep -cE 'too late|no such' Eve)" = 1 ]

history repeats > repeats.json
for person in Ann Rosa rev1; do view repeats.json "$person"; done
[ "$(grep -cxF '   | Fine 100000' Ann)" = 50000 ]
expect_line Rosa "Reviewer's view, 50,003 events"
[ "$(grep -c 'You reported' rev1)" = 100000 ]
