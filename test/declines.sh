#!/bin/sh
# Runs the built program, $PROGRAM, on a long history in which one reviewer keeps declining and being
# invited again. A search of all that's waiting for her at each invitation would take minutes.
set -eu
. "$(dirname "$0")/helpers.sh"

# Each of 150,000 rounds has a decline, a submission, a revision and an invitation. The last round
# stops before its invitation.
write_history '
  function events() {
    for (n = 1; n <= 150000; n++) {
      event("decline", rosa)
      event("submission", ann, text(n < 150000 ? "Paper " n : "secret"))
      event("revision", ann, text("secret"))
      if (n < 150000) event("invitation", eve, to(rosa))
    }
  }' > rounds.json

timeout 30 "$PROGRAM" rounds.json Rosa > Rosa
expect_line Rosa "Reviewer's view, 449,998 events"
expect_line Rosa "   | Paper 149999"
if grep -q secret Rosa; then echo "the reviewer's view leaks"; exit 1; fi
