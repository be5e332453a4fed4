#!/bin/sh
# Runs the built program, $PROGRAM, on a long history in which one reviewer keeps declining and being
# invited again. A search of all that's waiting for her at each invitation would take minutes.
set -eu

# Each of 150,000 rounds has a decline, a submission, a revision and an invitation. The last round
# stops before its invitation.
awk 'function event(kind, by, rest) {
       printf "%s{\"date\":\"2027-01-04\",\"kind\":\"%s\",\"by\":%s%s}\n", comma, kind, by, rest
       comma = ","
     }
     BEGIN {
       ann = "{\"role\":\"author\",\"person\":\"Ann\"}"
       eve = "{\"role\":\"editor\",\"person\":\"Eve\"}"
       rosa = "{\"role\":\"reviewer\",\"person\":\"Rosa\"}"
       print "{\"events\":["
       for (n = 1; n <= 150000; n++) {
         event("decline", rosa, "")
         event("submission", ann, ",\"text\":\"" (n < 150000 ? "Paper " n : "secret") "\"")
         event("revision", ann, ",\"text\":\"secret\"")
         if (n < 150000) event("invitation", eve, ",\"to\":" rosa)
       }
       print "]}"
     }' > rounds.json

timeout 30 "$PROGRAM" rounds.json Rosa > Rosa
grep -qxF "Reviewer's view, 449,998 events" Rosa
grep -qxF "   | Paper 149999" Rosa
if grep -q secret Rosa; then echo "the reviewer's view leaks"; exit 1; fi
