#!/bin/sh
# Runs the built program, $PROGRAM, on a history with far more reviewers than any real one, and
# checks that each role's view is whole and that what's hidden makes no difference to it.
set -eu
. "$(dirname "$0")/helpers.sh"

# 50,000 reviewers are each invited, accept, report and comment, with a decision after every tenth.
write_history '
  function events() {
    event("submission", ann)
    for (n = 1; n <= 50000; n++) {
      reviewer = party("reviewer", "rev" n)
      event("invitation", eve, to(reviewer))
      event("acceptance", reviewer)
      event("report", reviewer, text("Fine."))
      event("comment", reviewer, text("secret"))
      if (n % 10 == 0) event("revise", eve)
    }
  }' > long.json

"$PROGRAM" long.json Eve > editor
expect_line editor "Editor's view, 205,001 events"
expect_line editor "Awaiting revision, last activity 2027-01-04"

"$PROGRAM" long.json Ann > author
expect_line author "Author's view, 55,001 events"
expect_line author "55000. 2027-01-04 Reviewer 50000 reported"
if grep -E 'rev[0-9]|secret' author; then echo "the author's view leaks"; exit 1; fi

"$PROGRAM" long.json rev50000 > reviewer
expect_line reviewer "Reviewer's view, 55,004 events"
if grep -E 'rev[0-9]|Ann' reviewer; then echo "the reviewer's view leaks"; exit 1; fi

# Hidden events make no difference to the author's output.
grep -vE '"(invitation|acceptance|comment)"' long.json > purged.json
"$PROGRAM" purged.json Ann | cmp - author

# Not even if they're the latest, though they then move the editor's last activity.
sed '/"comment"/s/2027-01-04/2027-06-30/' long.json > chatty.json
"$PROGRAM" chatty.json Ann | cmp - author
"$PROGRAM" chatty.json Eve --size 1 > first_page
expect_line first_page "Awaiting revision, last activity 2027-06-30"

# Nor do the texts of invitations and replies, when the policy shows her those events.
sed '1s/^{/{"policy":{"invitations_to_authors":"at_once"},/' long.json > open.json
sed -E '/"(invitation|acceptance)"/s/}$/,"text":"secret"}/' open.json > signed.json
"$PROGRAM" open.json Ann > follower
expect_line follower "Author's view, 155,001 events"
"$PROGRAM" signed.json Ann | cmp - follower

code=0
"$PROGRAM" long.json Zed > outsider 2> /dev/null || code=$?
[ "$code" = 1 ]
[ ! -s outsider ]
