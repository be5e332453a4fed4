import ./samples { abe, ann, did, ed, eve, ravi, reviewer, rosa, ruth, sent }

fn actor_names(visible: [Event], party: Party, policy: Policy = Policy {}) -> List<Name> {
  blind(visible, policy, Viewer { party, is_recused: false }).map(entry => entry.by.name)
}

const one_event_each: List<Event> = [
  did(ann, :submission),
  did(abe, :revision),
  did(rosa, :report),
  did(ravi, :report),
  did(ed, :decision(:accept)),
]

test "an editor sees every name" {
  expect actor_names(one_event_each, ed)
    == [:real("Ann"), :real("Abe"), :real("Rosa"), :real("Ravi"), :you]
}

test "an author sees no reviewer's name" {
  expect actor_names(one_event_each, ann)
    == [:you, :real("Abe"), :stand_in(1), :stand_in(2), :real("Ed")]
}

test "a reviewer sees no author's name, and no other reviewer's" {
  expect actor_names(one_event_each, rosa)
    == [:stand_in(1), :stand_in(2), :you, :stand_in(1), :real("Ed")]
}

test "a policy can hide the editors' names" {
  expect actor_names(one_event_each, each(ann, rosa), Policy { editors_are_named: false })[4]
    == :stand_in(1)
}

test "a person keeps their stand-in, whether they act or are written to" {
  visible = [
    sent(ed, :invitation, ruth),
    did(ravi, :report),
    did(ruth, :report),
    did(ravi, :report),
  ]
  expect actor_names(visible, ann) == [:real("Ed"), :stand_in(2), :stand_in(1), :stand_in(2)]
}

test "an editor's report doesn't carry the name that's on their decision" {
  visible = [did(reviewer("Eve"), :report), did(eve, :decision(:reject))]
  expect actor_names(visible, ann) == [:stand_in(1), :real("Eve")]
}

test "a recused editor sees only stand-ins, and an entry keeps the rest of its event" {
  event = sent(ed, :invitation, ravi, "Please?")
  expect blind([event], Policy {}, Viewer { party: ed, is_recused: true }) == [
    Entry {
      number: 1,
      date: event.date,
      kind: :invitation,
      by: Mention { role: :editor, name: :you },
      to: Mention { role: :reviewer, name: :stand_in(1) },
      text: "Please?",
    },
  ]
}
