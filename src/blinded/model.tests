// Compares `page` with a slow model of the rules on generated histories, and checks that changing
// what a viewer may not see changes nothing that they get. The model calls none of the library.
import random
import ./entries { Entry, Mention }
import ./events { Event, Kind, Party, ReportId, Role }
import ./markers { Marker }
import ./policies { Policy, Timing }
import ./samples { day, editor }
import ./statuses { Status }
import ./views { Page, Refusal, page }
import ./warnings { Warning }

// Each role has two people of its own. Sam turns up in any role, to make conflicts of interest.
type Who = first | second | sam

// With so few ids, reports often share one, and a redaction or withholding often finds a report.
type Id = r1 | r2

// A step's roles and id are used only where its kind leaves a choice.
data Step { kind: Kind, by: Who, by_role: Role, to: Who, to_role: Role?, id: Id? }

const people: List<Text> = [
  "first author", "second author", "first reviewer", "second reviewer", "first editor",
  "second editor", "Sam",
]

fn cast(who: Who, role: Role) -> Party {
  Party { role, person: if who == :sam { "Sam" } else { "{who.name} {role.name}" } }
}

// With their own dates and texts, events can't be mistaken for each other. But real ones can be
// alike in every field, or have an earlier one's text, and nothing says that dates are in order.
type Stamps = rising | falling | alike | recurring

fn history_of(steps: [Step], stamps: Stamps) -> List<Event> {
  var history = List<Event>()
  for at, step in steps {
    roles: (Role, Role?) = match step.kind {
      :submission | :revision => (:author, none)
      :coauthor => (:author, :author)
      :assignment => (:editor, :editor)
      :invitation | :redaction | :withholding => (:editor, :reviewer)
      :acceptance | :decline | :report => (:reviewer, none)
      :comment => (step.by_role, if step.by_role == :editor { step.to_role } else { none })
      :decision(_) => (:editor, none)
      :recusal => (step.by_role, none)
    }

    to = roles.1.map(role => cast(step.to, role))
    days = match stamps {
      :rising | :recurring => at
      :falling => -at
      :alike => 0
    }

    date = day.plus_days(days) else panic("a generated history is short")
    text: Text = match stamps {
      :rising | :falling => "#{at}"
      :alike => ""
      :recurring => "#{at % 2}"
    }

    id: Id? = match step.kind {
      :report => step.id
      :redaction | :withholding => step.id else :r1
      else => none
    }

    report_id = id.map(chosen => ReportId("{chosen.name}"))
    history.push(Event { date, kind: step.kind, by: cast(step.by, roles.0), to, text, report_id })
  }

  history
}

fn parties(event: Event) -> List<Party> {
  if event.to is some(to) { [event.by, to] } else { [event.by] }
}

// A viewer, and the positions in the history of what they see, in the order that they see it.
// `redacted` has the new text of each report that reached them with one.
data Sight { me: Party, is_recused: Bool, positions: List<Int>, redacted: Map<Int, Text> = Map() }

fn model_sight(history: [Event], policy: Policy, person: Str) -> Sight? {
  everyone = history.flat_map(parties)
  me = try everyone.first_where(party => party.person == person)
  all = List.filled_by(history.size, at => at)
  recusal = history.find_where(event => {
    if me.role == :author { return event.kind == :recusal and event.by == me }
    joins_authors = parties(event).any(party => party.person == person and party.role == :author)
    (event.kind == :recusal and event.by.person == person) or joins_authors
  })

  if recusal is some(end) {
    own = all[..end].filter(at => parties(history[at]).has(me))
    return Sight { me, is_recused: true, positions: own + [end] }
  }

  timed = all.filter_map(at => model_time(history, policy, me, at).map(time => (time, at)))
  var sight = Sight { me, is_recused: false, positions: [] }
  for (time, at) in timed.sorted() {
    last = history[at..time.0].last_where(later => model_screens(later, history[at]))
    if last?.kind != :withholding { sight.positions.push(at) }
    if last is some(screening) and screening.kind == :redaction {
      sight.redacted[at] = screening.text
    }
  }

  sight
}

fn model_screens(later: Event, earlier: Event) -> Bool {
  (earlier.kind, later.kind) is (:report, :redaction | :withholding)
    and later.to == earlier.by
    and later.report_id == earlier.report_id
}

fn model_event(history: [Event], sight: Sight, at: Int) -> Event {
  Event { ..history[at], text: sight.redacted.get(at) else history[at].text }
}

// Returns a key that sorts an event by when it's shown, or none if it isn't. The key is the
// position of the event that reveals it, whether it was held back, and the position of its release.
fn model_time(history: [Event], policy: Policy, me: Party, at: Int) -> (Int, Bool, Int)? {
  event = history[at]
  if me.role == :editor or parties(event).has(me) { return (at, false, at) }
  if event.kind == :submission {
    last = history[..at].last_where(
      e => e.kind is :invitation | :acceptance | :decline and parties(e).has(me)
    )
    if last?.kind != :decline { return (at, false, at) }
    wait =
      try history[at..].find_where(e => e.kind is :invitation | :acceptance and parties(e).has(me))
    return (at + wait, true, at)
  }

  redated = history[..at].map(earlier => Event { ..earlier, date: event.date })
  if event.kind == :report and event.report_id is not none and redated.has(event) { return none }

  var release = at
  match model_timing(policy, me.role, event.kind) {
    :hidden => return none
    :at_once => {}
    :after_decision => {
      if me.role == :reviewer and not policy.reviewers_see_decisions { return none }
      release += try history[at..].find_where(later => later.kind is :decision(_))
    }
  }

  for now in release..history.size {
    reply = history[..now + 1].last_where(e => e.by == me and e.kind is :acceptance | :decline)
    if me.role == :author or reply?.kind == :acceptance { return (now, true, release) }
  }

  none
}

fn model_timing(policy: Policy, role: Role, kind: Kind) -> Timing {
  match (role, kind) {
    (_, :revision) | (:author, :coauthor | :decision(_)) => :at_once
    (:author, :invitation | :acceptance | :decline) => policy.invitations_to_authors
    (:author, :report) => policy.reports_to_authors
    (:reviewer, :report) => policy.reports_to_other_reviewers
    (:reviewer, :decision(_)) if policy.reviewers_see_decisions => :at_once
    else => :hidden
  }
}

fn model_is_named(sight: Sight, policy: Policy, role: Role) -> Bool {
  by_role = sight.me.role == :editor or (sight.me.role, role) == (:author, :author)
  not sight.is_recused and (by_role or (role == :editor and policy.editors_are_named))
}

fn model_is_you(sight: Sight, party: Party) -> Bool {
  if sight.is_recused { party.person == sight.me.person } else { party == sight.me }
}

fn model_mention(sight: Sight, policy: Policy, seen: [Party], party: Party) -> Mention {
  role = party.role
  if model_is_you(sight, party) { return Mention { role, name: :you } }
  if model_is_named(sight, policy, role) { return Mention { role, name: :real(party.person) } }
  first = seen.find(party) else panic("the party is in a visible event")
  earlier =
    Set.of(seen[..first].filter(other => other.role == role and not model_is_you(sight, other)))
  Mention { role, name: :stand_in(earlier.size + 1) }
}

fn model_has_text(history: [Event], policy: Policy, sight: Sight, at: Int) -> Bool {
  match (sight.me.role, history[at].kind) {
    (:author, :invitation | :acceptance | :decline) => false
    (:reviewer, :decision(_)) => policy.reviewers_read_decision_letters
    (:reviewer, :redaction | :withholding) => history[..at].any(e => model_screens(history[at], e))
    else => true
  }
}

fn model_has_ids(sight: Sight) -> Bool { sight.me.role == :editor and not sight.is_recused }

fn model_warning(history: [Event], policy: Policy, at: Int) -> Warning? {
  if history[at].kind is not :redaction | :withholding { return none }
  reports = List.filled_by(at, i => i).filter(i => model_screens(history[at], history[i]))
  if reports.is_empty() { return :no_such_report }

  an_author = Party { role: :author, person: "any author" }
  is_late = reports.any(i => model_time(history[..at], policy, an_author, i) is not none)
  if is_late { return :too_late_for_authors }

  // The moment is that of a reviewer who accepted before anything else happened.
  a_reviewer = Party { role: :reviewer, person: "any reviewer" }
  joined = [Event { date: day, kind: :acceptance, by: a_reviewer }] + history[..at]
  is_out = reports.any(i => model_time(joined, policy, a_reviewer, i + 1) is not none)
  if is_out { :too_late_for_reviewers } else { none }
}

fn model_entries(history: [Event], policy: Policy, sight: Sight) -> List<Entry> {
  seen = sight.positions.flat_map(at => parties(history[at]))
  List.filled_by(sight.positions.size, index => {
    at = sight.positions[index]
    event = model_event(history, sight, at)
    Entry {
      number: index + 1,
      date: event.date,
      kind: event.kind,
      by: model_mention(sight, policy, seen, event.by),
      to: event.to.map(to => model_mention(sight, policy, seen, to)),
      text: if model_has_text(history, policy, sight, at) { event.text } else { "" },
      report_id: if model_has_ids(sight) { event.report_id } else { none },
      warning: if model_has_ids(sight) { model_warning(history, policy, at) } else { none },
    }
  })
}

// The last submission or decision counts, unless a revision follows it and the paper is still open.
fn model_status(history: [Event], policy: Policy, sight: Sight) -> Status? {
  reply = history.last_where(e => e.by == sight.me and e.kind is :acceptance | :decline)
  is_following = reply?.kind == :acceptance and policy.reviewers_see_decisions
  if sight.is_recused or (sight.me.role == :reviewer and not is_following) { return none }

  var is_revised = false
  for event in history.reversed() {
    match event.kind {
      :revision => is_revised = true
      :submission => return :under_review
      :decision(:accept) => return :accepted
      :decision(:reject) => return :rejected
      :decision(:revise) => return if is_revised { :under_review } else { :awaiting_revision }
      else => {}
    }
  }

  if is_revised { :under_review } else { none }
}

type Answer = shown(Page) | refused(Refusal)

fn ask(history: [Event], policy: Policy, person: Text, after: Marker?, size: Int) -> Answer {
  :shown(page(history, policy, person, after, size) catch refusal { return :refused(refusal) })
}

type SmallSize = Int where 1 <= it <= 4

// Generated lists are short, and seldom hold an acceptance, a report and a decision in the right
// order. So a world has a busy stretch between two of them, drawn from a seed.
data World { early: List<Step>, seed: u64, busy_steps: BusySteps, late: List<Step> }

type BusySteps = Int where 0 <= it <= 50

const busy_kinds: List<Kind> = [
  :submission,
  :invitation,
  :acceptance,
  :acceptance,
  :decline,
  :report,
  :report,
  :comment,
  :revision,
  :decision(:revise),
  :redaction,
  :withholding,
]

fn World.history(self, stamps: Stamps) -> List<Event> {
  var rng = random.new(@seed), busy = List<Step>()
  for _ in 0..@busy_steps {
    busy.push(Step {
      kind: busy_kinds[rng.below(busy_kinds.size)],
      by: Who.all[rng.below(3)],
      by_role: Role.all[rng.below(3)],
      to: Who.all[rng.below(3)],
      to_role: Role.all.get(rng.below(4)),
      id: Id.all.get(rng.below(3)),
    })
  }

  history_of(@early + busy + @late, stamps)
}

test "the pages add up to the model's view" (world: World, policy: Policy, size: SmallSize) {
  history = world.history(each(Stamps.all))
  for person in people {
    sight = model_sight(history, policy, person) else {
      expect page(history, policy, person) fails :not_a_participant
      continue
    }

    last_activity = sight.positions.map(at => history[at].date).sorted().last()
    var entries = List<Entry>(), marker: Marker? = none
    loop {
      next = page(history, policy, person, marker, size)
      expect next.total == sight.positions.size
      expect next.role == sight.me.role and next.is_recused == sight.is_recused
      expect next.status == model_status(history, policy, sight)
      expect next.last_activity == last_activity
      entries.extend(next.entries)
      if not next.has_more { break }
      expect next.entries.size == size
      marker = Marker.parse("{next.next}")
    }

    expect entries == model_entries(history, policy, sight)
  }
}

// Each screening is made a withholding, and the history ends with it. If that has no warning,
// nobody but a report's writer and the editors has a report that it applies to.
test "a screening with no warning leaves nobody with the report" (world: World, policy: Policy) {
  history = world.history(:rising)
  for at, event in history {
    if event.kind is not :redaction | :withholding { continue }
    so_far = history[..at] + [Event { ..event, by: editor("Eve"), kind: :withholding }]
    if page(so_far, policy, "Eve", size: 999).entries[at].warning is not none { continue }

    texts = so_far.filter(earlier => model_screens(event, earlier)).map(report => report.text)
    for person in people {
      shown = page(so_far, policy, person, size: 999) catch _ { continue }
      expect shown.role == :editor
        or shown.entries.all(entry => entry.by.name == :you or not texts.has(entry.text))
    }
  }
}

// The other history has each redacted report written with its new text, and no withheld one. Its
// ids are different too, except for an editor.
test "dropping every hidden event and changing every hidden name and text changes no answer" (
  world: World,
  policy: Policy,
  after: (SmallSize, Bool)?,
  size: SmallSize,
) {
  history = world.history(each(Stamps.all))
  marker = after.map(((entries_read, is_recused)) => Marker { entries_read, is_recused })
  for person in people {
    var other = List<Event>()
    if model_sight(history, policy, person) is some(sight) {
      for at in sight.positions.sorted() {
        event = model_event(history, sight, at)
        to = event.to.map(party => disguised(party, sight, policy))
        has_text = model_has_text(history, policy, sight, at)
        text: Text = if has_text { event.text } else { "Dear Sam" }
        report_id = event.report_id.map(id => relabeled(id, event, at, sight))
        other.push(Event { ..event, by: disguised(event.by, sight, policy), to, text, report_id })
      }
    }

    expect ask(other, policy, person, marker, size) == ask(history, policy, person, marker, size)
    expect ask(other, policy, person, none, 999) == ask(history, policy, person, none, 999)
  }
}

// A reviewer's own ids still match, since that decides which screenings' texts they get.
fn relabeled(id: ReportId, event: Event, at: Int, sight: Sight) -> ReportId {
  if model_has_ids(sight) { return id }
  ReportId(if parties(event).has(sight.me) { "my {id}" } else { "#{at}" })
}

// The new name depends on the role, so this also hides that one person has two.
fn disguised(party: Party, sight: Sight, policy: Policy) -> Party {
  if party.person == sight.me.person or model_is_named(sight, policy, party.role) { return party }
  Party { ..party, person: "another {party.role.name} than {party.person}" }
}

test "a saved marker continues the same view, until a recusal" (world: World, policy: Policy) {
  history = world.history(each(Stamps.all))
  for person in people {
    before = page(
      history[..world.early.size + world.busy_steps / 2],
      policy,
      person,
      size: 999,
    ) catch _ {
      continue
    }

    now = page(history, policy, person, size: 999)
    if before.is_recused { expect now == before }
    if now.is_recused == before.is_recused {
      expect before.entries + page(history, policy, person, before.next, 999).entries == now.entries
    } else {
      expect page(history, policy, person, before.next) fails :stale_marker
    }
  }
}
