// Picks the events that a viewer may see, in the order in which they became visible. An event that
// was held back joins the end when it's released, so nothing that was shown before it moves.
import ./events { Event, Party }
import ./policies { Policy }
import ./viewers { Viewer, kept_after_recusal }

internal fn visible_events(history: [Event], policy: Policy, viewer: Viewer) -> List<Event> {
  if viewer.is_recused { return kept_after_recusal(history, viewer.party) }

  var feed = Feed { is_engaged: viewer.party.role != :reviewer }
  for event in history { feed.add(event, policy, viewer.party) }
  take feed.shown
}

type Feed {
  is_engaged: Bool,
  shown: List<Event> = [],
  // These are held until the viewer is engaged.
  waiting: List<Event> = [],
  // These are held until a decision, and then wait along with it.
  sealed: List<Event> = [],
}

fn Feed.add(edit self, event: Event, policy: Policy, viewer: Party) {
  match policy.access(viewer, event) {
    :denied => return
    :direct => @shown.push(event)
    :after_release => @sealed.push(event)
    :when_engaged => {
      if event.kind is :decision(_) { @waiting.append(replace(edit @sealed, [])) }
      @waiting.push(event)
    }
  }

  if event.by == viewer and event.kind == :acceptance { @is_engaged = true }
  if event.by == viewer and event.kind == :decline { @is_engaged = false }
  if @is_engaged { @shown.append(replace(edit @waiting, [])) }
}
