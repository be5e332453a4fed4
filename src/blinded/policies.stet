// What a journal chooses to show. No choice here can reveal an author's name to a reviewer, a
// reviewer's name to an author, or a private comment to a third person. But a text that's shown is
// as it was written, and may hold a name.
import json { Json }
import ./events { Event, Kind, Party, Role }

pub type Timing = hidden | after_decision | at_once

pub data Policy {
  // This covers the replies to invitations too. Authors get the text of neither.
  invitations_to_authors: Timing = :hidden,
  reports_to_authors: Timing = :after_decision,
  reports_to_other_reviewers: Timing = :after_decision,
  // If this is false, reviewers get nothing `after_decision` either, as that would betray one.
  reviewers_see_decisions: Bool = true,
  // If this is false, reviewers get a decision's verdict and not its text.
  reviewers_read_decision_letters: Bool = false,
  editors_are_named: Bool = true,
}

pub Policy is Json

// When a viewer is shown an event. A reviewer is engaged from accepting an invitation until they
// decline one, and other viewers always are.
internal type Access =
  | denied
  | direct           // at once
  | unless_declined  // at once, or after a decline, with the next invitation or acceptance
  | when_engaged     // as soon as the viewer is engaged
  | after_release    // as soon as the viewer is shown a later decision

// This looks at one event alone, so that no hidden event can affect another's access. The feed
// then keeps back repeats.
internal fn Policy.access(self, viewer: Party, event: Event) -> Access {
  spec is_bystander = viewer.role != :editor and event.by != viewer and event.to != viewer

  // Under any policy, these stay between those involved and the editors.
  claim if is_bystander and event.kind is :comment | :recusal | :redaction | :withholding {
    result == :denied
  }

  // Nobody gets another person's report sooner than the policy says.
  claim if is_bystander and event.kind == :report {
    match if viewer.role == :author { @reports_to_authors } else { @reports_to_other_reviewers } {
      :hidden => result == :denied
      :after_decision => result == :after_release
      :at_once => result == :when_engaged
    }
  }

  // Nobody learns who else was asked to review, unless the policy tells the authors.
  claim if is_bystander and event.kind is :invitation | :acceptance | :decline {
    result == :denied or (viewer.role == :author and @invitations_to_authors != :hidden)
  }

  claim if not is_bystander { result == :direct }

  // The claims about `page` are stated through this function, so every other answer is settled too.
  claim if is_bystander { result == bystander_access(self, viewer.role, event.kind) }

  if viewer.role == :editor or event.involves(viewer) { return :direct }

  is_author = viewer.role == :author
  timing: Timing = match event.kind {
    // Someone who is invited needs the paper in order to answer.
    :submission => return :unless_declined
    :revision => :at_once
    :coauthor => if is_author { :at_once } else { :hidden }
    :invitation | :acceptance | :decline => if is_author {
      @invitations_to_authors
    } else {
      :hidden
    }
    :report => if is_author { @reports_to_authors } else { @reports_to_other_reviewers }
    :decision(_) => if is_author or @reviewers_see_decisions { :at_once } else { :hidden }
    :assignment | :comment | :recusal | :redaction | :withholding => :hidden
  }

  match timing {
    :hidden => :denied
    :after_decision => :after_release
    :at_once => :when_engaged
  }
}

// README.md's table of who sees what, for authors and reviewers. The code mustn't share any of it.
spec fn bystander_access(policy: Policy, role: Role, kind: Kind) -> Access {
  match (role, kind) {
    (_, :submission) => :unless_declined
    (_, :revision) | (:author, :coauthor | :decision(_)) => :when_engaged
    (:author, :invitation | :acceptance | :decline) => timed(policy.invitations_to_authors)
    (:author, :report) => timed(policy.reports_to_authors)
    (:reviewer, :report) => timed(policy.reports_to_other_reviewers)
    (:reviewer, :decision(_)) if policy.reviewers_see_decisions => :when_engaged
    else => :denied
  }
}

spec fn timed(timing: Timing) -> Access {
  match timing {
    :hidden => :denied
    :after_decision => :after_release
    :at_once => :when_engaged
  }
}
