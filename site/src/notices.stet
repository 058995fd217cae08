// What the screens say of a step's warnings, and of what a moderator has decided.
import icons
import ../../src/complaints { Outcome }
import ../../src/forum { Retraction, Verdict }
import ../../src/steps { ShownRuling, ShownStep }
import ./parts { Notice }

// What a step's author has done to its reply, for where there's no room for the notices. `lead`
// goes before each badge.
pub view AuthorBadges(step: ShownStep, lead: Str = "") {
  if step.retraction is not none { {lead} <span class="badge warning">"Retracted"</span> }
  if step.is_edited_out { {lead} <span class="badge warning">"Reply edited"</span> }
}

pub view RetractionNotice(author: Str, retraction: Retraction) {
  <Notice class="warning" icon={icons.triangle_alert} title="{author} retracted this reply.">
    {retraction.reason}
  </Notice>
}

// The reply may still have these words, if it had them twice.
pub view EditedOutNotice(author: Str) {
  <Notice class="warning" icon={icons.pencil} title="{author} has since edited the reply.">
    "This sentence may have been changed or removed, so check it there."
  </Notice>
}

pub view RulingNotice(ruling: ShownRuling) {
  live moderator = ruling.moderator.name

  if ruling.is_struck {
    <Notice
      class="danger"
      icon={icons.ban}
      title="Struck as out of context by moderator {@moderator}."
    >
      {ruling.note}
    </Notice>
  } else {
    <Notice icon={icons.info} title="Context from moderator {@moderator}:">{ruling.note}</Notice>
  }
}

pub view VerdictBadge(verdict: Verdict?) {
  match verdict {
    none => <span class="badge warning">"Waiting for a moderator"</span>
    some(:dismissed) => <span class="badge">"The step was left as it is"</span>
    some(:noted) => <span class="badge success">"Context was added"</span>
    some(:struck) => <span class="badge success">"The step was struck"</span>
  }
}

pub view OutcomeNotice(outcome: Outcome) {
  <Notice icon={icons.scale} title="Moderator {outcome.moderator.name}:">{outcome.note}</Notice>
}
