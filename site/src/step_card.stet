// One step of an answer or a draft.
import icons { Icon }
import ../../src/forum { Source }
import ../../src/steps { ShownRuling, ShownStep }
import ../../src/threads { Thread }
import ./parts { Notice, anchor_of, color_of, is_on_page }

// `children` is for the buttons, which go beside the step's credit.
pub view StepCard(thread: Thread, step: ShownStep, number: Int, children: view()) {
  <div
    id="step-{number}"
    class="step color-{color_of(thread, step.author)}"
    class.doubtful={step.retraction is not none}
    class.struck={step.ruling?.is_struck == true}
  >
    <span class="step-number">{number}</span>
    <div class="step-body">
      <p class="step-words">{step.words}</p>
      if step.retraction is some(retraction) {
        <Notice
          class="warning"
          icon={icons.triangle_alert}
          title="{step.author.name} retracted this reply."
        >
          {retraction.reason}
        </Notice>
      }
      if step.is_edited_out { <EditedOutNotice author={step.author.name}/> }
      if step.ruling is some(ruling) { <RulingNotice ruling={ruling}/> }
      <div class="row step-credit">
        if step.source is some(source) {
          <a class="source" href={link_to(thread, source, step.is_edited_out)}>
            <Icon name={icons.quote}/>
            "{step.author.name}, reply #{source.reply}"
          </a>
        } else {
          <span class="source"><Icon name={icons.pencil}/>"Added by {step.author.name}"</span>
        }
        children()
      </div>
    </div>
  </div>
}

fn link_to(thread: Thread, source: Source, is_edited_out: Bool) -> Href {
  anchor = anchor_of(source, is_edited_out)
  if is_on_page(thread, source.reply) { return "#{anchor}" }
  "?reply={source.reply}#{anchor}"
}

// The reply may still have these words, if it had them twice.
pub view EditedOutNotice(author: Str) {
  <Notice class="warning" icon={icons.pencil} title="{author} has since edited the reply.">
    "This sentence may have been changed or removed, so check it there."
  </Notice>
}

pub view RulingNotice(ruling: ShownRuling) {
  live moderator = ruling.moderator.name

  if ruling.is_struck {
    <Notice
      class="danger"
      icon={icons.ban}
      title="Struck as out of context by moderator {@moderator}."
    >
      {ruling.note}
    </Notice>
  } else {
    <Notice icon={icons.info} title="Context from moderator {@moderator}:">{ruling.note}</Notice>
  }
}

// The number of the step that's taken from this sentence, if there is one.
pub fn step_number(steps: [ShownStep], source: Source) -> Int? {
  steps.find_where(step => step.source == source).map(index => index + 1)
}
