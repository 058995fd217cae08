// One step of an answer or a draft.
import icons { Icon }
import ../../src/forum { Source }
import ../../src/steps { ShownStep }
import ../../src/threads { Thread }
import ./links
import ./notices { EditedOutNotice, RetractionNotice, RulingNotice }
import ./parts { color_of }

// `children` is for the buttons, which go beside the step's credit.
pub view StepCard(thread: Thread, step: ShownStep, number: Int, children: view()) {
  <div
    id="step-{number}"
    class="step color-{color_of(thread, step.author)}"
    class.retracted={step.retraction is not none}
    class.struck={step.ruling?.is_struck == true}
  >
    <span class="step-number">{number}</span>
    <div class="step-body">
      <p class="step-words">{step.words}</p>
      if step.retraction is some(retraction) {
        <RetractionNotice author={step.author.name} retraction={retraction}/>
      }
      if step.is_edited_out { <EditedOutNotice author={step.author.name}/> }
      if step.ruling is some(ruling) { <RulingNotice ruling={ruling}/> }
      <div class="row step-credit">
        if step.source is some(source) {
          <a class="source" href={links.to_sentence_here(thread, source, step.is_edited_out)}>
            <Icon name={icons.quote}/>
            "{step.author.name}, reply #{source.reply}"
          </a>
        } else {
          <span class="source"><Icon name={icons.pencil}/>"Added by {step.author.name}"</span>
        }
        children()
      </div>
    </div>
  </div>
}

// The number of the step that's taken from this sentence, if there is one.
pub fn step_number(steps: [ShownStep], source: Source) -> Int? {
  steps.find_where(step => step.source == source).map(index => index + 1)
}
