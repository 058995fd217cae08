// Where the asker pieces the answer together. The replies are on one side, and the draft is on the
// other.
import calls { Seen }
import icons { Icon }
import ../../src/forum { Source }
import ../../src/steps { ShownStep }
import ../../src/threads { Post, Thread }
import ../../src/workbench { Struck }
import ./draft_panel { DraftPanel }
import ./layout { Shell }
import ./links { sentence_id }
import ./parts { Empty }
import ./posts { OtherReplies, PostCard }
import ./step_card { step_number }

view WorkbenchScreen(id: Text, reply: Int = 1) at "/questions/{id}/workbench" in Shell {
  live bench = await Server.workbench.get(id)
  live thread = await Server.threads.get(id, showing: reply)

  <title>"Workbench: {@thread.problem.title}"</title>
  <main class="flow">
    <header>
      <hgroup><h1>"Piece the answer together"</h1><p>{@thread.problem.title}</p></hgroup>
      <a class="button ghost" href="/questions/{id}">
        <Icon name={icons.arrow_left}/>
        "Back to the thread"
      </a>
    </header>
    <div class="workbench">
      <section id="replies" class="stack" aria-label="Replies">
        <hgroup>
          <h2>"Pick the sentences that helped"</h2>
          <p>"Each one keeps its exact wording and its author."</p>
        </hgroup>
        if @thread.posts.is_empty() {
          <Empty icon={icons.messages_square} title="No replies yet">
            "If you've solved it by yourself, write the steps down for the next person."
          </Empty>
        }
        for post in @thread.posts {
          <PostCard thread={@thread} post={post}>
            view sentence(source, words) {
              if obstacle_to(source, words, post, @bench.struck) is some(obstacle) {
                <Unpickable source={source} words={words} obstacle={obstacle}/>
              } else {
                <Pickable thread={@thread} draft={@bench.steps} source={source} words={words}/>
              }
            }
          </PostCard>
        }
        <OtherReplies thread={@thread}/>
      </section>
      <DraftPanel thread={@thread} bench={@bench}/>
    </div>
  </main>
}

// Why a sentence can't be picked. Its words are struck if another copy in the same reply is.
type Obstacle = struck | words_struck | retracted

// A retraction comes last, since the reply already says that above its text.
fn obstacle_to(source: Source, words: Str, post: Post, struck: [Struck]) -> Obstacle? {
  if struck.any(it => it.source == source) { return :struck }
  if struck.any(it => it.source.reply == source.reply and it.words == words) {
    return :words_struck
  }

  if post.retraction is not none { :retracted } else { none }
}

view Unpickable(source: Source, words: Str, obstacle: Obstacle) {
  <span id={sentence_id(source)} class="sentence" class.struck={obstacle is :struck}>{words}</span>
  match obstacle {
    :struck => {
      " " <span class="badge danger">"Struck by a moderator"</span>
    }
    :words_struck => {
      " " <span class="badge warning">"Same words as a struck step"</span>
    }
    :retracted => {}
  }
}

// A <button> can't wrap along with the text round it, so this is a span that acts as one.
view Pickable(thread: Thread, draft: List<ShownStep>, source: Source, words: Str) {
  live number = step_number(draft, source)

  fn toggle() {
    if draft.first_where(step => step.source == source) is some(step) {
      // allow(unchecked-edit): a borrowed step's words can't have changed since they were read.
      await Server.workbench.remove(thread.id, Seen.of(step))
    } else {
      await Server.workbench.borrow(thread.id, source)
    }
  }

  <span
    id={sentence_id(source)}
    class="sentence pickable"
    class.used={@number is not none}
    role="button"
    tabindex="0"
    aria-label={words}
    aria-pressed={@number is not none}
    on.click={await toggle()}
    on.keydown.enter={await toggle()}
    on.keydown.space.prevent={await toggle()}
  >
    if @number is some(step) { <span class="marker">{step}</span> }
    {words}
  </span>
}
