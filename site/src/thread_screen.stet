// A question, its answer, and below that the replies that the answer came from.
import calls
import icons { Icon }
import router
import widgets/dialog
import widgets/relative_time { RelativeTime }
import ../../src/following
import ../../src/forum { Source }
import ../../src/news { ThreadNews }
import ../../src/questions
import ../../src/threads { Thread }
import ./answer_panel { AnswerPanel, NoAnswerYet }
import ./layout { Shell }
import ./links { is_on_page, sentence_id }
import ./news_card { NewsCard }
import ./parts { CarTags, MemberLink }
import ./posts { OtherReplies, PostCard }
import ./reply_form { ReplyForm }
import ./seen_news { reading_on_arrival }
import ./step_card { step_number }

view ThreadScreen(id: Text, edit reply: Int = 1) at "/questions/{id}" in Shell {
  live thread = await Server.threads.get(id, showing: @reply)
  live unread = await Server.news.in_thread(id)

  <title>{@thread.problem.title}</title>
  <main class="flow">
    <NewsOnArrival key={id} id={id} unread={@unread}/>
    <QuestionHeader thread={@thread}/>
    if @thread.answer is some(answer) {
      <AnswerPanel thread={@thread} answer={answer}/>
    } else {
      <NoAnswerYet thread={@thread}/>
    }
    <section id="replies" class="thread stack" aria-label="Replies">
      <h2>{@thread.reply_count.with_noun("reply", "replies")}</h2>
      for post in @thread.posts {
        <PostCard thread={@thread} post={post}>
          view sentence(source, words) {
            <LinkedSentence thread={@thread} source={source} words={words}/>
          }
        </PostCard>
      }
      <OtherReplies thread={@thread}/>
      <ReplyForm id={id} on.post={if not is_on_page(@thread, value) { @reply = value }}/>
    </section>
  </main>
}

view NewsOnArrival(id: Str, unread: ThreadNews?) {
  live reading = reading_on_arrival(id, unread)

  if @reading.shown is some(entry) {
    <NewsCard news={entry}><h2>"New in this thread"</h2></NewsCard>
  }
}

// A sentence that's in the answer is marked with its step's number, which links back to that step.
view LinkedSentence(thread: Thread, source: Source, words: Str) {
  live number = if thread.answer is some(answer) { step_number(answer.steps, source) } else { none }

  <span id={sentence_id(source)} class="sentence" class.used={@number is not none}>
    if @number is some(step) {
      <a class="marker" href="#step-{step}" aria-label="Step {step}">{step}</a>
    }
    <span class="words">{words}</span>
  </span>
}

view QuestionHeader(thread: Thread) {
  <div class="question stack">
    <CarTags problem={thread.problem}/>
    <h1>{thread.problem.title}</h1>
    <div class="row">
      <p class="muted">
        <MemberLink member={thread.asker}/>
        " asked "
        <RelativeTime at={thread.asked_at} is_past={true}/>
        if thread.is_edited { " (edited)" }
      </p>
      <FollowButton thread={thread}/>
      if thread.is_mine { <QuestionButtons thread={thread}/> }
    </div>
    <p class="prose">{thread.problem.story.trim()}</p>
  </div>
}

view FollowButton(thread: Thread) {
  <button class="small" on.click={await Server.following.set(thread.id, not thread.is_followed)}>
    <Icon name={if thread.is_followed { icons.bell_off } else { icons.bell }}/>
    if thread.is_followed { "Unfollow" } else { "Follow" }
  </button>
}

view QuestionButtons(thread: Thread) {
  live decision = calls.deciding_on(thread.problem)

  <a class="button ghost small" href="/questions/{thread.id}/edit">"Edit question"</a>
  if thread.reply_count == 0 {
    <button
      class="ghost small"
      on.click={
        if await dialog.confirm("Delete this question?", accept: "Delete", is_destructive: true) {
          await Server.questions.delete(thread.id, @decision.seen)
          router.push("/")
        }
      }
    >
      "Delete question"
    </button>
  }
}
