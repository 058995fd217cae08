// A question, with its replies below it.
import calls
import router
import widgets/dialog
import widgets/relative_time { RelativeTime }
import ../../src/questions
import ../../src/threads { Thread }
import ./layout { Shell }
import ./parts { CarTags }
import ./posts { PostCard }
import ./reply_form { ReplyForm }

view ThreadScreen(id: Text) at "/questions/{id}" in Shell {
  live thread = await Server.threads.get(id)

  <title>{@thread.problem.title}</title>
  <main class="flow">
    <QuestionHeader thread={@thread}/>
    if @thread.is_mine {
      <a class="button primary" href="/questions/{id}/workbench">"Piece the answer together"</a>
    }
    <section class="thread stack" aria-label="Replies">
      <h2>{@thread.posts.size.with_noun("reply", "replies")}</h2>
      for post in @thread.posts {
        <PostCard thread={@thread} post={post}>
          view sentence(_, words) { {words} }
        </PostCard>
      }
      <ReplyForm id={id}/>
    </section>
  </main>
}

view QuestionHeader(thread: Thread) {
  <div class="question stack">
    <CarTags problem={thread.problem}/>
    <h1>{thread.problem.title}</h1>
    <div class="row">
      <p class="muted">
        "{thread.asker.name} asked "
        <RelativeTime at={thread.asked_at} is_past={true}/>
        if thread.is_edited { " (edited)" }
      </p>
      if thread.is_mine { <QuestionButtons thread={thread}/> }
    </div>
    <p class="prose">{thread.problem.story.trim()}</p>
  </div>
}

view QuestionButtons(thread: Thread) {
  live decision = calls.deciding_on(thread.problem)

  <a class="button ghost small" href="/questions/{thread.id}/edit">"Edit question"</a>
  if thread.posts.is_empty() {
    <button
      class="ghost small"
      on.click={
        if await dialog.confirm("Delete this question?", accept: "Delete", is_destructive: true) {
          await Server.questions.delete(thread.id, @decision.seen)
          router.push("/")
        }
      }
    >
      "Delete question"
    </button>
  }
}
