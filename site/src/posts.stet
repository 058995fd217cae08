// One reply in a thread.
import avatar { Avatar }
import tab
import widgets/dialog
import widgets/relative_time { RelativeTime }
import ../../src/forum { Source }
import ../../src/threads { Post, Thread }
import ./links { reply_id }
import ./notices { RetractionNotice }
import ./parts { MemberLink, color_of }
import ./reply_form { EditForm }

// `sentence` draws one sentence, given its place and its words.
pub view PostCard(thread: Thread, post: Post, sentence: view(Source, Text)) {
  var is_editing = false
  var is_retracting = false

  <article
    id={reply_id(post.number)}
    class="post color-{color_of(thread, post.author)}"
    class.retracted={post.retraction is not none}
  >
    <header class="row">
      <Avatar name={post.author.name}/>
      <strong><MemberLink member={post.author}/></strong>
      if post.author.id == thread.asker.id {
        <span class="badge">"Asker"</span>
      }
      <RelativeTime class="muted" at={post.posted_at} is_past={true}/>
      if post.version > 0 { <span class="muted">"(edited)"</span> }
      <div class="row end">
        <a class="muted" href="#{reply_id(post.number)}">"#{post.number}"</a>
        if post.may_edit_until is some(deadline) {
          <EditButton number={post.number} deadline={deadline} on.press={@is_editing = true}/>
        }
        if post.may_retract {
          <button
            class="ghost small"
            aria-label="Retract reply {post.number}"
            on.click={@is_retracting = true}
          >
            "Retract"
          </button>
        }
      </div>
    </header>
    if post.retraction is some(retraction) {
      <RetractionNotice author={post.author.name} retraction={retraction}/>
    }
    <p class="prose">
      for piece in post.sentences {
        {piece.lead}
        sentence(Source { reply: post.number, sentence: piece.index }, piece.words)
      }
    </p>

    // It stays open once the reply can't be edited any more, so that nothing typed is lost.
    if @is_editing {
      <EditForm id={thread.id} post={post} on.close={@is_editing = false}/>
    }
    if @is_retracting {
      <RetractDialog id={thread.id} number={post.number} on.close={@is_retracting = false}/>
    }
  </article>
}

view EditButton(number: Int, deadline: Moment, on.press) {
  var is_in_time = Clock.now() < deadline

  // This starts over when the tab comes into view, since a device that sleeps stops its timers.
  task expire {
    run while tab.visible and @is_in_time

    await sleep(max(0s, deadline - Clock.now()))
    @is_in_time = false
  }

  if @is_in_time {
    <button class="ghost small" aria-label="Edit reply {number}" on.click={on.press()}>
      "Edit"
    </button>
  }
}

// Leads to the other pages, in a thread that's too long for one.
pub view OtherReplies(thread: Thread) {
  live first = thread.posts.first()?.number else 1
  live last = thread.posts.last()?.number else 0

  if thread.posts.size < thread.reply_count {
    <nav class="row" aria-label="Other replies">
      <span class="muted">"Replies {@first} to {@last} of {thread.reply_count}"</span>
      if @first > 1 {
        <a class="button small" href="?reply={@first - 1}#replies">"Earlier replies"</a>
      }
      if @last < thread.reply_count {
        <a class="button small" href="?reply={@last + 1}#replies">"Later replies"</a>
      }
    </nav>
  }
}

view RetractDialog(id: Str, number: Int, on.close) {
  <dialog.Dialog aria-label="Retract your reply" on.close={on.close()}>
    <form
      on.submit={
        await Server.threads.retract(id, number, form)
        on.close()
      }
    >
      <h2>"Retract your reply?"</h2>
      <p>
        "It stays in the thread, marked as retracted. Every step that's taken from it shows a warning with your reason, and stops earning you credit. This can't be undone."
      </p>
      <div>
        <label>
          "What was wrong with it?" <textarea name="reason" required autofocus></textarea>
        </label>
      </div>
      <footer>
        <button type="button" on.click={on.close()}>"Keep it"</button>
        <button class="danger">"Retract it"</button>
      </footer>
    </form>
  </dialog.Dialog>
}
