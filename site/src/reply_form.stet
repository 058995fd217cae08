// The form at the foot of a thread, and the one that edits a reply.
import ../../share/sentences
import ../../src/edits
import ../../src/threads { Post }
import ./refusals { in_local_time }

pub view ReplyForm(id: Str, on.post: Int) {
  var typed = ""

  <form
    class="card reply-form"
    on.submit={
      number = await Server.threads.reply(id, form) catch e { fail in_local_time(e) }
      form.reset()
      @typed = ""
      await on.post(number)
    }
  >
    <div>
      <label>
        "Your reply"
        <textarea name="text" class="tall" required on.input={@typed = value}></textarea>
      </label>
    </div>
    <Preview typed={@typed}/>
    <div class="row">
      <small class="muted">
        "Part of an answer is welcome. You can edit a reply for 24 hours, and retract it at any time."
      </small>
      <button class="primary end">"Post reply"</button>
    </div>
  </form>
}

// This doesn't follow the saved reply, as a form that `edits` would. If that changes, the server
// refuses the save, and what was typed stays.
pub view EditForm(id: Str, post: Post, on.close) {
  var opened_version = post.version
  var typed = post.sentences.map(piece => piece.lead + piece.words).join("")

  <form
    class="edit-form"
    on.submit={
      await Server.edits.save(id, post.number, @opened_version, form)
      on.close()
    }
  >
    <div>
      <label>
        "Your new text"
        <textarea name="text" class="tall" value={edit @typed} required autofocus></textarea>
      </label>
    </div>
    <Preview typed={@typed}/>
    <small class="muted">
      "You can edit a reply three times. A step that's already taken from it keeps its old words."
    </small>
    <footer>
      <button type="button" on.click={on.close()}>"Cancel"</button>
      <button class="primary">"Save"</button>
    </footer>
  </form>
}

// Shows a reply's author beforehand how it will be cut up.
view Preview(typed: Str) {
  live pieces = sentences.split(typed)

  if not @pieces.is_empty() {
    <div class="pieces">
      <small class="muted">"The asker can borrow any of these, word for word:"</small>
      <ul>
        for i, piece in @pieces key i { <li>{piece.words}</li> }
      </ul>
    </div>
  }
}
