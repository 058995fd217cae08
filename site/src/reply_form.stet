// The form at the foot of a thread.
import ../../share/sentences
import ../../src/threads
import ./refusals { in_local_time }

// A reply can't be edited, so its author sees beforehand how it will be cut up.
pub view ReplyForm(id: Str, on.post: Int) {
  var typed = ""
  live pieces = sentences.split(@typed)

  <form
    class="card reply-form"
    on.submit={
      number = await Server.threads.reply(id, form) catch e { fail in_local_time(e) }
      form.reset()
      @typed = ""
      await on.post(number)
    }
  >
    <div>
      <label>
        "Your reply"
        <textarea name="text" class="tall" required on.input={@typed = value}></textarea>
      </label>
    </div>
    if not @pieces.is_empty() {
      <div class="pieces">
        <small class="muted">"The asker can borrow any of these, word for word:"</small>
        <ul>
          for i, piece in @pieces key i { <li>{piece.words}</li> }
        </ul>
      </div>
    }
    <div class="row">
      <small class="muted">
        "Part of an answer is welcome. You can retract a reply, but not edit it."
      </small>
      <button class="primary end">"Post reply"</button>
    </div>
  </form>
}
