// A user's own account.
import ../../src/account
import ../../src/news_mail
import ./layout { Field, Shell }

view AccountScreen() at "/account" in Shell {
  live me = await Server.account.me()
  live is_mail_on = await Server.news_mail.is_on()
  var is_changed = false

  <title>"Your account"</title>
  <main class="flow narrow">
    <header>
      <h1>"Your account"</h1>
      if @me.is_moderator { <a class="button" href="/people">"People"</a> }
    </header>
    <MailSetting is_on={@is_mail_on}/>
    <form
      class="card"
      on.submit={
        @is_changed = false
        await Server.account.change_password(form)
        form.reset()
        @is_changed = true
      }
    >
      <Field
        label="Current password"
        name="old_password"
        type="password"
        required
        autocomplete="current-password"
      />
      <Field
        label="New password"
        name="new_password"
        type="password"
        required
        autocomplete="new-password"
      />
      <button class="primary">"Change password"</button>
      <p role="status">
        if @is_changed { "Your password has been changed." }
      </p>
    </form>
  </main>
}

view MailSetting(is_on: Bool) {
  live is_checked = Server.news_mail.set.pending.last()?.args.is_on else is_on

  <div class="card stack">
    <label>
      <input type="checkbox" checked={@is_checked} on.change={Server.news_mail.set(checked)}/>
      "Mail me when a thread has news"
    </label>
    <small class="muted">
      "You get one mail for a thread, and one more if an alert follows, until you've read its news."
    </small>
  </div>
}
