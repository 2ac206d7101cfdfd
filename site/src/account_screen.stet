// A user's own account.
import ../../src/account
import ../../src/news
import ./layout { Field }
import ./shell { Shell }

view AccountScreen() at "/account" in Shell {
  live saved_choice = await Server.news.is_wanted()

  // The switch shows what's being saved until the server replies.
  live wants_mail = Server.news.set_wanted.pending.last()?.args.is_wanted else @saved_choice
  var is_changed = false

  <title>"Your account"</title>
  <h1>"Your account"</h1>
  <div class="card short-form">
    <label>
      <input
        type="checkbox"
        role="switch"
        checked={@wants_mail}
        on.change={Server.news.set_wanted(checked)}
      />
      "Email me about my crosses, and new pollen for my plants"
    </label>
  </div>
  <form
    class="card short-form"
    on.submit={
      @is_changed = false
      await Server.account.change_password(form)
      form.reset()
      @is_changed = true
    }
  >
    <Field
      label="Current password"
      name="old_password"
      type="password"
      required
      autocomplete="current-password"
    />
    <Field
      label="New password"
      name="new_password"
      type="password"
      required
      autocomplete="new-password"
    />
    <button class="primary">"Change password"</button>
    <p role="status">
      if @is_changed { "Your password has been changed." }
    </p>
  </form>
}
