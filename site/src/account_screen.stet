// A user's own account.
import editing { Draft }
import widgets/toasts
import ../../src/account { UserName }
import ../../src/news
import ./layout { Field }
import ./shell { Shell }

view AccountScreen() at "/account" in Shell {
  live name = await Server.account.my_name()
  live wants_mail = await Server.news.is_wanted()

  <title>"Your account"</title>
  <h1>"Your account"</h1>
  <NameForm name={@name}/>
  <MailSwitch saved={@wants_mail}/>
  <PasswordForm/>
}

view NameForm(name: UserName) {
  var draft = Draft.of(name)

  // The name is the whole draft, so Stet would show its refusal at the form's end.
  var refusal: Text? = none

  <form
    class="card short-form"
    edits={edit @draft}
    key={1}
    on.submit={
      @refusal = none
      await Server.account.rename(form) catch error {
        if error.field != "name" { fail error }
        @refusal = error.message
        return
      }

      toasts.show("Your name has been saved.", kind: :success)
    }
  >
    <Field
      label="Your name"
      hint="Other members see this, and not your email address."
      value={edit @draft}
      required
      aria-invalid={@refusal is not none}
      on.input={@refusal = none}
    />
    if @refusal is some(reason) { <small class="field-error" role="alert">{reason}</small> }
    <button>"Save name"</button>
  </form>
}

view MailSwitch(saved: Bool) {
  // The switch shows what's being saved until the server replies.
  live is_on = Server.news.set_wanted.pending.last()?.args.is_wanted else saved

  <div class="card short-form">
    <label>
      <input
        type="checkbox"
        role="switch"
        checked={@is_on}
        on.change={Server.news.set_wanted(checked)}
      />
      "Email me about my crosses, and new pollen for my plants"
    </label>
  </div>
}

view PasswordForm() {
  <form
    class="card short-form"
    on.submit={
      await Server.account.change_password(form)
      form.reset()
      toasts.show("Your password has been changed.", kind: :success)
    }
  >
    <Field
      label="Current password"
      name="old_password"
      type="password"
      required
      autocomplete="current-password"
    />
    <Field
      label="New password"
      name="new_password"
      type="password"
      required
      autocomplete="new-password"
    />
    <button>"Change password"</button>
  </form>
}
