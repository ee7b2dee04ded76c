// A user's own account.
import editing { Draft }
import widgets/toasts
import ../../src/account { Preferences }
import ../../src/breaks
import ./break_forms { BreakForm }
import ./layout { Field, Shell }

view AccountScreen() at "/account" in Shell {
  live me = await Server.account.me()
  live own_break = await Server.breaks.mine()

  <title>"Your account"</title>
  <h1>"Your account"</h1>
  <div class="with-aside">
    <div class="stack">
      <PreferencesForm saved={Preferences { name: @me.name, wants_mail: @me.wants_mail }}/>
      <BreakForm current={@own_break}/>
    </div>
    <PasswordForm/>
  </div>
}

view PreferencesForm(saved: Preferences) {
  var draft = Draft.of(saved)

  <form
    class="card"
    edits={edit @draft}
    key={1}
    on.submit={
      await Server.account.update(form)
      toasts.show("Saved.", kind: :success)
    }
  >
    <Field label="Name" value={edit @draft.name} required autocomplete="name"/>
    <label>
      <input type="checkbox" role="switch" checked={edit @draft.wants_mail}/>
      "Email me about my turns, questions and replies"
    </label>
    <small class="muted">
      "We'll always tell you if a reply or an addition that you wrote, or a reply to your question, turns out to be unsafe."
    </small>
    <footer><button class="primary">"Save"</button></footer>
  </form>
}

view PasswordForm() {
  var is_changed = false

  <form
    class="card"
    on.submit={
      @is_changed = false
      await Server.account.change_password(form)
      form.reset()
      @is_changed = true
    }
  >
    <Field
      label="Current password"
      name="old_password"
      type="password"
      required
      autocomplete="current-password"
    />
    <Field
      label="New password"
      name="new_password"
      type="password"
      required
      autocomplete="new-password"
    />
    <button>"Change password"</button>
    <p role="status">
      if @is_changed { "Your password has been changed." }
    </p>
  </form>
}
