// A user's own account.
import editing { Draft }
import widgets/toasts
import ../../src/account { UserName }
import ./layout { Field, Shell }

view AccountScreen() at "/account" in Shell {
  live me = await Server.account.me()
  var is_changed = false

  <title>"Your account"</title>
  <h1>"Your account"</h1>
  <p>
    "Your account's number is {@me.number}. It never changes, and is shown beside your name to tell you from any namesake."
  </p>
  <NameForm name={@me.name}/>
  <form
    class="card short-form"
    on.submit={
      @is_changed = false
      await Server.account.change_password(form)
      form.reset()
      @is_changed = true
    }
  >
    <Field
      label="Current password"
      name="old_password"
      type="password"
      required
      autocomplete="current-password"
    />
    <Field
      label="New password"
      name="new_password"
      type="password"
      required
      autocomplete="new-password"
    />
    <button class="primary">"Change password"</button>
    <p role="status">
      if @is_changed { "Your password has been changed." }
    </p>
  </form>
}

view NameForm(name: UserName) {
  var draft = Draft.of(name)

  <form
    class="card short-form"
    edits={edit @draft}
    key={0}
    on.submit={
      await Server.account.rename(form)
      toasts.show("Your name has been saved.", kind: :success)
    }
  >
    <Field
      label="Your name, as it's shown on your claims"
      value={edit @draft}
      required
      autocomplete="name"
    />
    <button>"Save name"</button>
  </form>
}
