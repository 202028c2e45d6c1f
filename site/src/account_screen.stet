// A user's own account.
import editing { Draft }
import widgets/toasts
import ../../src/account
import ./layout { Field, Shell, role_title }

view AccountScreen() at "/account" in Shell {
  live me = await Server.account.me()
  var is_changed = false
  var change_count = 0  // Each change gets new fields, as undo_keys.stet explains.

  <title>"Your account"</title>
  <hgroup><h1>"Your account"</h1><p>{role_title(@me.role)}</p></hgroup>
  <NameForm name={@me.name}/>
  <form
    class="card short-form"
    on.submit={
      @is_changed = false
      await Server.account.change_password(form)
      form.reset()
      @change_count += 1
      @is_changed = true
    }
  >
    <Field
      key={@change_count}
      label="Current password"
      name="old_password"
      type="password"
      required
      autocomplete="current-password"
    />
    <Field
      key={@change_count}
      label="New password"
      name="new_password"
      type="password"
      required
      autocomplete="new-password"
    />
    <button class="primary">"Change password"</button>
    <p role="status">
      if @is_changed { "Your password has been changed." }
    </p>
  </form>
}

view NameForm(name: account.UserName) {
  var draft = Draft.of(name)

  <form
    class="card short-form"
    edits={edit @draft}
    key={1}
    on.submit={
      await Server.account.rename(form)
      toasts.show("Your name has been changed.", kind: :success)
    }
  >
    <Field label="Your name" value={edit @draft} autocomplete="name"/>
    <button>"Change name"</button>
  </form>
}
