// A user's own account.
import widgets/toasts
import ../../src/account
import ./forms { Field }
import ./layout { Shell }

view AccountScreen() at "/account" in Shell {
  live me = await Server.account.me()

  <title>"Your account"</title>
  <header>
    <hgroup><h1>"Your account"</h1><p>{@me.role.label}</p></hgroup>
    <button on.click={Server.sign_out("/")}>"Sign out"</button>
  </header>
  <div class="columns">
    <section>
      <h2>"Name"</h2>
      <p>{@me.name}</p>
      if @me.is_lead {
        <p><a href="/people">"Change it under People"</a></p>
      } else {
        <p class="muted">"To change your name, ask a lead."</p>
      }
    </section>
    <section><h2>"Password"</h2><PasswordForm/></section>
  </div>
}

view PasswordForm() {
  <form
    on.submit={
      await Server.account.change_password(form)
      form.reset()
      toasts.show("Your password has been changed.", kind: :success)
    }
  >
    <Field
      label="Current password"
      name="old_password"
      type="password"
      required
      autocomplete="current-password"
    />
    <Field
      label="New password"
      name="new_password"
      type="password"
      required
      autocomplete="new-password"
    />
    <footer><button>"Change password"</button></footer>
  </form>
}
