// A user's own account.
import editing { Draft }
import page
import widgets/toasts
import ../../src/account { OwnDetails }
import ./layout { Field, Shell }

view AccountScreen() at "/account" in Shell {
  live me = await Server.account.me()

  <title>"Your account"</title>
  <header>
    <h1>"Your account"</h1>
    <button on.click={Server.sign_out("/")}>"Sign out"</button>
  </header>
  <div class="columns">
    <DetailsForm details={@me.details}/>
    <PasswordForm/>
  </div>
}

view DetailsForm(details: OwnDetails) {
  var draft = Draft.of(details)

  <form
    class="card"
    edits={edit @draft}
    key={1}
    on.submit={
      await Server.account.edit_details(form, _entry: page.uuid())
      toasts.show("Saved.", kind: :success)
    }
  >
    <h2>"How the others see you"</h2>
    <Field label="Name" value={edit @draft.name} required autocomplete="name"/>
    <Field label="Family" value={edit @draft.family}/>
    <footer><button class="primary">"Save"</button></footer>
  </form>
}

view PasswordForm() {
  var is_changed = false

  <form
    class="card"
    on.submit={
      @is_changed = false
      await Server.account.change_password(form)
      form.reset()
      @is_changed = true
    }
  >
    <h2>"Password"</h2>
    <Field
      label="Current password"
      name="old_password"
      type="password"
      required
      autocomplete="current-password"
    />
    <Field
      label="New password"
      name="new_password"
      type="password"
      required
      autocomplete="new-password"
    />
    <footer><button>"Change password"</button></footer>
    <p role="status">
      if @is_changed { "Your password has been changed." }
    </p>
  </form>
}
