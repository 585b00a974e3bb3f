// A user's own account.
import editing { Draft }
import widgets/toasts
import ../../src/account { Profile }
import ./layout { Field, Shell }

view AccountScreen() at "/account" in Shell {
  live profile = await Server.account.profile()

  <title>"Your account"</title>
  <h1>"Your account"</h1>
  <div class="columns">
    <ProfileForm profile={@profile}/>
    <PasswordForm/>
  </div>
}

view ProfileForm(profile: Profile) {
  var draft = Draft.of(profile)

  <form
    class="card"
    edits={edit @draft}
    key={1}
    on.submit={
      await Server.account.change_profile(form)
      toasts.show("Your details have been saved.", kind: :success)
    }
  >
    <h2>"Your details"</h2>
    <Field label="Name, which neighbors see" value={edit @draft.name} required/>
    <Field
      label="Apartment, which only the superintendent sees"
      value={edit @draft.apartment}
      required
    />
    <footer><button class="primary">"Save"</button></footer>
  </form>
}

view PasswordForm() {
  <form
    class="card"
    on.submit={
      await Server.account.change_password(form)
      form.reset()
      toasts.show("Your password has been changed.", kind: :success)
    }
  >
    <h2>"Your password"</h2>
    <Field
      label="Current password"
      name="old_password"
      type="password"
      required
      autocomplete="current-password"
    />
    <Field
      label="New password"
      name="new_password"
      type="password"
      required
      autocomplete="new-password"
    />
    <footer><button>"Change password"</button></footer>
  </form>
}
