// A user's own account.
import ../../src/account
import ../../src/profiles
import ./fields { Field }
import ./layout { Shell }
import ./profile_form { ProfileForm }

view AccountScreen() at "/account" in Shell {
  live me = await Server.account.me()

  <title>"Your account"</title>
  <h1>"Your account"</h1>
  <div class="halves">
    if @me.role is :lawyer {
      <div class="stack"><h2>"Your details"</h2><OwnProfile/></div>
    }
    <div class="stack"><h2>"Password"</h2><PasswordForm/></div>
  </div>
}

view OwnProfile() {
  live profile = Server.profiles.mine()

  if @profile is some(loaded) { <ProfileForm saved={loaded}/> }
}

view PasswordForm() {
  var is_changed = false

  <form
    class="card short-form"
    on.submit={
      @is_changed = false
      await Server.account.change_password(form)
      form.reset()
      @is_changed = true
    }
  >
    <Field
      label="Current password"
      name="old_password"
      type="password"
      required
      autocomplete="current-password"
    />
    <Field
      label="New password"
      name="new_password"
      type="password"
      required
      autocomplete="new-password"
    />
    <footer><button>"Change password"</button></footer>
    <p role="status">
      if @is_changed { "Your password has been changed." }
    </p>
  </form>
}
