// A user's own account.
import router
import widgets/dialog
import widgets/toasts
import ../../src/account
import ../../src/volunteering
import ./layout { Field, Shell }
import ./leaving { calling_off_is_final, what_leaving_erases }

view AccountScreen() at "/account" in Shell {
  live me = await Server.account.me()

  <title>"Your account"</title>
  <h1 class="reading-width">"Your account"</h1>
  if @me.is_enrolled { <TakingPart is_on_break={@me.is_on_break}/> }
  <PasswordForm/>
}

view TakingPart(is_on_break: Bool) {
  fn leave() {
    detail =
      "{what_leaving_erases("Your")} Your open interviews are called off. {calling_off_is_final}"
    if await dialog.confirm(
      "Leave the study?",
      detail: detail,
      accept: "Erase and leave",
      is_destructive: true,
    ) {
      await Server.volunteering.leave()
      toasts.show("You've left the study.")
      router.push("/")
    }
  }

  <div class="card stack reading-width">
    <h2>"Taking part"</h2>
    <div class="row">
      <p>
        if is_on_break {
          "You're on a break, so you'll get no new invitations."
        } else {
          "You're open to invitations."
        }
      </p>
      <button class="end" on.click={await Server.volunteering.set_on_break(not is_on_break)}>
        if is_on_break { "End my break" } else { "Take a break" }
      </button>
    </div>
    <p class="muted">"You can leave at any time. {what_leaving_erases("Your")}"</p>
    <div><button on.click={await leave()}>"Leave the study"</button></div>
  </div>
}

view PasswordForm() {
  var is_changed = false

  <form
    class="card reading-width"
    on.submit={
      @is_changed = false
      await Server.account.change_password(form)
      form.reset()
      @is_changed = true
    }
  >
    <h2>"Password"</h2>
    <Field
      label="Current password"
      name="old_password"
      type="password"
      required
      autocomplete="current-password"
    />
    <Field
      label="New password"
      name="new_password"
      type="password"
      required
      autocomplete="new-password"
    />
    <button class="primary">"Change password"</button>
    <p role="status">
      if @is_changed { "Your password has been changed." }
    </p>
  </form>
}
