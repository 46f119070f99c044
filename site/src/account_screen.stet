// A user's own account.
import editing { Draft }
import messages { translate }
import widgets/toasts
import ../../share/contact { Contact }
import ../../src/account
import ./layout { Field, Shell }

view AccountScreen() at "/account" in Shell {
  live name = await Server.account.my_name()
  live saved = await Server.account.my_contact()

  <title>{translate("Your account")}</title>
  <h1>{translate("Your account")}</h1>
  <div class="columns halves">
    <ContactForm saved={@saved}/>
    <div class="stack">
      if account.UserName.of(@name) is some(saved_name) { <NameForm saved={saved_name}/> }
      <PasswordForm/>
    </div>
  </div>
}

view ContactForm(saved: Contact) {
  var draft = Draft.of(saved)

  <form
    class="card"
    edits={edit @draft}
    key={1}
    on.submit={
      await Server.account.set_contact(form)
      toasts.show(translate("Saved"), kind: :success)
    }
  >
    <h2>{translate("Where to find me")}</h2>
    <p class="muted">
      {translate("The whole group sees this, so that they can meet you with a parcel.")}
    </p>
    <Field label={translate("Hotel and room")} value={edit @draft.room}/>
    <Field
      label={translate("WhatsApp number")}
      type="tel"
      autocomplete="tel"
      value={edit @draft.phone}
    />
    <button class="primary">{translate("Save")}</button>
  </form>
}

view NameForm(saved: account.UserName) {
  var draft = Draft.of(saved)

  <form
    class="card"
    edits={edit @draft}
    key={1}
    on.submit={
      await Server.account.rename(form)
      toasts.show(translate("Saved"), kind: :success)
    }
  >
    <Field label={translate("Name")} autocomplete="name" value={edit @draft} required/>
    <button>{translate("Change name")}</button>
  </form>
}

view PasswordForm() {
  var is_changed = false

  <form
    class="card"
    on.submit={
      @is_changed = false
      await Server.account.change_password(form)
      form.reset()
      @is_changed = true
    }
  >
    <Field
      label={translate("Current password")}
      name="old_password"
      type="password"
      required
      autocomplete="current-password"
    />
    <Field
      label={translate("New password")}
      name="new_password"
      type="password"
      required
      autocomplete="new-password"
    />
    <button>{translate("Change password")}</button>
    <p role="status">
      if @is_changed { {translate("Your password has been changed.")} }
    </p>
  </form>
}
