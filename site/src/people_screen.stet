// The leaders' list of accounts. For anyone else the query is refused, and they get the error page.
import avatar { Avatar }
import icons { Icon }
import messages { translate }
import widgets/menus
import ../../share/typed { isolated }
import ../../src/account
import ../../src/people { Person }
import ../../src/roles { Role }
import ./layout { Field, Shell }

table Say             | text: Literal? {
  let_in(name: Text)  | `Let {name} in`
  manage(email: Text) | `Manage {email}`
  make(role: Text)    | `Make {role}`
}

Say is translated

view PeopleScreen() at "/people" in Shell {
  live everyone = await Server.people.list()
  live is_admin = await Server.account.is_admin()
  live newcomers_first = @everyone.sorted_by(person => (not is_newcomer(person), person.name[..]))

  <title>{translate("People")}</title>
  <header>
    <hgroup>
      <h1>{translate("People")}</h1>
      <p>
        {translate(
          "Only let in people who are traveling with you. They'll see everyone's flights."
        )}
      </p>
    </hgroup>
  </header>
  <div class="columns">
    <ul class="list wide people">
      for person in @newcomers_first { <PersonRow person={person} is_admin={@is_admin}/> }
    </ul>
    <InviteForm is_admin={@is_admin}/>
  </div>
}

fn is_newcomer(person: Person) -> Bool { person.role is :waiting and not person.is_disabled }

fn role_name(role: Role) -> Text {
  match role {
    :waiting => translate("waiting")
    :pilgrim => translate("pilgrim")
    :leader => translate("leader")
    :admin => translate("admin")
  }
}

view PersonRow(person: Person, is_admin: Bool) {
  <li tabindex="-1">
    <Avatar name={person.name}/>
    <div>{isolated(person.name)} <small>{isolated(person.email)}</small></div>
    if person.is_invited { <span class="badge">{translate("invited")}</span> }
    if person.is_disabled { <span class="badge danger">{translate("disabled")}</span> }
    if is_newcomer(person) {
      <button
        class="primary small"
        aria-label={say(:let_in(person.name))}
        on.click={await Server.people.let_in(person.id)}
      >
        {translate("Let in")}
      </button>
    } else {
      <span class="badge">{role_name(person.role)}</span>
    }
    if person.may_change { <PersonMenu person={person} is_admin={is_admin}/> }
  </li>
}

view PersonMenu(person: Person, is_admin: Bool) {
  <menus.Menu class="ghost icon" aria-label={say(:manage(person.email))}>
    view label() { <Icon name={icons.ellipsis}/> }
    for role in Role.all.filter(it => is_admin and it != person.role and it != :waiting) key role {
      <menus.MenuItem on.click={await Server.people.set_role(person.id, role)}>
        {say(:make(role_name(role)))}
      </menus.MenuItem>
    }
    <menus.MenuItem on.click={await Server.people.set_disabled(person.id, not person.is_disabled)}>
      if person.is_disabled { {translate("Enable")} } else { {translate("Disable")} }
    </menus.MenuItem>
    if person.is_invited {
      <menus.MenuItem on.click={await Server.people.withdraw(person.id)}>
        {translate("Withdraw the invitation")}
      </menus.MenuItem>
    }
  </menus.Menu>
}

view InviteForm(is_admin: Bool) {
  <form
    class="card"
    on.submit={
      await Server.people.invite(form)
      form.reset()
    }
  >
    <h2>{translate("Invite someone")}</h2>
    <Field label={translate("Their name")} name="name" required autocomplete="off"/>
    <Field label={translate("Their email")} name="email" type="email" required autocomplete="off"/>
    <label>
      {translate("Their role")}
      <select name="role">
        for role in Role.all.filter(it => it is :pilgrim or (is_admin and it != :waiting))
            key role {
          <option value={role}>{role_name(role)}</option>
        }
      </select>
    </label>
    if is_admin {
      <p class="muted">
        {translate("An admin can demote or disable any other admin, including you.")}
      </p>
    }
    <button>{translate("Invite")}</button>
  </form>
}
