// What the screens share.
import avatar { Avatar }
import icons { Icon }
import locale
import messages { translate }
import router
import widgets/dialog
import widgets/menus
import widgets/toasts
import ../../share/typed { isolated }
import ../../src/account
import ./sign_in { SignInAgain }

// Goes around every screen, including the sign-in form.
pub view Layout(children: view()) {
  // Shows what the rest of the group has done meanwhile.
  task live { await Server.follow_changes() }

  <title>"Spare Kilos"</title>
  if Server.session_ended { <SignInAgain/> }

  // An invisible screen keeps its typing and its scroll position.
  <div class.signed-out={Server.session_ended}>children()</div>
  <dialog.ConfirmDialog/>
  <toasts.ToastList/>

  // The last title wins, and the screen's may be private.
  if Server.session_ended { <title>{translate("Sign in again")}</title> }
}

// Goes around the screens that need an account.
pub view Shell(children: view()) in Layout {
  live name = await Server.account.my_name()
  live is_leader = await Server.account.is_leader()

  <div class="shell">
    <header>
      <a class="brand" href="/"><Icon name={icons.luggage}/>"Spare Kilos"</a>
      <nav>
        <NavLink href="/"><Icon name={icons.plane}/>{translate("My trip")}</NavLink>
        <NavLink href="/board"><Icon name={icons.tags}/>{translate("Board")}</NavLink>
        if @is_leader {
          <NavLink href="/overview">
            <Icon name={icons.clipboard_list}/>{translate("Overview")}
          </NavLink>
          <NavLink href="/people"><Icon name={icons.users}/>{translate("People")}</NavLink>
        }
      </nav>
      <div class="row">
        <LanguageLink/>
        <menus.Menu class="ghost" aria-label={translate("Your menu")}>
          view label() {
            <Avatar name={@name}/>
            <span class="wide-only own-name">{isolated(@name)}</span>
          }
          <menus.MenuLink href="/account">{translate("Your account")}</menus.MenuLink>
          <menus.MenuItem on.click={Server.sign_out("/")}>{translate("Sign out")}</menus.MenuItem>
        </menus.Menu>
      </div>
    </header>
    <main class="flow">children()</main>
  </div>
}

view NavLink(href: Href, children: view()) {
  live is_current = href.text() == "/{router.segments().first() else ""}"

  <a href={href} aria-current={if @is_current { "page" }}>
    children()
  </a>
}

// Each language's name is in that language, so that someone who is lost can find it.
pub view LanguageLink() {
  if locale.language() == "id" {
    <a class="button ghost small" href="?lang=en" lang="en">"English"</a>
  } else {
    <a class="button ghost small" href="?lang=id" lang="id">"Indonesia"</a>
  }
}

// Goes around a form that's for people who can't sign in.
pub view Narrow(children: view()) in Layout { <main class="flow narrow">children()</main> }

// An input and its label. If what's typed is refused, Stet puts the reason after the label, inside
// the div.
pub view Field(label: Str, ...input) {<div><label>{label} <input .../></label></div>}
