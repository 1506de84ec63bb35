// What the screens share.
import form_state
import icons { Icon }
import notices
import router
import widgets/dialog
import widgets/menus
import widgets/toasts
import ../../share/sessions
import ../../src/account
import ./sign_in { SignInAgain }

// Goes around every screen, including the sign-in form.
pub view Layout(children: view()) {
  var clicks = 0
  var is_idle = false

  // A page that can't reach the server isn't told when its sign-in ends, so it goes by its clock.
  live is_cut_off = notices.all.any(notice => notice.kind is :out_of_date | :saved_but_out_of_date)
  live has_ended = Server.session_ended or (@is_cut_off and @is_idle)

  task watch_clock {
    restart on @clicks, Server.session_ended

    @is_idle = false
    deadline = Clock.now() + sessions.idle_timeout

    // One long sleep wouldn't count the time that the computer is asleep.
    while Clock.now() < deadline { await sleep(5s) }
    @is_idle = true
  }

  <title>"Ask Without Standing Out"</title>
  if @has_ended { <SignInAgain/> }

  // People use this on their employer's computers, so the page doesn't store what they type. To
  // keep the browser from saving it too, a private form says `autocomplete="off"`.
  <div
    class.signed-out={@has_ended}
    data-never-store=""
    role="presentation"
    on.click={@clicks += 1}
  >
    children()
  </div>
  <dialog.ConfirmDialog/>
  <toasts.ToastList/>
}

// Goes around the screens that need an account.
pub view Shell(children: view()) in Layout {
  live me = await Server.account.me()

  task live { await Server.follow_changes() }

  <div class="shell">
    <header>
      <Brand/>
      <nav>
        if @me.role is :employee {
          <NavLink section="questions"><Icon name={icons.messages_square}/>"Questions"</NavLink>
          <NavLink section="profile"><Icon name={icons.id_card}/>"Profile"</NavLink>
        }
        if @me.role is :adviser {
          <NavLink section="desk"><Icon name={icons.inbox}/>"The desk"</NavLink>
        }
        if @me.role is :admin {
          <NavLink section="people"><Icon name={icons.contact}/>"People"</NavLink>
          <NavLink section="organization">
            <Icon name={icons.building_2}/>"Departments and sites"
          </NavLink>
        }
      </nav>
      <div class="row">
        <menus.Menu class="ghost" aria-label="Your account">
          view label() {
            <Icon name={icons.circle_user}/>
            <span class="wide-only">{@me.name}</span>
          }
          <menus.MenuLink href="/account">"Your password"</menus.MenuLink>
          <menus.MenuItem on.click={Server.sign_out("/")}>"Sign out"</menus.MenuItem>
        </menus.Menu>
      </div>
    </header>
    children()
  </div>
}

view NavLink(section: Str, children: view()) {
  <a href="/{section}" aria-current={if router.segments().first() == section { "page" }}>
    children()
  </a>
}

pub view BackLink(section: Str, children: view()) {
  <a class="back" href="/{section}"><Icon name={icons.arrow_left}/>children()</a>
}

pub view Brand() {
  <a class="brand" href="/"><Icon name={icons.users_round}/>"Ask Without Standing Out"</a>
}

// Nothing that's typed is stored on the device, so a form that takes a while to fill in has this.
pub view AskBeforeLosing(form_id: Str) {
  task ask {
    run while form_state.is_dirty(form_id)

    await router.ask_before_leaving("Leave, and lose what you've typed?")
  }
}

// An input and its label. If what's typed is refused, Stet puts the reason after the label, inside
// the div.
pub view Field(label: Str, ...input) {<div><label>{label} <input .../></label></div>}
