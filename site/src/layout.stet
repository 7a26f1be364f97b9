// What goes around the screens.
import avatar { Avatar }
import icons { Icon }
import router
import widgets/dialog
import widgets/toasts
import ../../src/account
import ../../src/updates
import ./sign_in { SignInAgain }

pub view Layout(children: view()) {
  <title>"Stand-In"</title>
  if Server.session_ended { <SignInAgain/> }

  // An invisible screen keeps its typing and its scroll position.
  <div class.signed-out={Server.session_ended}>children()</div>
  <dialog.ConfirmDialog/>
  <toasts.ToastList/>

  // The last title wins, and the screen's may be private.
  if Server.session_ended { <title>"Sign in again"</title> }
}

// The frame of a screen that needs no account.
pub view Lobby(children: view()) { <main class="flow lobby"><Brand/>children()</main> }

// For the screens of someone who is signed in.
pub view Shell(children: view()) in Layout {
  live me = await Server.account.me()

  task live { await Server.follow_changes() }

  <div class="shell side">
    <header>
      <Brand/>
      <nav>
        if @me.role is not :lawyer {
          <NavLink to="hearings" label="Hearings"><Icon name={icons.gavel}/></NavLink>
        } else {
          <NavLink to="board" label="Board"><Icon name={icons.gavel}/></NavLink>
          <NavLink to="cases" label="My hearings"><Icon name={icons.briefcase}/></NavLink>
          <UpdatesLink/>
          <NavLink to="conflicts" label="Conflicts"><Icon name={icons.shield}/></NavLink>
        }
        <NavLink to="directory" label="Directory"><Icon name={icons.network}/></NavLink>
        if @me.role is not :lawyer {
          <NavLink to="people" label="People"><Icon name={icons.users}/></NavLink>
        }
      </nav>
      <div class="row signed-in">
        <a href="/account" aria-label="Your account">
          <Avatar name={@me.name}/>
          <span class="wide-only">{@me.name}<small>{@me.role.name}</small></span>
        </a>
        <button
          class="ghost icon"
          aria-label="Sign out"
          title="Sign out"
          on.click={Server.sign_out("/")}
        >
          <Icon name={icons.log_out}/>
        </button>
      </div>
    </header>
    <main class="flow">children()</main>
  </div>
}

view Brand() {
  <a class="brand" href="/"><Icon name={icons.scale}/>"Stand-In"</a>
}

// `to` is the first segment of the screen's address, and the children are its icon.
view NavLink(to: Str, label: Str, count: Int = 0, children: view()) {
  live is_current = (router.segments().first() else "") == to

  <a href="/{to}" aria-current={if @is_current { "page" }}>
    children()
    {label}
    if count > 0 { <span class="badge primary count">"{count}"</span> }
  </a>
}

view UpdatesLink() {
  live latest = Server.updates.list()
  live unread = (@latest else []).count(it => it.is_new)

  <NavLink to="updates" label="Updates" count={@unread}><Icon name={icons.bell}/></NavLink>
}
