// The frame around the screens that need an account.
import avatar { Avatar }
import icons { Icon }
import router
import ../../src/account
import ../../src/desk
import ./desk_screen { count_of }
import ./layout { Layout, Logo }

pub view Shell(children: view()) in Layout {
  live me = await Server.account.me()
  live section = Text(router.segments().first() else "")

  task live { await Server.follow_changes() }

  <div class="shell">
    <header class="dark">
      <a class="brand" href="/"><Logo/>"What to Check First"</a>
      <nav aria-label="Main">
        <NavLink href="/" is_current={@section is "" | "symptoms" | "jobs"}>
          <Icon name={icons.book_open}/>
          "Fault book"
        </NavLink>
        <NavLink href="/repairs" is_current={@section == "repairs"}>
          <Icon name={icons.clipboard_list}/>
          "Repairs"
        </NavLink>
        if @me.is_foreman {
          <NavLink href="/desk" is_current={@section == "desk"}>
            <Icon name={icons.inbox}/>
            <span>"Desk" <WaitingCount/></span>
          </NavLink>
          <NavLink href="/people" is_current={@section == "people"}>
            <Icon name={icons.users}/>
            "People"
          </NavLink>
        }
      </nav>
      <div class="row">
        <a class="me" href="/account" aria-label="Your account">
          <Avatar name={@me.name}/>
          <span class="wide-only">{@me.name}</span>
        </a>
        <button
          class="ghost icon"
          aria-label="Sign out"
          data-tip="Sign out"
          on.click={Server.sign_out("/")}
        >
          <Icon name={icons.log_out}/>
        </button>
      </div>
    </header>
    <main class="flow">children()</main>
  </div>
}

view NavLink(is_current: Bool, children: view(), ...a) {
  <a aria-current={if is_current { "page" }} ...>
    children()
  </a>
}

view WaitingCount() {
  live waiting = Server.desk.waiting()

  if @waiting is some(found) and count_of(found) > 0 {
    <span class="waiting-count">"{count_of(found)}"</span>
  }
}
