// The frame around the screens that need an account.
import avatar { Avatar }
import icons { Icon }
import router
import ../../src/account
import ./layout { Layout, Logo }

pub view Shell(children: view()) in Layout {
  live me = await Server.account.me()
  live section = Text(router.segments().first() else "")

  task live { await Server.follow_changes() }

  <div class="shell">
    <header class="dark">
      <a class="brand" href="/"><Logo/>"What to Check First"</a>
      <nav aria-label="Main">
        <a href="/" aria-current={if @section is "" | "symptoms" { "page" }}>
          <Icon name={icons.book_open}/>
          "Fault book"
        </a>
        <a href="/repairs" aria-current={if @section == "repairs" { "page" }}>
          <Icon name={icons.clipboard_list}/>
          "Repairs"
        </a>
        if @me.is_foreman {
          <a href="/people" aria-current={if @section == "people" { "page" }}>
            <Icon name={icons.users}/>
            "People"
          </a>
        }
      </nav>
      <div class="row">
        <a class="me" href="/account" aria-label="Your account">
          <Avatar name={@me.name}/>
          <span class="wide-only">{@me.name}</span>
        </a>
        <button
          class="ghost icon"
          aria-label="Sign out"
          title="Sign out"
          on.click={Server.sign_out("/")}
        >
          <Icon name={icons.log_out}/>
        </button>
      </div>
    </header>
    <main class="flow">children()</main>
  </div>
}
