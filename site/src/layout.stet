// What the screens share.
import avatar { Avatar }
import icons { Icon }
import router
import widgets/dialog
import widgets/toasts
import ../../src/account
import ../../src/machines
import ./picking { link }
import ./sign_in { SignInAgain }

pub const app_name = "Forgiving Cutting Speed"

// Goes around every screen, including those for visitors.
pub view Layout(children: view()) {
  <title>{app_name}</title>
  if Server.session_ended { <SignInAgain/> }

  // An invisible screen keeps its typing and its scroll position.
  <div class.signed-out={Server.session_ended}>children()</div>

  // The last title wins, and the screen's may be private.
  if Server.session_ended { <title>"Sign in again"</title> }
}

// Goes around the screens that need an account, and keeps them up to date with the rest of the
// shop.
pub view Shell(children: view()) in Layout {
  live name = await Server.account.my_name()
  live is_foreman = await Server.account.is_foreman()
  live all_machines = await Server.machines.list()
  live section = router.segments().first() else "grids"

  task live { await Server.follow_changes() }

  <div class="shell">
    <header>
      <a class="brand" href={link("/")}><Logo/>{app_name}</a>
      <nav>
        <a href={link("/")} aria-current={if @section == "grids" { "page" }}>
          <Icon name={icons.grid_3x3}/>
          "Grids"
        </a>
        <a href={link("/logbook")} aria-current={if @section == "logbook" { "page" }}>
          <Icon name={icons.notebook_text}/>
          "Logbook"
        </a>
        <a href={link("/wall-chart")} aria-current={if @section == "wall-chart" { "page" }}>
          <Icon name={icons.printer}/>
          "Wall chart"
        </a>
        if @is_foreman or not @all_machines.is_empty() {
          <a href={link("/machines")} aria-current={if @section == "machines" { "page" }}>
            <Icon name={icons.cog}/>
            "Machines"
          </a>
        }
        if @is_foreman {
          <a href={link("/people")} aria-current={if @section == "people" { "page" }}>
            <Icon name={icons.users}/>
            "People"
          </a>
        }
      </nav>
      <div class="row">
        <a class="account-link" href={link("/account")} aria-label="Your account">
          <Avatar name={@name}/>
          <span class="wide-only">{@name}</span>
        </a>
        <button class="ghost" on.click={Server.sign_out("/")}>"Sign out"</button>
      </div>
    </header>
    children()
  </div>
  <dialog.ConfirmDialog/>
  <toasts.ToastList/>
}

// A square and its four neighbors.
pub view Logo() {
  <svg class="logo" viewBox="0 0 17 17" aria-hidden="true">
    <path d="M6 0h5v5H6zM0 6h5v5H0zM12 6h5v5h-5zM6 12h5v5H6z" fill="#58b583"/>
    <path d="M6 6h5v5H6z" fill="#15693f"/>
  </svg>
}

// An input and its label. If what's typed is refused, Stet puts the reason after the label, inside
// the div.
pub view Field(label: Str, ...input) {<div><label>{label} <input .../></label></div>}
