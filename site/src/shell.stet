// The frame around the screens that need an account.
import avatar { Avatar }
import icons { Icon }
import router
import widgets/menus
import ../../share/direction { contained }
import ../../src/account
import ../../src/crosses
import ./cross_words { is_waiting_for_me }
import ./layout { Brand, Layout }

pub view Shell(children: view()) in Layout {
  live name = await Server.account.my_name()
  live is_staff = await Server.account.is_staff()
  live my_crosses = await Server.crosses.mine()
  live waiting = @my_crosses.count(cross => is_waiting_for_me(cross))

  // Pollen can be promised to someone else at any moment, so every screen keeps itself up to date.
  task live { await Server.follow_changes() }

  <div class="shell">
    <header>
      <Brand/>
      <nav>
        <a href="/" aria-current={current("")}><Icon name={icons.house}/>"Home"</a>
        <a href="/plants" aria-current={current("plants")}>
          <Icon name={icons.flower_2}/>"My plants"
        </a>
        <a href="/pollen" aria-current={current("pollen")}>
          <Icon name={icons.test_tube}/>"My pollen"
        </a>
        <a href="/crosses" aria-current={current("crosses")}>
          <Icon name={icons.sprout}/>
          "Crosses"
          if @waiting > 0 {
            <span class="waiting" title="Waiting for you">"{@waiting}"</span>
          }
        </a>
        <a href="/society" aria-current={current("society")}><Icon name={icons.users}/>"Society"</a>
      </nav>
      <div class="row"><AccountMenu name={@name} is_staff={@is_staff}/></div>
    </header>
    <main class="flow">children()</main>
  </div>
}

fn current(section: Str) -> Str? {
  if (router.segments().first() else "") == section { "page" } else { none }
}

view AccountMenu(name: Str, is_staff: Bool) {
  <menus.Menu class="ghost" aria-label="Menu for {name}">
    view label() {
      <Avatar name={name}/><span class="member-name">{contained(name)}</span>
    }
    <menus.MenuLink href="/account">"Your account"</menus.MenuLink>
    <menus.MenuLink href="/kinds">"Kinds of orchid"</menus.MenuLink>
    if is_staff { <menus.MenuLink href="/people">"People"</menus.MenuLink> }
    <menus.MenuItem on.click={Server.sign_out("/")}>"Sign out"</menus.MenuItem>
  </menus.Menu>
}
