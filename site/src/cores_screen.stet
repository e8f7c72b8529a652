// The first screen lists the lab's cores.
import icons { Icon }
import ../../share/depths { cm }
import ../../src/account
import ../../src/lake_cores { Core }
import ./core_forms { NewCoreDialog }
import ./shell { Shell }

view CoresScreen() at "/" in Shell {
  live cores = await Server.lake_cores.list()
  live is_head = await Server.account.is_head()
  var is_adding = false

  <title>"Cores"</title>
  <main class="flow">
    <header>
      <hgroup>
        <h1>"Cores"</h1>
        <p>"Each is a column of lake mud that gets older with depth."</p>
      </hgroup>
      if @is_head {
        <button class="primary" on.click={@is_adding = true}>
          <Icon name={icons.plus}/>"New core"
        </button>
      }
    </header>
    if @cores.is_empty() { <p class="empty">"The lab head hasn't added a core yet."</p> }
    <ul class="cores">
      for core in @cores { <CoreCard core={core}/> }
    </ul>
    if @is_adding { <NewCoreDialog on.close={@is_adding = false}/> }
  </main>
}

view CoreCard(core: Core) {
  <li class="card">
    <h2><a href="/cores/{core.id}">{core.details.name}</a></h2>
    <p class="muted">{cm(core.details.length)}</p>
  </li>
}
