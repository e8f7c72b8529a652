// The first screen lists the lab's cores.
import icons { Icon }
import router
import ../../share/depths { cm }
import ../../src/account
import ../../src/lake_cores { Core }
import ../../src/plants
import ../../src/sample
import ./core_forms { NewCoreDialog }
import ./shell { Shell }

view CoresScreen() at "/" in Shell {
  live cores = await Server.lake_cores.list()
  live is_head = await Server.account.is_head()
  var is_adding = false

  <title>"Cores"</title>
  <main class="flow">
    <header>
      <hgroup>
        <h1>"Cores"</h1>
        <p>"Each is a column of lake mud that gets older with depth."</p>
      </hgroup>
      if @is_head {
        <button class="primary" on.click={@is_adding = true}>
          <Icon name={icons.plus}/>"New core"
        </button>
      }
    </header>
    if @cores.is_empty() {
      if @is_head {
        <FirstSteps/>
      } else {
        <p class="empty">"The lab head hasn't added a core yet."</p>
      }
    }
    <ul class="cores">
      for core in @cores { <CoreCard core={core}/> }
    </ul>
    if @is_adding { <NewCoreDialog on.close={@is_adding = false}/> }
  </main>
}

view CoreCard(core: Core) {
  <li class="card">
    <h2><a href="/cores/{core.id}">{core.details.name}</a></h2>
    <p class="muted">{cm(core.details.length)}</p>
  </li>
}

view FirstSteps() {
  live plant_types = Server.plants.list()

  <div class="card stack">
    <h2>"Set up your lab"</h2>
    <ol>
      <li>
        <a href="/plants">"List the plant types"</a>", and mark which are in the percentage total."
      </li>
      <li>"Add a core."</li>
      <li><a href="/people">"Invite your analysts"</a>". The diagram grows as they count."</li>
    </ol>
    if @plant_types?.is_empty() == true {
      <div class="row">
        <button
          on.click={
            id = await Server.sample.load()
            router.push("/cores/{id}")
          }
        >
          "Load a sample core"
        </button>
        <span class="muted">"It comes with plant types, and you can remove it all later."</span>
      </div>
    }
  </div>
}
