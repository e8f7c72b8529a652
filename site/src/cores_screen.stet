// The first screen lists the lab's cores.
import drafts
import icons { Icon }
import router
import ../../share/depths { cm }
import ../../src/account
import ../../src/diagrams { Summary }
import ../../src/plants
import ../../src/sample
import ./core_forms { NewCoreDialog }
import ./diagram/columns { GroupStack }
import ./diagram/scales { Column, Axis }
import ./diagram/span { Span }
import ./shell { Shell }

view CoresScreen() at "/" in Shell {
  live cores = await Server.diagrams.summaries()
  live is_head = await Server.account.is_head()
  var is_adding = false

  <title>"Cores"</title>
  <main class="flow">
    <header>
      <hgroup>
        <h1>"Cores"</h1>
        <p>"Each is a column of lake mud that gets older with depth."</p>
      </hgroup>
      if @is_head {
        <button class="primary" on.click={@is_adding = true}>
          <Icon name={icons.plus}/>"New core"
        </button>
      }
    </header>
    <UnsavedTallies/>
    if @cores.is_empty() {
      if @is_head {
        <FirstSteps/>
      } else {
        <p class="empty">"The lab head hasn't added a core yet."</p>
      }
    }
    <ul class="cores">
      for summary in @cores key summary.core.id { <CoreCard summary={summary}/> }
    </ul>
    if @is_adding { <NewCoreDialog on.close={@is_adding = false}/> }
  </main>
}

// Nothing else leads to a tally whose core or slide has been removed.
view UnsavedTallies() {
  for draft in drafts.on_other_screens() key draft.id {
    address = safe_href(draft.path) else panic("it's one of this page's screens")
    <p class="alert"><a href={address}>"Open your unsaved tally"</a></p>
  }
}

view CoreCard(summary: Summary) {
  details = summary.core.details

  <li class="card">
    <Thumbnail summary={summary}/>
    <div class="stack">
      <hgroup>
        <h2><a href="/cores/{summary.core.id}">{details.name}</a></h2>
        <p>"{cm(details.length)} of mud. {details.site}"</p>
      </hgroup>
      <dl>
        <div><dt>"Slides pooled"</dt><dd>{summary.slide_count}</dd></div>
        <div><dt>"Depths"</dt><dd>{summary.depth_count}</dd></div>
        <div><dt>"Zones"</dt><dd>{summary.zone_count}</dd></div>
      </dl>
      if summary.sharpest_change?.middle is some(depth) {
        <p class="row next"><Icon name={icons.crosshair}/>"Sample at {cm(depth)} next"</p>
      }
    </div>
  </li>
}

// The whole length of the core, which is bare mud wherever it hasn't been counted.
view Thumbnail(summary: Summary) {
  millimeters = Span { first: 0, last: max(1, summary.core.details.length.units), length: 100.0 }

  <svg class="thumbnail" viewBox="0 0 100 100" preserveAspectRatio="none" aria-hidden="true">
    <GroupStack
      axis={Axis.by_depth(millimeters)}
      column={Column { left: 0.0, width: 100.0, most: 100 }}
      by_group={summary.by_group}
    />
  </svg>
}

view FirstSteps() {
  live plant_types = Server.plants.list()

  <div class="card stack">
    <h2>"Set up your lab"</h2>
    <ol>
      <li>
        <a href="/plants">"List the plant types"</a>", and mark which are in the percentage total."
      </li>
      <li>"Add a core."</li>
      <li><a href="/people">"Invite your analysts"</a>". The diagram grows as they count."</li>
    </ol>
    if @plant_types?.is_empty() == true {
      <div class="row">
        <button
          on.click={
            id = await Server.sample.load()
            router.push("/cores/{id}")
          }
        >
          "Load a sample core"
        </button>
        <span class="muted">"It comes with its own plant types, slides and dates."</span>
      </div>
    }
  </div>
}
