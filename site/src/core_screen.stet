// One core, and all that has been counted from it.
import calls
import icons { Icon }
import router
import widgets/dialog
import widgets/menus
import widgets/tabs
import ../../share/depths { Depth, cm, step_cm }
import ../../src/account
import ../../src/diagrams
import ../../src/lake_cores { Contents }
import ../../src/slides
import ./core_forms { CoreEditor }
import ./counts_tab { CountsTab }
import ./dating/dates_tab { DatesTab }
import ./depth_drawer { DepthDrawer }
import ./diagram_tab { DiagramTab, Measure }
import ./shell { Shell }
import ./slides_tab { SlidesTab }

table Tab | label: Str {
  diagram | "Diagram"
  counts  | "Counts"
  slides  | "Slides"
  dates   | "Dates"
}

view CoreScreen(
  id: Text,
  edit tab: Tab = :diagram,
  edit zones: Int? = none,
  edit by: Measure = :depth,
  edit depth: Depth? = none,
) at "/cores/{id}" in Shell {
  live contents = await Server.lake_cores.contents(id)
  live core = @contents.core
  live diagram = await Server.diagrams.of_core(id, @zones)
  live all_slides = await Server.slides.list(id)
  live is_head = await Server.account.is_head()

  // So that the view doesn't jump to ages by itself when another date comes into use.
  task go_back_to_depth {
    run while @by is :age and not @diagram.chronology.spans_time()

    @by = :depth
  }

  <title>{@core.details.name}</title>
  <main class="flow">
    <header>
      <hgroup>
        <h1>{@core.details.name}</h1>
        <p>
          "{cm(@core.details.length)} of mud. "
          if @core.details.step != 0.1 {
            <span>"Sampled every {step_cm(@core.details.step)}"</span>". "
          }
          {@core.details.site}
        </p>
      </hgroup>
      <a class="button primary" href="/cores/{id}/count">
        <Icon name={icons.plus}/>"Count a slide"
      </a>
      if @is_head { <CoreMenu contents={@contents}/> }
    </header>
    <tabs.Tabs
      id="core"
      aria-label="Views of the core"
      items={Tab.all}
      selected={@tab}
      on.select={@tab = value}
    >
      view label(choice) { {choice.label} }
    </tabs.Tabs>
    <tabs.Panel id="core" class="stack">
      match @tab {
        :diagram => <DiagramTab
          core_id={id}
          diagram={@diagram}
          zone_count={edit @zones}
          measure={edit @by}
          on.pick={@depth = value}
        />
        :counts => <CountsTab
          core_name={@core.details.name}
          diagram={@diagram}
          on.pick={@depth = value}
        />
        :slides => <SlidesTab
          core_id={id}
          all_slides={@all_slides}
          plant_types={@diagram.plant_types}
          on.pick={@depth = value}
        />
        :dates => <DatesTab
          core_id={id}
          length={@core.details.length}
          all_dates={@contents.dates}
          is_head={@is_head}
        />
      }
    </tabs.Panel>
    if @depth is some(picked) {
      <DepthDrawer
        core_id={id}
        depth={picked}
        diagram={@diagram}
        all_slides={@all_slides}
        on.close={@depth = none}
      />
    }
  </main>
}

view CoreMenu(contents: Contents) {
  live decision = calls.deciding_on(contents)
  var is_editing = false

  fn remove() {
    is_sure = await dialog.confirm(
      "Remove {contents.core.details.name}?",
      detail: if contents.dates.is_empty() {
        "Any slides of yours go with it."
      } else {
        "Its dates and any slides of yours go with it."
      },
      accept: "Remove it",
      is_destructive: true,
    )
    if not is_sure { return }
    await Server.lake_cores.remove(@decision.seen)
    router.push("/")
  }

  <menus.Menu class="icon" aria-label="Change the core">
    view label() { <Icon name={icons.ellipsis}/> }
    <menus.MenuItem on.click={@is_editing = true}>"Edit"</menus.MenuItem>
    <menus.MenuItem on.click={await remove()}>"Remove"</menus.MenuItem>
  </menus.Menu>
  if @is_editing {
    <CoreEditor core={contents.core} on.close={@is_editing = false}/>
  }
}
