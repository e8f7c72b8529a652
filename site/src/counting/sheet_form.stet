// The count sheet, for a new slide or for correcting one.
import drafts
import editing { Draft }
import router
import widgets/toasts
import ../../../share/depths { Depth }
import ../../../share/records { Sheet }
import ../../../src/lake_cores { Core }
import ../../../src/slides { Bench, Slide }
import ../layout { Field }
import ./autosave
import ./entries
import ./other_tallies { OtherTallies, confirm_discard }
import ./pad { Pad }
import ./plain_http { TallyInDoubt, tab_guard }
import ./progress { Progress }
import ./save_once { SavedBefore, tally_saver }
import ./sounds { SoundSwitch }
import ./tally { tally_counter }
import ./tiles

pub view SheetForm(title: Str, bench: Bench, saved: Slide? = none, suggested_depth: Depth? = none) {
  live saved_sheet = saved?.sheet
  live guard = tab_guard(saved?.id else bench.core.id)
  var sheet = Draft.of(@saved_sheet).preset((edit preset) => {
    if suggested_depth is some(depth) { preset.depth.set(depth) }
    if saved is none and @guard.mark is some(mark) { autosave.add_mark(edit preset, mark) }
  })

  live rows = entries.rows_of(@sheet)
  live counter = tally_counter(bench.plant_types, @rows, on.change: entries.put(edit @sheet, value))
  live saver = tally_saver(bench.core.id, on.name: @sheet.tally_id.set(value))
  live earlier_id = save_once.earlier_slide_id(bench, @sheet.tally_id.value())

  // Autosave doesn't see how a new slide is saved, and would call such a tally unsaved.
  live has_a_sent_tally = @earlier_id is not none or autosave.has_a_sent_tally_waiting

  fn leave() { router.push("/cores/{bench.core.id}") }

  <main class="flow" on.keydown={if not @guard.is_unsure { @counter.press(event) }}>
    <Heading title={title} core={bench.core}/>
    <TallyInDoubt guard={@guard}/>
    <form
      class="with-aside"
      edits={edit @sheet}
      key={saved?.id}
      on.submit={
        if saved is some(slide) {
          await Server.slides.update(slide.id, form)
        } else {
          await @saver.save(form)
          form.reset()
        }
        toasts.show("Your slide has been saved.", kind: :success)
        leave()
      }
    >
      <div class="stack" inert={@guard.is_unsure}>
        <SlideFields sheet={edit @sheet} needs_depth={saved is none and suggested_depth is none}/>
        <Pad
          plant_types={bench.plant_types}
          rows={@rows}
          saved_counts={@saved_sheet?.counts}
          counter={@counter}
          on.type={entries.put(edit @sheet, value)}
        />
        <autosave.HiddenFields sheet={edit @sheet} plant_types={bench.plant_types}/>
      </div>
      <div class="card stack finish">
        <Progress
          bench={bench}
          rows={@rows}
          depth={@sheet.depth.value()}
          slide_id={saved?.id else @earlier_id}
        />
        <div on.keydown={pad.tally_at_enter(event)}><SoundSwitch/></div>
        if @earlier_id is not none { <SavedBefore/> }
        <div
          id={autosave.wrapper_id}
          class="autosave"
          role="presentation"
          hidden={@has_a_sent_tally}
          on.click={@guard.notice_a_choice(event)}
        >
          <drafts.Autosave name="sheet"/>
        </div>
        if @has_a_sent_tally { <OtherTallies bench={bench}/> }
        <div class="row">
          <SaveButton disabled={@guard.is_unsure}/>
          <button
            type="button"
            class="ghost"
            on.click={
              if not await confirm_discard() { return }
              form.reset()
              leave()
            }
          >
            "Cancel"
          </button>
        </div>
      </div>
    </form>
  </main>
}

view Heading(title: Str, core: Core) {
  <title>{title}</title>
  <hgroup>
    <h1>{title}</h1>
    <p>"From "<a href="/cores/{core.id}">{core.details.name}</a></p>
  </hgroup>
}

view SlideFields(edit sheet: Draft<Sheet?>, needs_depth: Bool) {
  <div class="slide-fields" on.keydown={pad.tally_at_enter(event)}>
    <Field
      label="Depth in cm"
      inputmode="decimal"
      value={edit @sheet.depth}
      required
      autocomplete="off"
      autofocus={needs_depth}
    />
    <Field label="Slide label" value={edit @sheet.label} autocomplete="off"/>
    <Field label="Note" value={edit @sheet.note} autocomplete="off"/>
  </div>
}

view SaveButton(...button) {
  <button class="primary" on.click={tiles.focus_a_mistyped_count()} ...>"Save slide"</button>
}
