// The count sheet, for a new slide or for correcting one.
import drafts
import editing { Draft }
import router
import widgets/toasts
import ../../../share/depths { Depth }
import ../../../share/records { Count, Sheet }
import ../../../src/plants { PlantType }
import ../../../src/slides { Bench, Slide }
import ../layout { Field }
import ../sums
import ./autosave
import ./entries
import ./other_tallies { OtherTallies, confirm_discard }
import ./pad { Pad }
import ./plain_http { TallyInDoubt, tab_guard }
import ./progress { Progress }
import ./save_once { tally_saver }
import ./sounds { SoundSwitch }
import ./tally { tally_counter }
import ./tiles

// The grains in the total that a depth has from slides other than this one.
fn pooled_at(bench: Bench, depth: Depth?, this_id: Text?) -> Int {
  bench.slides
    .filter(other => other.sheet.depth == depth and other.id != this_id)
    .sum(other => sums.in_total(other.sheet.counts, bench.plant_types))
}

pub view SheetForm(title: Str, bench: Bench, saved: Slide? = none, suggested_depth: Depth? = none) {
  live saved_sheet = saved?.sheet
  live guard = tab_guard(saved?.id else bench.core.id)
  var draft = Draft.of(@saved_sheet).preset((edit sheet) => {
    if suggested_depth is some(depth) { sheet.depth.set(depth) }
    if saved is none and @guard.mark is some(mark) { autosave.add_mark(edit sheet, mark) }
  })

  live rows = entries.rows_of(@draft)
  live counter = tally_counter(bench.plant_types, @rows, on.change: entries.put(edit @draft, value))

  live saver = tally_saver(bench.core.id, on.name: @draft.tally_id.set(value))
  live earlier_id: Text? = if @draft.tally_id.value() is some(id) {
    bench.tallied.get(id)
  } else {
    none
  }

  live has_a_sent_tally =
    @earlier_id is not none or autosave.waiting.any(kept => autosave.tally_id(kept) is not none)

  <main class="flow" on.keydown={if not @guard.is_unsure { @counter.press(event) }}>
    <title>{title}</title>
    <hgroup>
      <h1>{title}</h1>
      <p>"From "<a href="/cores/{bench.core.id}">{bench.core.details.name}</a></p>
    </hgroup>
    <TallyInDoubt guard={@guard}/>
    <form
      class="with-aside"
      edits={edit @draft}
      key={saved?.id}
      on.submit={
        if saved is some(slide) {
          await Server.slides.update(slide.id, form)
        } else {
          await @saver.save(form)
          form.reset()
        }
        toasts.show("Your slide has been saved.", kind: :success)
        router.push("/cores/{bench.core.id}")
      }
    >
      <div class="stack" inert={@guard.is_unsure}>
        <SlideFields sheet={edit @draft} needs_depth={saved is none and suggested_depth is none}/>
        <Pad
          plant_types={bench.plant_types}
          rows={@rows}
          saved_counts={@saved_sheet?.counts}
          counter={@counter}
          on.type={entries.put(edit @draft, value)}
        />
        <autosave.HiddenFields sheet={edit @draft} plant_types={bench.plant_types}/>
      </div>
      <div class="card stack finish">
        <Progress
          on_this_slide={sums.in_total(entries.counts(@rows), bench.plant_types)}
          on_others={pooled_at(bench, @draft.depth.value(), saved?.id else @earlier_id)}
          minimum={bench.minimum}
        />
        <div on.keydown={pad.tally_at_enter(event)}><SoundSwitch/></div>
        if @earlier_id is not none {
          <p class="alert" role="status">
            "This tally has been saved before. Saving it again corrects that slide. For another slide, cancel this first."
          </p>
        }
        // This would say that such a tally hasn't been saved.
        <div
          id={autosave.wrapper_id}
          class="autosave"
          role="presentation"
          hidden={@has_a_sent_tally}
          on.click={@guard.notice_a_choice(event)}
        >
          <drafts.Autosave name="sheet"/>
        </div>
        if @has_a_sent_tally { <OtherTallies bench={bench}/> }
        <div class="row">
          <button
            class="primary"
            disabled={@guard.is_unsure}
            on.click={tiles.focus_a_mistyped_count()}
          >
            "Save slide"
          </button>
          <button
            type="button"
            class="ghost"
            on.click={
              if not await confirm_discard() { return }
              form.reset()
              router.push("/cores/{bench.core.id}")
            }
          >
            "Cancel"
          </button>
        </div>
      </div>
    </form>
  </main>
}

view SlideFields(edit sheet: Draft<Sheet?>, needs_depth: Bool) {
  <div class="slide-fields" on.keydown={pad.tally_at_enter(event)}>
    <Field
      label="Depth in cm"
      inputmode="decimal"
      value={edit @sheet.depth}
      required
      autocomplete="off"
      autofocus={needs_depth}
    />
    <Field label="Slide label" value={edit @sheet.label} autocomplete="off"/>
    <Field label="Note" value={edit @sheet.note} autocomplete="off"/>
  </div>
}
