// The count sheet, for a new slide or for correcting one.
import drafts
import editing { Draft }
import icons { Icon }
import router
import widgets/dialog
import widgets/toasts
import ../../../share/depths { Depth }
import ../../../share/records { Count, Grains, Sheet }
import ../../../src/plants { PlantType }
import ../../../src/slides { Bench, Slide }
import ../layout { Field }
import ../sums
import ./progress { Progress }
import ./tally { tally_counter }
import ./tiles { Tiles }

// The grains in the total that a depth has from slides other than this one.
fn pooled_at(bench: Bench, depth: Depth?, this_one: Slide?) -> Int {
  bench.slides
    .filter(other => other.sheet.depth == depth and other.id != this_one?.id)
    .sum(other => sums.in_total(other.sheet.counts, bench.plant_types))
}

pub view SheetForm(title: Str, bench: Bench, saved: Slide? = none, suggested_depth: Depth? = none) {
  var draft = Draft.of(saved?.sheet).preset((edit sheet) => {
    if suggested_depth is some(depth) { sheet.depth.set(depth) }
  })

  live counts: List<Count> = @draft.counts.value() else []
  live counter = tally_counter(bench.plant_types, on.change: add_grains(value.0, value.1))

  fn add_grains(plant_id: Text, change: Int) {
    so_far = sums.of_plant(@counts, plant_id)
    if Grains.of(so_far + change) is some(grains) { set_count(Count { plant_id, grains }) }
  }

  fn set_count(count: Count) {
    match @counts.find_where(row => row.plant_id == count.plant_id) {
      some(row) => @draft.counts[row].grains.set(count.grains)
      none => @draft.counts.push(Draft.of(count))
    }
  }

  <main class="flow" on.keydown={@counter.press(event)}>
    <title>{title}</title>
    <hgroup>
      <h1>{title}</h1>
      <p>"From "<a href="/cores/{bench.core.id}">{bench.core.details.name}</a></p>
    </hgroup>
    <form
      class="with-aside"
      edits={edit @draft}
      key={saved?.id}
      on.submit={
        if saved is some(slide) {
          await Server.slides.update(slide.id, form)
        } else {
          _ = await Server.slides.add(bench.core.id, form)
        }
        toasts.show("Your slide has been saved.", kind: :success)
        router.push("/cores/{bench.core.id}")
      }
    >
      <div class="card stack details">
        <div class="pair" on.keydown.enter={start_tallying(event)}>
          <Field
            label="Depth in cm"
            inputmode="decimal"
            value={edit @draft.depth}
            required
            autocomplete="off"
            autofocus={saved is none and suggested_depth is none}
          />
          <Field label="Slide label" value={edit @draft.label} autocomplete="off"/>
        </div>
        <label>"Note" <textarea value={edit @draft.note}></textarea></label>
        <Progress
          on_this_slide={sums.in_total(@counts, bench.plant_types)}
          on_others={pooled_at(bench, @draft.depth.value(), saved)}
          minimum={bench.minimum}
        />
        <drafts.Autosave name="sheet"/>
        <button class="primary">"Save slide"</button>
        <button
          type="button"
          class="ghost"
          on.click={
            if await dialog.confirm(
              "Discard what you haven't saved?",
              accept: "Discard it",
              decline: "Keep counting",
              is_destructive: true,
            ) {
              form.reset()
              router.push("/cores/{bench.core.id}")
            }
          }
        >
          "Cancel"
        </button>
      </div>
      <Pad
        plant_types={bench.plant_types}
        counts={@counts}
        counter={@counter}
        on.type={set_count(value)}
      />
    </form>
  </main>
}

view Pad(
  plant_types: List<PlantType>,
  counts: List<Count>,
  counter: tally_counter,
  on.type: Count,
) {
  <div id="pad" class="stack" tabindex="-1" on.keydown.enter={start_tallying(event)}>
    <div class="row">
      <p class="muted keys-on">
        "Press a plant's key or tap its name for each grain, or type in its count."
      </p>
      <p class="keys-off">"The tally keys are off while you type. Press Enter to tally."</p>
      <button
        type="button"
        class="end"
        disabled={counter.latest is none}
        data-tip="Take back the last grain"
        data-tip-keys="Backspace"
        on.click={counter.take_back()}
      >
        <Icon name={icons.undo_2}/>"Take back"
      </button>
    </div>
    if plant_types.is_empty() {
      <p class="empty">"The lab head hasn't listed any plant types yet."</p>
    }
    for count in counts
        if count.grains > 0 and not plant_types.any(plant => plant.id == count.plant_id) {
      <div class="alert warning row">
        <p>"The lab head has removed a plant type of which you've counted {count.grains}."</p>
        <button type="button" on.click={on.type(Count { ..count, grains: 0 })}>
          "Drop that count"
        </button>
      </div>
    }
    <Tiles
      title="In the total"
      plant_types={plant_types.filter(plant => plant.is_in_total)}
      counts={counts}
      counter={counter}
      on.type={on.type(value)}
    />
    <Tiles
      title="Outside the total"
      plant_types={plant_types.filter(plant => not plant.is_in_total)}
      counts={counts}
      counter={counter}
      on.type={on.type(value)}
    />
  </div>
}

// Enter in a field would otherwise save a slide that has only just been begun.
fn start_tallying(event: KeyEvent) {
  if not event.in_text_field { return }
  event.prevent_default()
  Window.focus("pad")
}
