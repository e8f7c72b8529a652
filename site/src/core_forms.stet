// A lab head's dialogs for adding a core and changing one.
import editing { Draft }
import router
import widgets/dialog
import ../../share/depths { step_message }
import ../../share/records { CoreDetails }
import ../../src/lake_cores { Core }
import ./layout { Field }

pub view NewCoreDialog(on.close) {
  var draft = Draft<CoreDetails>.blank()

  <dialog.Dialog aria-label="Add a core" on.close={on.close()}>
    <form
      edits={edit @draft}
      key={1}
      on.submit={
        id = await Server.lake_cores.add(form)
        router.push("/cores/{id}")
      }
    >
      <h2>"Add a core"</h2>
      <CoreFields details={edit @draft}/>
      <footer>
        <button type="button" on.click={on.close()}>"Cancel"</button>
        <button class="primary">"Add"</button>
      </footer>
    </form>
  </dialog.Dialog>
}

pub view CoreEditor(core: Core, on.close) {
  var draft = Draft.of(core.details)

  <dialog.Dialog aria-label="Edit the core" on.close={on.close()}>
    <form
      edits={edit @draft}
      key={core.id}
      on.submit={
        await Server.lake_cores.update(core.id, form)
        on.close()
      }
    >
      <h2>"Edit the core"</h2>
      <CoreFields details={edit @draft}/>
      <footer>
        <button type="button" on.click={on.close()}>"Cancel"</button>
        <button class="primary">"Save"</button>
      </footer>
    </form>
  </dialog.Dialog>
}

// A form only shows SamplingStep's own message for a number that it can read, and 0.25 isn't one.
view CoreFields(edit details: Draft<CoreDetails>) {
  <Field label="Name" value={edit @details.name} required autocomplete="off"/>
  <Field label="Length in cm" inputmode="decimal" value={edit @details.length} required/>
  <Field
    label="Sample every (cm)"
    inputmode="decimal"
    value={edit @details.step}
    form-problem={if @details.step.value() is none { step_message }}
    required
  />
  <label>"Where it was taken" <textarea value={edit @details.site}></textarea></label>
}
