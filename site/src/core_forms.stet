// A lab head's dialogs for adding a core and changing one.
import editing { Draft }
import router
import ../../share/depths { step_message }
import ../../share/records { CoreDetails }
import ../../src/lake_cores { Core }
import ./form_dialog { FormDialog }
import ./layout { Field }

pub view NewCoreDialog(on.close) {
  var draft = Draft<CoreDetails>.blank()

  <FormDialog
    title="Add a core"
    accept="Add"
    edits={edit @draft}
    key={1}
    on.submit={
      id = await Server.lake_cores.add(form)
      router.push("/cores/{id}")
    }
    on.close={on.close()}
  >
    <CoreFields details={edit @draft}/>
  </FormDialog>
}

pub view CoreEditor(core: Core, on.close) {
  var draft = Draft.of(core.details)

  <FormDialog
    title="Edit the core"
    accept="Save"
    edits={edit @draft}
    key={core.id}
    on.submit={
      await Server.lake_cores.update(core.id, form)
      on.close()
    }
    on.close={on.close()}
  >
    <CoreFields details={edit @draft}/>
  </FormDialog>
}

view CoreFields(edit details: Draft<CoreDetails>) {
  <Field label="Name" value={edit @details.name} required autocomplete="off"/>
  <Field label="Length in cm" inputmode="decimal" value={edit @details.length} required/>

  // A form only shows SamplingStep's own message for a number that it can read, and 0.25 isn't one.
  <Field
    label="Sample every (cm)"
    inputmode="decimal"
    value={edit @details.step}
    form-problem={if @details.step.value() is none { step_message }}
    required
  />
  <label>"Where it was taken" <textarea value={edit @details.site}></textarea></label>
}
