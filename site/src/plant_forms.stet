// A lab head's forms for a plant type and for the minimum.
import editing { Draft }
import ../../share/botany { Group, PlantDetails }
import ../../src/plants { Minimum, PlantType }
import ./form_dialog { FormDialog }
import ./layout { Field }

pub view NewPlantForm() {
  var draft = Draft<PlantDetails>.blank()

  <form
    class="card"
    edits={edit @draft}
    key={1}
    on.submit={
      _ = await Server.plants.add(form)
      form.reset()
    }
  >
    <h2>"Add a plant type"</h2>
    <PlantFields details={edit @draft}/>
    <label><input type="checkbox" name="is_in_total" checked/>"Part of the percentage total"</label>
    <button class="primary">"Add plant type"</button>
  </form>
}

pub view PlantEditor(plant: PlantType, on.close) {
  var draft = Draft.of(plant.details)

  <FormDialog
    title="Edit {plant.details.name}"
    accept="Save"
    edits={edit @draft}
    key={plant.id}
    on.submit={
      await Server.plants.update(plant.id, form)
      on.close()
    }
    on.close={on.close()}
  >
    <PlantFields details={edit @draft}/>
  </FormDialog>
}

view PlantFields(edit details: Draft<PlantDetails>) {
  <Field label="Name" value={edit @details.name} required autocomplete="off"/>
  <Field label="Latin name" value={edit @details.latin_name} autocomplete="off"/>
  <div class="field-pair">
    <label>
      "Group"
      <select value={edit @details.group}>
        for group in Group.all key group { <option value={group.name}>{group.label}</option> }
      </select>
    </label>
    <Field
      label="Tally key"
      value={edit @details.tally_key}
      autocapitalize="off"
      autocomplete="off"
    />
  </div>
}

pub view MinimumForm(minimum: Minimum) {
  var draft = Draft.of(minimum)

  <form edits={edit @draft} key={1} on.submit={await Server.plants.set_minimum(form)}>
    <Field label="Minimum grain count" inputmode="numeric" value={edit @draft} required/>
    <button>"Set minimum"</button>
  </form>
}
