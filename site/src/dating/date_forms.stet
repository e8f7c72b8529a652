// What a lab head may do to a core's dates.
import calls
import editing { Draft }
import icons { Icon }
import widgets/dialog
import widgets/menus
import ../../../share/dating { DateDetails }
import ../../../share/depths { cm }
import ../../../src/dates { Date }
import ../form_dialog { FormDialog }
import ../layout { Field }
import ../reason_dialog { ReasonDialog }

pub view NewDateDialog(core_id: Str, on.close) {
  var draft = Draft<DateDetails>.blank()

  <FormDialog
    title="Add a date"
    accept="Add"
    edits={edit @draft}
    key={1}
    on.submit={
      _ = await Server.dates.add(core_id, form)
      on.close()
    }
    on.close={on.close()}
  >
    <DateFields details={edit @draft}/>
  </FormDialog>
}

pub view DateMenu(date: Date) {
  live decision = calls.deciding_on(date)
  live name = "the date of {date.details.age.with_commas()} at {cm(date.details.depth)}"
  var is_editing = false
  var is_asking_why = false

  fn remove() {
    if await dialog.confirm("Remove {@name}?", accept: "Remove it", is_destructive: true) {
      await Server.dates.remove(@decision.seen)
    }
  }

  <menus.Menu class="ghost icon small" aria-label="Change {@name}">
    view label() { <Icon name={icons.ellipsis}/> }
    <menus.MenuItem on.click={@is_editing = true}>"Correct"</menus.MenuItem>
    if date.details.is_in_use() {
      <menus.MenuItem on.click={@is_asking_why = true}>"Set aside"</menus.MenuItem>
    } else {
      <menus.MenuItem on.click={await Server.dates.put_back(@decision.seen)}>
        "Put back"
      </menus.MenuItem>
    }
    <menus.MenuItem on.click={await remove()}>"Remove"</menus.MenuItem>
  </menus.Menu>
  if @is_editing { <DateEditor date={date} on.close={@is_editing = false}/> }
  if @is_asking_why {
    <ReasonDialog
      title="Set this date aside"
      effect="It's still listed and drawn, but shapes no age."
      on.answer={
        await Server.dates.set_aside(@decision.seen, value)
        @is_asking_why = false
      }
      on.close={@is_asking_why = false}
    />
  }
}

view DateEditor(date: Date, on.close) {
  var draft = Draft.of(date.details)

  <FormDialog
    title="Correct the date"
    accept="Save"
    edits={edit @draft}
    key={date.id}
    on.submit={
      await Server.dates.update(date.core_id, date.id, form)
      on.close()
    }
    on.close={on.close()}
  >
    <DateFields details={edit @draft}/>
  </FormDialog>
}

view DateFields(edit details: Draft<DateDetails>) {
  <Field label="Depth in cm" inputmode="decimal" value={edit @details.depth} required/>
  <div class="field-pair">
    // A phone's keypad for numbers has no minus sign.
    <Field label="Age in cal BP" value={edit @details.age} required autocomplete="off"/>
    <Field label="± Error" inputmode="numeric" value={edit @details.error} autocomplete="off"/>
  </div>
  <Field label="Label" value={edit @details.label} autocomplete="off"/>
  <Field
    label="Reason to set it aside"
    placeholder="None, so it's in use"
    value={edit @details.why_set_aside}
    autocomplete="off"
  />
}
