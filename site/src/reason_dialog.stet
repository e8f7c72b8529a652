// Asks a lab head why they're setting a slide or a date aside.
import widgets/dialog
import ../../share/records { Reason }
import ./layout { Field }

pub view ReasonDialog(title: Str, effect: Str, on.answer: Reason, on.close) {
  fn answer(reason: Reason) { await on.answer(reason) }

  <dialog.Dialog aria-label={title} on.close={on.close()}>
    <form on.submit={await answer(form)}>
      <h2>{title}</h2>
      <p>"{effect} Everyone sees your reason."</p>
      <Field label="Reason" name="reason" required autocomplete="off"/>
      <footer>
        <button type="button" on.click={on.close()}>"Cancel"</button>
        <button class="primary">"Set it aside"</button>
      </footer>
    </form>
  </dialog.Dialog>
}
