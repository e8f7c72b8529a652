// The frame of a dialog that holds a form.
import widgets/dialog

// `accept` labels the button that sends the form, which is given any other attributes and handlers.
pub view FormDialog(title: Str, accept: Str, on.close, children: view(), ...form) {
  <dialog.Dialog aria-label={title} on.close={on.close()}>
    <form ...>
      <h2>{title}</h2>
      children()
      <footer>
        <button type="button" on.click={on.close()}>"Cancel"</button>
        <button class="primary">{accept}</button>
      </footer>
    </form>
  </dialog.Dialog>
}
