import widgets/dialog
import widgets/toasts

pub view LetterDialog(customer: Str, letter: Str, on.close) {
  action copy_letter() {
    skip if running

    if await Clipboard.write(letter) {
      toasts.show("Copied.")
    } else {
      toasts.show("This browser wouldn't copy it. Select the text, and copy that.", kind: :error)
    }
  }

  <dialog.Dialog class="editor wide" aria-label="Letter to {customer}" on.close={on.close()}>
    <h2>"Letter to {customer}"</h2>
    <p class="letter">{letter}</p>
    <div class="row screen-only">
      <button class="end" on.click={on.close()}>"Close"</button>
      <button class="primary" on.click={copy_letter()}>"Copy the letter"</button>
    </div>
  </dialog.Dialog>
}
