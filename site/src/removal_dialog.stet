// Asks for confirmation before anything is removed.
import widgets/dialog { Dialog }
import ../../src/rows { Reason }
import ./layout { Field }

pub data Confirmed { reason: Reason = "" }

// The children say what will happen. `on.remove` is given the reason.
pub view RemovalDialog(
  title: Str,
  needs_reason: Bool,
  children: view(),
  on.remove: Confirmed,
  on.close,
) {
  <Dialog aria-label={title} on.close={on.close()}>
    <h2>{title}</h2>
    <form
      on.submit={
        await on.remove(form)
        await on.close()
      }
    >
      children()
      if needs_reason {
        <Field label="Reason" name="reason" autocomplete="off"/>
        <small class="muted">"Only staff and the author will see this."</small>
      }
      <footer>
        <button class="danger">"Remove it"</button>
        <button type="button" autofocus={not needs_reason} on.click={on.close()}>"Cancel"</button>
      </footer>
    </form>
  </Dialog>
}
