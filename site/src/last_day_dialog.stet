// Asks for a new last day, for leave or an absence.
import time { Date }
import widgets/dialog
import ./form_parts { Field, FormButtons }

pub view LastDayDialog(title: Str, hint: Str, last_day: Date, on.send: Date, on.close, ...form) {
  fn send(last: Date) { await on.send(last) }

  <dialog.Dialog aria-label={title} on.close={on.close()}>
    // allow(unchecked-edit): the date is only a place to start, and the call sends what was seen.
    <form ... on.submit={await send(form)}>
      <h2>{title}</h2>
      <p class="muted">{hint}</p>
      <Field label="New last day" name="last" type="date" value="{last_day}" required/>
      <FormButtons submit="Save" on.cancel={on.close()}/>
    </form>
  </dialog.Dialog>
}
