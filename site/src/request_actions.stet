// The buttons for what someone can do to a request, and the dialogs that they open.
import calls
import icons { Icon }
import time { Date }
import widgets/dialog
import widgets/toasts
import ../../src/leave { Note }
import ../../src/requests { Detail }
import ./form_parts { FormButtons }
import ./last_day_dialog { LastDayDialog }

pub view RequestActions(detail: Detail) {
  live decision = calls.deciding_on(detail.summary.version)
  live is_blocked = detail.cover.any(day => day.blocks)
  live days = detail.summary.days
  var is_returning = false
  var is_shortening = false

  fn accept() {
    await Server.leave.accept(@decision.seen)
    toasts.show("The leave has been accepted.", kind: :success)
  }

  fn send_back(note: Note) {
    await Server.leave.send_back(@decision.seen, note)
    @is_returning = false
  }

  fn shorten(last: Date) {
    await Server.leave.shorten(@decision.seen, last)
    @is_shortening = false
  }

  fn withdraw() {
    warning = "If you want these days after all, you'll have to ask again."
    if await dialog.confirm(
      "Withdraw this request?",
      warning,
      accept: "Withdraw it",
      is_destructive: true,
    ) {
      await Server.leave.withdraw(@decision.seen)
    }
  }

  <div class="row actions">
    if detail.actions.has(:withdraw) { <button on.click={await withdraw()}>"Withdraw"</button> }
    if detail.actions.has(:shorten) and @days.first < @days.last {
      <button on.click={@is_shortening = true}>"End early"</button>
    }
    if detail.actions.has(:change) {
      <a class="button" href="/leave/{detail.summary.version.id}">
        <Icon name={icons.pencil}/>"Change"
      </a>
    }
    if detail.actions.has(:send_back) {
      <button on.click={@is_returning = true}><Icon name={icons.undo_2}/>"Return"</button>
    }
    if detail.actions.has(:accept) {
      <button class="primary" disabled={@is_blocked} on.click={await accept()}>
        <Icon name={icons.check}/>"Accept"
      </button>
    }
  </div>
  if @is_returning {
    <ReturnDialog
      name={detail.summary.name}
      on.send={await send_back(value)}
      on.close={@is_returning = false}
    />
  }
  if @is_shortening {
    <LastDayDialog
      title="End this leave early"
      hint="You'll count toward cover again from the day after."
      last_day={@days.last}
      on.send={await shorten(value)}
      on.close={@is_shortening = false}
    />
  }
}

view ReturnDialog(name: Str, on.send: Note, on.close) {
  fn send(note: Note) { await on.send(note) }

  <dialog.Dialog aria-label="Return this request" on.close={on.close()}>
    <form on.submit={await send(form)}>
      <h2>"Return this request"</h2>
      <p class="muted">
        "{name} won't have these days off, but can change the request and send it again."
      </p>
      <label>"Note" <textarea name="note" rows="3" data-never-store="" required></textarea></label>
      <FormButtons submit="Return it" on.cancel={on.close()}/>
    </form>
  </dialog.Dialog>
}
