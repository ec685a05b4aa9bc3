// The dialogs that invite someone, and that edit them.
import editing { Draft }
import widgets/dialog
import widgets/toasts
import ../../src/people { Account }
import ../../src/roles { Role }
import ./form_parts { Field, FormButtons, WeekdayBoxes }

pub const what_managers_may_do =
  "A manager reads every reason for leave, and can demote any other manager."

pub view InviteDialog(on.close) {
  <dialog.Dialog aria-label="Invitation" on.close={on.close()}>
    <form
      on.submit={
        await Server.people.invite(form)
        toasts.show("The invitation is on its way.", kind: :success)
        on.close()
      }
    >
      <h2>"Invite someone"</h2>
      <Field label="Their name" name="name" required autocomplete="off"/>
      <Field label="Their email" name="email" type="email" required autocomplete="off"/>
      <label>
        "Their role"
        <select name="role">
          for role in Role.all { <option value={role}>{role.title}</option> }
        </select>
      </label>
      <small class="muted">{what_managers_may_do}</small>
      <FormButtons submit="Send invitation" on.cancel={on.close()}/>
    </form>
  </dialog.Dialog>
}

pub view PersonDialog(person: Account, on.close) {
  var draft = Draft.of(person.details)

  <dialog.Dialog aria-label="Edit {person.details.name}" on.close={on.close()}>
    <form
      edits={edit @draft}
      key={person.id}
      on.submit={
        await Server.people.update(person.id, form)
        on.close()
      }
    >
      <h2>"Edit {person.details.name}"</h2>
      <Field label="Name" value={edit @draft.name} required autocomplete="off"/>
      <WeekdayBoxes label="Works on" days={edit @draft.workdays}/>
      <small class="muted">
        "A change of working days starts today. Past days stay as they were."
      </small>
      <FormButtons submit="Save" on.cancel={on.close()}/>
    </form>
  </dialog.Dialog>
}
