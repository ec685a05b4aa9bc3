// Reporting one's own absence, and a manager's recording of anyone's.
import icons { Icon }
import router
import text_search
import time { Date }
import widgets/combobox
import ../../share/names { name_key }
import ../../src/absence_steps
import ../../src/calendar
import ../../src/people { Account }
import ./form_parts { Field, FormButtons }
import ./layout { Shell }

// A workplace's computers are often shared, so nothing in these forms is kept on the device.
view ReportScreen() at "/report" in Shell {
  live today = await Server.calendar.today()

  <title>"Report an absence"</title>
  <main class="flow narrow">
    <hgroup>
      <h1>"Report an absence"</h1>
      <p>"For sickness, or anything else that wasn't planned. It needs no decision."</p>
    </hgroup>
    // allow(unchecked-edit): it only suggests today's date.
    <form
      class="card"
      data-never-store=""
      on.submit={
        _ = await Server.absence_steps.report(form)
        form.reset()
        router.push("/leave")
      }
    >
      <AbsenceFields today={@today} whose="you"/>
      <FormButtons submit="Report it" on.cancel={router.push("/leave")}/>
    </form>
  </main>
}

view RecordScreen() at "/record" in Shell {
  live today = await Server.calendar.today()
  live everyone = await Server.people.list()
  var typed = ""

  <title>"Record an absence"</title>
  <main class="flow narrow">
    <hgroup>
      <h1>"Record an absence"</h1>
      <p>"It's saved even if it leaves a day short."</p>
    </hgroup>
    // allow(unchecked-edit): it only suggests today's date.
    <form
      class="card"
      data-never-store=""
      on.submit={
        id = await Server.absence_steps.record(form)
        form.reset()
        router.push("/absences/{id}")
      }
    >
      <div>
        <label>
          "Who is absent"
          <combobox.SearchableSelect
            name="person_id"
            options={choices(@everyone)
              .filter(it => text_search.contains(name_key(it.label), name_key(@typed)))}
            on.search={@typed = value}
            required
          />
        </label>
      </div>
      <AbsenceFields today={@today} whose="they"/>
      <FormButtons submit="Record it" on.cancel={router.push("/review?show=absences")}/>
    </form>
  </main>
}

// People who share a name are told apart by their addresses.
fn choices(everyone: [Account]) -> List<combobox.Option> {
  staying = everyone.filter(person => not person.has_left).sorted_by(person => person.details.name)
  keys = staying.map(person => name_key(person.details.name))
  staying.map(person => {
    (name, key) = (person.details.name, name_key(person.details.name))
    is_shared = keys.count(other => other == key) > 1
    combobox.Option {
      value: person.id,
      label: if is_shared { "{name} ({person.email})" } else { name },
    }
  })
}

view AbsenceFields(today: Date, whose: Str) {
  <div class="pair">
    <Field label="First day" name="first" type="date" value="{today}" required/>
    <Field label="Expected last day" name="last" type="date" value="{today}" required/>
  </div>
  <label>"Reason (optional)" <textarea name="reason" rows="3"></textarea></label>
  <small class="private">
    <Icon name={icons.lock}/>"Only {whose} and the managers see this. Colleagues see “Away”."
  </small>
}
