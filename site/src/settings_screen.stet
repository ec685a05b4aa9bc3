// The days that the workplace is closed, and its time zone.
import editing { Draft }
import locale
import text_search
import widgets/combobox
import widgets/toasts
import ../../src/workplace { ClosedDay, Settings }
import ./dates { day_text }
import ./form_parts { Field }
import ./layout { Shell }

view SettingsScreen() at "/settings" in Shell {
  live settings = await Server.workplace.settings()

  <title>"Settings"</title>
  <main class="flow narrow">
    <h1>"Settings"</h1>
    <section>
      <hgroup>
        <h2>"Closed days"</h2>
        <p>"No posts have to be filled on these, and they don't count as days of leave."</p>
      </hgroup>
      if @settings.closed_days.is_empty() {
        <p class="empty">"There are no closed days ahead."</p>
      } else {
        <ul class="list">
          for day in @settings.closed_days { <ClosedDayRow day={day}/> }
        </ul>
      }
      <CloseForm/>
    </section>
    <section>
      <hgroup>
        <h2>"Time zone"</h2>
        <p>"In this zone, today is {locale.date(@settings.today, :full)}."</p>
      </hgroup>
      <TimeZoneForm settings={@settings}/>
    </section>
  </main>
}

view ClosedDayRow(day: ClosedDay) {
  <li>
    <div><strong>{day.name}</strong><small>{locale.date(day.date, :full)}</small></div>
    <button
      class="small"
      aria-label="Reopen {day_text(day.date)}"
      on.click={await Server.workplace.reopen(day.date)}
    >
      "Reopen"
    </button>
  </li>
}

view CloseForm() {
  <form
    class="card"
    on.submit={
      await Server.workplace.close(form)
      form.reset()
    }
  >
    <Field
      label="Closed for"
      name="name"
      placeholder="Such as New Year"
      required
      autocomplete="off"
    />
    <div class="pair">
      <Field label="First day" name="first" type="date" required/>
      <Field label="Last day" name="last" type="date" required/>
    </div>
    <footer><button class="primary">"Close these days"</button></footer>
  </form>
}

const most_zones_offered = 50

fn zones_matching(zones: [Text], typed: Str) -> List<Text> {
  var found = zones.filter(zone => text_search.contains(zone, typed.replace(" ", "_")))
  found.truncate(most_zones_offered)
  found
}

view TimeZoneForm(settings: Settings) {
  var draft = Draft.of(settings.time_zone)
  live zones = Server.workplace.time_zones()

  <form
    class="row"
    edits={edit @draft}
    key={1}
    on.submit={
      await Server.workplace.set_time_zone(form)
      toasts.show("The time zone has been saved.", kind: :success)
    }
  >
    <combobox.Combobox
      aria-label="Zone or city"
      text={@draft.text()}
      options={zones_matching(@zones else [], @draft.text())}
      on.input={@draft.set(value)}
      on.pick={@draft.set(value)}
    >
      view row(zone) { {zone} }
    </combobox.Combobox>
    <button>"Save"</button>
  </form>
}
