// Reporting an absence.
import icons { Icon }
import router
import time { Date }
import ../../src/absence_steps
import ../../src/calendar
import ./form_parts { Field, FormButtons }
import ./layout { Shell }

// A workplace's computers are often shared, so nothing in these forms is kept on the device.
view ReportScreen() at "/report" in Shell {
  live today = await Server.calendar.today()

  <title>"Report an absence"</title>
  <main class="flow narrow">
    <hgroup>
      <h1>"Report an absence"</h1>
      <p>"For sickness, or anything else that wasn't planned. It needs no decision."</p>
    </hgroup>
    // allow(unchecked-edit): it only suggests today's date.
    <form
      class="card"
      data-never-store=""
      on.submit={
        _ = await Server.absence_steps.report(form)
        form.reset()
        router.push("/leave")
      }
    >
      <AbsenceFields today={@today} whose="you"/>
      <FormButtons submit="Report it" on.cancel={router.push("/leave")}/>
    </form>
  </main>
}

view AbsenceFields(today: Date, whose: Str) {
  <div class="pair">
    <Field label="First day" name="first" type="date" value="{today}" required/>
    <Field label="Expected last day" name="last" type="date" value="{today}" required/>
  </div>
  <label>"Reason (optional)" <textarea name="reason" rows="3"></textarea></label>
  <small class="private">
    <Icon name={icons.lock}/>"Only {whose} and the managers see this. Colleagues see “Away”."
  </small>
}
