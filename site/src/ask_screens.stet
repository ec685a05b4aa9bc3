// Asking for leave, and changing a request. Both show the cover for the days as they're chosen.
import editing { Draft }
import icons { Icon }
import router
import time { Date }
import ../../share/period { Period }
import ../../src/leave { Asking }
import ../../src/requests
import ./cover_view { CoverByDay }
import ./form_parts { Field, FormButtons }
import ./layout { Shell }
import ../../src/calendar

view AskScreen(day: Date? = none) at "/ask" in Shell {
  var draft = Draft<Asking>.blank().preset((edit new) => {
    if day is some(date) { new.days.set(Period { first: date, last: date }) }
  })

  <title>"Ask for leave"</title>
  <main class="flow">
    <h1>"Ask for leave"</h1>
    <div class="beside">
      <form
        class="card"
        edits={edit @draft}
        key={1}
        on.submit={
          _ = await Server.leave.ask(form)
          form.reset()
          router.push("/leave")
        }
      >
        <AskingFields asking={edit @draft}/>
        <FormButtons submit="Send request" on.cancel={router.push("/leave")}/>
      </form>
      <Preview days={@draft.days.value()} id={none}/>
    </div>
  </main>
}

view ChangeScreen(id: Text) at "/leave/{id}" in Shell {
  live detail = await Server.requests.detail(id)
  live saved = Asking { days: @detail.summary.days, reason: @detail.summary.reason }
  var draft = Draft.of(@saved)

  <title>"Change your request"</title>
  <main class="flow">
    <h1>"Change your request"</h1>
    <div class="beside">
      <form
        class="card"
        edits={edit @draft}
        key={id}
        on.submit={
          await Server.leave.change(id, form)
          router.push("/requests/{id}")
        }
      >
        <AskingFields asking={edit @draft}/>
        <FormButtons submit="Send again" on.cancel={router.push("/requests/{id}")}/>
      </form>
      <Preview days={@draft.days.value()} id={id}/>
    </div>
  </main>
}

// What the last day was when the form changed it, and what it became.
data Move { from: Date?, to: Date }

view AskingFields(edit asking: Draft<Asking>) {
  var moved: Move? = none

  // This saves choosing a single day twice, and opens the second calendar at the right month. The
  // first day passes through other dates as it's typed, so each call starts from the person's own
  // last day.
  fn bring_last_day_along() {
    first = @asking.days.first.value() else return
    last = @asking.days.last.value()
    their_own = if @moved is some(move) and last == move.to { move.from } else { last }
    @asking.days.last.set(their_own else first)
    if @asking.days.value() is none { @asking.days.last.set(first) }
    @moved = @asking.days.last.value().map(to => Move { from: their_own, to })
  }

  <div class="pair">
    <Field
      label="First day"
      type="date"
      value={edit @asking.days.first}
      required
      on.change={bring_last_day_along()}
    />
    <Field label="Last day" type="date" value={edit @asking.days.last} required/>
  </div>

  // A workplace's computers are often shared, so the reason isn't kept on the device.
  <label>
    "Reason (optional)"
    <textarea rows="3" data-never-store="" value={edit @asking.reason}></textarea>
  </label>
  <small class="private">
    <Icon name={icons.lock}/>"Only you and the managers see the reason."
  </small>
}

view Preview(days: Period?, id: Text?) {
  <div class="stack">
    <h2>"Cover while you're away"</h2>
    if days is some(chosen) {
      <PreviewOf days={chosen} id={id}/>
    } else {
      <p class="empty">"Choose your days, and you'll see who could fill each post."</p>
    }
  </div>
}

view PreviewOf(days: Period, id: Text?) {
  live preview = Server.requests.preview(days, id)
  live this_year = Server.calendar.this_year()

  if @preview.failure is some(refusal) {
    <p class="alert warning">{refusal.message}</p>
  } else if @preview is some(cover) and @this_year is some(this_year) {
    <CoverByDay
      days={cover}
      this_year={this_year}
      if_blocked="You can still ask, but it can't be accepted until that changes."
    />
  }
}
