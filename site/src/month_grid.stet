// A month's weekdays, each with its cover and who is away.
import icons { Icon }
import time { Date }
import ../../share/week { Weekday }
import ../../src/calendar { Day, DayState, Month }
import ./dates { day_text }

const most_names_shown = 3

pub view MonthGrid(month: Month, chosen: Date, on.choose: Date) {
  <div>
    <div class="month" role="group" aria-label="Days">
      for weekday in Weekday.all {
        <span class="weekday" aria-hidden="true">{weekday.short}</span>
      }
      for day in month.days {
        <DayButton
          day={day}
          aria-pressed={day.date == chosen}
          aria-current={if day.date == month.today { "date" }}
          on.click={on.choose(day.date)}
        />
      }
    </div>
    <p class="key">
      <span><Icon name={icons.check} class="success"/>"Covered"</span>
      <span><Icon name={icons.pin} class="warning"/>"Needs you"</span>
      <span><Icon name={icons.triangle_alert} class="danger"/>"Short"</span>
      <span class="name">"Away"</span>
      <span class="name waiting">"Has asked"</span>
    </p>
  </div>
}

fn verdict(state: DayState) -> Str {
  match state {
    :closed(_) => "closed"
    :past => "past"
    :open(:short(_, _), true) => "short, and needs you"
    :open(:short(_, _), false) => "short"
    :open(_, true) => "needs you"
    :open(_, false) => "covered"
  }
}

view DayButton(day: Day, ...button) {
  live entries = day.away + day.waiting

  <button
    class="plain day"
    class.short={day.state is :open(:short(_, _), _)}
    class.quiet={day.state is :closed(_) | :past}
    style.grid-column-start="{day.date.weekday()}"
    aria-label="{day_text(day.date)}: {verdict(day.state)}"
    ...
  >
    <span class="top">
      <span class="date">"{day.date.day}"</span>
      if day.state is :open(cover, needs_me) {
        if needs_me { <Icon name={icons.pin} class="warning"/> }
        if cover is :short(_, _) {
          <Icon name={icons.triangle_alert} class="danger"/>
        } else if not needs_me {
          <Icon name={icons.check} class="success"/>
        }
      }
    </span>
    if day.state is :closed(name) { <small>{name}</small> }
    for i, entry in @entries if i < most_names_shown key i {
      <span class="name" class.waiting={i >= day.away.size}>
        {if entry.is_me { "You" } else { entry.name }}
      </span>
    }
    if @entries.size > most_names_shown {
      <small>"+{@entries.size - most_names_shown} more"</small>
    }
  </button>
}
