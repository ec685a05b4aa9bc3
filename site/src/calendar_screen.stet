// A month of weekdays, beside the cover for the one that's chosen.
import icons { Icon }
import locale
import time { Date, YearMonth }
import ../../src/account
import ../../src/calendar { Day, Month }
import ./day_panel { DayPanel }
import ./layout { Shell }
import ./month_grid { MonthGrid }

view CalendarScreen(month: YearMonth? = none, edit day: Date? = none) at "/" in Shell {
  live me = await Server.account.me()
  live shown = await Server.calendar.month(month)
  live chosen = day_to_show(@shown, @day)
  live title = locale.date(@shown.month.first_day(), :month_and_year)

  // On a phone the day's panel is below the month, so it may be out of sight.
  fn choose(date: Date) {
    @day = date
    Window.scroll_into_view("chosen-day")
  }

  <title>{@title}</title>
  <main class="flow">
    <header>
      <div class="row months">
        <MonthLink label="The month before" month={@shown.month.plus_months(-1)}>
          <Icon name={icons.chevron_left}/>
        </MonthLink>
        <MonthLink label="The month after" month={@shown.month.plus_months(1)}>
          <Icon name={icons.chevron_right}/>
        </MonthLink>
        <h1>{@title}</h1>
        if @shown.month != @shown.today.year_month() {
          <a class="button ghost" href="/">"Today"</a>
        }
      </div>
      <a class="button primary wide-only" href="/ask"><Icon name={icons.plus}/>"Ask for leave"</a>
    </header>
    if @me.is_manager and not @shown.has_posts { <FirstSteps/> }
    <div class="calendar">
      <MonthGrid month={@shown} chosen={@chosen.date} on.choose={choose(value)}/>
      <DayPanel day={@chosen} this_year={@shown.today.year}/>
    </div>
  </main>
}

// Until a day is chosen, that's the next one to come, or else the month's last.
fn day_to_show(month: Month, wanted: Date?) -> Day {
  month.days.first_where(day => day.date >= (wanted else month.today))
    else month.days[month.days.size - 1]
}

view MonthLink(label: Str, month: YearMonth?, children: view()) {
  if month is some(other) {
    <a class="button ghost icon" aria-label={label} href="/?month={other}">children()</a>
  }
}

view FirstSteps() {
  <div class="card stack">
    <h2>"Set up your leave book"</h2>
    <ol>
      <li><a href="/people">"Invite your team"</a>", and put in your own name."</li>
      <li><a href="/settings">"Choose your time zone"</a>", and the days that you're closed."</li>
      <li>
        <a href="/posts">"List the posts"</a>" that have to be filled, and tick who can do each."
      </li>
    </ol>
  </div>
}
