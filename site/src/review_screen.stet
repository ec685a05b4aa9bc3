// The managers' queue of waiting requests, and the whole book.
import avatar { Avatar }
import icons { Icon }
import widgets/tabs
import ../../src/review { Queued }
import ./book_table { AbsenceTable, BookTable }
import ./dates { period_text, some_dates_text, working_days_text }
import ./layout { Shell }
import ../../src/calendar

table Part | title: Str {
  waiting  | "Waiting"
  book     | "All requests"
  absences | "Absences"
}

view ReviewScreen(edit show: Part = :waiting) at "/review" in Shell {
  live queue = await Server.review.queue()
  live this_year = await Server.calendar.this_year()

  <title>"Requests"</title>
  <main class="flow">
    <header><h1>"Requests"</h1><a class="button" href="/record">"Record an absence"</a></header>
    <tabs.Tabs
      id="parts"
      aria-label="Which requests"
      items={Part.all}
      selected={@show}
      on.select={@show = value}
    >
      view label(part) { {part.title} }
    </tabs.Tabs>
    <tabs.Panel id="parts">
      if @show is :book {
        <BookTable/>
      } else if @show is :absences {
        <AbsenceTable/>
      } else if @queue.is_empty() {
        <p class="empty">"Nobody is waiting for a decision."</p>
      } else {
        <ul class="requests">
          for queued in @queue key queued.summary.version.id {
            <QueueRow queued={queued} this_year={@this_year}/>
          }
        </ul>
      }
    </tabs.Panel>
  </main>
}

view QueueRow(queued: Queued, this_year: Int) {
  live request = queued.summary

  <li class="card request">
    <Avatar name={@request.name}/>
    <div class="queued">
      <div>
        <a href="/requests/{@request.version.id}">{@request.name}</a>
        <p>{period_text(@request.days)}</p>
        <small class="muted">
          {working_days_text(@request.working_days)}
          if not @request.reason.is_blank() { " · {@request.reason}" }
        </small>
      </div>
      <div class="verdict">
        if @request.version.days_left is some(days) {
          <span class="status warning">"Accepting books only {period_text(days)}"</span>
        }
        if queued.blocking_dates.is_empty() and queued.short_anyway_dates.is_empty() {
          <span class="status success">"Every day is covered"</span>
        }
        if not queued.blocking_dates.is_empty() {
          <span class="status danger">
            "Short on {some_dates_text(queued.blocking_dates, this_year)}"
          </span>
        }
        if not queued.short_anyway_dates.is_empty() {
          days = some_dates_text(queued.short_anyway_dates, this_year)
          <span class="status warning">"Short anyway on {days}, which doesn't block it"</span>
        }
        for clash in queued.clashes {
          <span class="status warning">
            "Clashes with {clash.name} on {some_dates_text(clash.dates, this_year)}"
          </span>
        }
      </div>
    </div>
    <Icon name={icons.chevron_right}/>
  </li>
}
