// One day's cover, who is away, and when they're back.
import avatar { Avatar }
import locale
import ../../src/calendar { Day, Entry }
import ./cover_view { CoverBadge, CoverDetail }
import ./dates { long_day_text }

pub view DayPanel(day: Day, this_year: Int) {
  live have_asked =
    (day.away + day.waiting).any(entry => entry.is_me and entry.request_id is not none)

  <aside id="chosen-day" class="card stack" aria-label="The chosen day" aria-live="polite">
    <div class="row">
      <h2>"{locale.date(day.date, :weekday)}, {locale.date(day.date, :month_and_day)}"</h2>
      if day.state is :open(cover, _) { <span class="end"><CoverBadge cover={cover}/></span> }
    </div>
    match day.state {
      :closed(name) => <p class="muted">"Closed for {name}."</p>
      :past => <p class="muted">"This day has passed."</p>
      :open(cover, needs_me) => {
        <CoverDetail cover={cover}/>
        if needs_me and cover is :short(_, _) {
          <p class="alert warning">
            "Needs you: one more post can be filled with you than without."
          </p>
        } else if needs_me {
          <p class="alert warning">"Cover would be short without you."</p>
        }
      }
    }
    <Entries title="Away" entries={day.away} this_year={this_year}/>
    <Entries title="Waiting for a decision" entries={day.waiting} this_year={this_year}/>
    if day.state is :open(_, _) and not @have_asked {
      <a class="button" href="/ask?day={day.date}">"Ask for this day off"</a>
    }
  </aside>
}

view Entries(title: Str, entries: List<Entry>, this_year: Int) {
  if not entries.is_empty() {
    <div class="stack" style.gap="0.5rem">
      <h3>{title}</h3>
      for i, entry in entries key i {
        <div class="person">
          <Avatar name={entry.name}/>
          <div>
            <Name entry={entry}/>
            if entry.back_on is some(date) {
              <small>"Back on {long_day_text(date, this_year)}"</small>
            }
          </div>
        </div>
      }
    </div>
  }
}

view Name(entry: Entry) {
  <div class="row" style.gap="0 0.625rem">
    if entry.request_id is some(id) {
      <a href="/requests/{id}"><strong>{entry.name}</strong></a>
    } else {
      <strong>{entry.name}</strong>
    }
    if entry.absence_id is some(id) {
      <a class="badge warning" href="/absences/{id}" aria-label="Absent: {entry.name}">"Absent"</a>
    }
  </div>
}
