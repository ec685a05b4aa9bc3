// One day's cover, and who is away.
import avatar { Avatar }
import locale
import ../../src/calendar { Day, Entry }
import ./cover_view { CoverBadge, CoverDetail }

pub view DayPanel(day: Day) {
  live have_asked =
    (day.away + day.waiting).any(entry => entry.is_me and entry.request_id is not none)

  <aside id="chosen-day" class="card stack" aria-label="The chosen day" aria-live="polite">
    <div class="row">
      <h2>"{locale.date(day.date, :weekday)}, {locale.date(day.date, :month_and_day)}"</h2>
      if day.state is :open(cover, _) { <span class="end"><CoverBadge cover={cover}/></span> }
    </div>
    match day.state {
      :closed(name) => <p class="muted">"Closed for {name}."</p>
      :past => <p class="muted">"This day has passed."</p>
      :open(cover, needs_me) => {
        <CoverDetail cover={cover}/>
        if needs_me and cover is :short(_, _) {
          <p class="alert warning">
            "Needs you: one more post can be filled with you than without."
          </p>
        } else if needs_me {
          <p class="alert warning">"Cover would be short without you."</p>
        }
      }
    }
    <Entries title="Away" entries={day.away}/>
    <Entries title="Waiting for a decision" entries={day.waiting}/>
    if day.state is :open(_, _) and not @have_asked {
      <a class="button" href="/ask?day={day.date}">"Ask for this day off"</a>
    }
  </aside>
}

view Entries(title: Str, entries: List<Entry>) {
  if not entries.is_empty() {
    <div class="stack" style.gap="0.5rem">
      <h3>{title}</h3>
      for i, entry in entries key i {
        <p class="person">
          <Avatar name={entry.name}/>
          if entry.request_id is some(id) {
            <a href="/requests/{id}"><strong>{entry.name}</strong></a>
          } else {
            <strong>{entry.name}</strong>
          }
          if entry.absence_id is some(id) {
            <a class="badge warning" href="/absences/{id}" aria-label="Absent: {entry.name}">
              "Absent"
            </a>
          }
        </p>
      }
    </div>
  }
}
