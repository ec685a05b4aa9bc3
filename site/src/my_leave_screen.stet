// A person's own requests and absences.
import icons { Icon }
import time { Date }
import ../../src/absences { AbsenceSummary }
import ../../src/calendar
import ../../src/requests { Summary }
import ../../src/standing { Standing }
import ./dates { period_text, working_days_text }
import ./layout { Shell }
import ./listing { Listing, StatusBadge, of_absence, of_request }

view MyLeaveScreen() at "/leave" in Shell {
  live mine = await Server.requests.mine()
  live my_absences = await Server.absences.mine()
  live today = await Server.calendar.today()

  <title>"My leave"</title>
  <main class="flow narrow">
    <header>
      <h1>"My leave"</h1>
      <div class="row">
        <a class="button" href="/report">"Report an absence"</a>
        <a class="button primary" href="/ask"><Icon name={icons.plus}/>"Ask for leave"</a>
      </div>
    </header>
    if @mine.is_empty() { <p class="empty">"You haven't asked for any leave yet."</p> }
    <Group
      title="Absences"
      listed={@my_absences.filter(it => is_current(it, @today)).map(of_absence)}
    />
    <Group title="Returned to you" listed={with_standing(@mine, [:returned])}/>
    <Group title="Waiting for a decision" listed={with_standing(@mine, [:waiting])}/>
    <Group title="Booked" listed={with_standing(@mine, [:accepted, :under_way])}/>
    <Group
      title="Past and withdrawn"
      listed={with_standing(@mine, [:taken, :lapsed, :withdrawn]).reversed()}
    />
    <Group
      title="Past and cancelled absences"
      listed={@my_absences.filter(it => not is_current(it, @today)).map(of_absence).reversed()}
    />
  </main>
}

fn is_current(absence: AbsenceSummary, today: Date) -> Bool {
  not absence.is_cancelled and today <= absence.days.last
}

fn with_standing(summaries: [Summary], standings: [Standing]) -> List<Listing> {
  summaries.filter(it => standings.has(it.standing)).map(of_request)
}

view Group(title: Str, listed: List<Listing>) {
  if not listed.is_empty() {
    <section>
      <h2>{title}</h2>
      <ul class="requests">
        for item in listed {
          <li class="card request">
            <div>
              <a href={item.address}>{period_text(item.days)}</a>
              <small class="muted">
                {working_days_text(item.working_days)}
                if not item.reason.is_blank() { " · {item.reason}" }
              </small>
            </div>
            <StatusBadge status={item.status}/>
          </li>
        }
      </ul>
    </section>
  }
}
