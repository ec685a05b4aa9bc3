// A person's own requests and absences.
import icons { Icon }
import time { Date }
import ../../share/period { Period }
import ../../src/absences { AbsenceSummary }
import ../../src/calendar
import ../../src/requests { Summary }
import ./dates { period_text, working_days_text }
import ./layout { Shell }
import ./standing_badge { AbsenceBadge, StandingBadge }

view MyLeaveScreen() at "/leave" in Shell {
  live mine = await Server.requests.mine()
  live my_absences = await Server.absences.mine()
  live today = await Server.calendar.today()

  <title>"My leave"</title>
  <main class="flow narrow">
    <header>
      <h1>"My leave"</h1>
      <div class="row">
        <a class="button" href="/report">"Report an absence"</a>
        <a class="button primary" href="/ask"><Icon name={icons.plus}/>"Ask for leave"</a>
      </div>
    </header>
    if @mine.is_empty() { <p class="empty">"You haven't asked for any leave yet."</p> }
    <AbsenceGroup title="Absences" listed={@my_absences.filter(it => is_current(it, @today))}/>
    <Group title="Returned to you" listed={@mine.filter(it => it.standing is :returned)}/>
    <Group title="Waiting for a decision" listed={@mine.filter(it => it.standing is :waiting)}/>
    <Group title="Booked" listed={@mine.filter(it => it.standing is :accepted | :under_way)}/>
    <Group
      title="Past and withdrawn"
      listed={@mine.filter(it => it.standing is :taken | :lapsed | :withdrawn).reversed()}
    />
    <AbsenceGroup
      title="Past and cancelled absences"
      listed={@my_absences.filter(it => not is_current(it, @today)).reversed()}
    />
  </main>
}

fn is_current(absence: AbsenceSummary, today: Date) -> Bool {
  not absence.is_cancelled and today <= absence.days.last
}

view Group(title: Str, listed: List<Summary>) {
  if not listed.is_empty() {
    <section>
      <h2>{title}</h2>
      <ul class="requests">
        for request in listed key request.version.id {
          <Item
            address="/requests/{request.version.id}"
            days={request.days}
            working_days={request.working_days}
            reason={request.reason}
          >
            <StandingBadge standing={request.standing}/>
          </Item>
        }
      </ul>
    </section>
  }
}

view AbsenceGroup(title: Str, listed: List<AbsenceSummary>) {
  if not listed.is_empty() {
    <section>
      <h2>{title}</h2>
      <ul class="requests">
        for absence in listed key absence.version.id {
          <Item
            address="/absences/{absence.version.id}"
            days={absence.days}
            working_days={absence.working_days}
            reason={absence.reason}
          >
            <AbsenceBadge is_cancelled={absence.is_cancelled}/>
          </Item>
        }
      </ul>
    </section>
  }
}

view Item(address: Href, days: Period, working_days: Int, reason: Str, children: view()) {
  <li class="card request">
    <div>
      <a href={address}>{period_text(days)}</a>
      <small class="muted">
        {working_days_text(working_days)}
        if not reason.is_blank() { " · {reason}" }
      </small>
    </div>
    children()
  </li>
}
