// A person's own requests.
import icons { Icon }
import ../../src/requests { Summary }
import ./dates { period_text, working_days_text }
import ./layout { Shell }
import ./standing_badge { StandingBadge }

view MyLeaveScreen() at "/leave" in Shell {
  live mine = await Server.requests.mine()

  <title>"My leave"</title>
  <main class="flow narrow">
    <header>
      <h1>"My leave"</h1>
      <a class="button primary" href="/ask"><Icon name={icons.plus}/>"Ask for leave"</a>
    </header>
    if @mine.is_empty() { <p class="empty">"You haven't asked for any leave yet."</p> }
    <Group title="Returned to you" listed={@mine.filter(it => it.standing is :returned)}/>
    <Group title="Waiting for a decision" listed={@mine.filter(it => it.standing is :waiting)}/>
    <Group title="Booked" listed={@mine.filter(it => it.standing is :accepted | :under_way)}/>
    <Group
      title="Past and withdrawn"
      listed={@mine.filter(it => it.standing is :taken | :lapsed | :withdrawn).reversed()}
    />
  </main>
}

view Group(title: Str, listed: List<Summary>) {
  if not listed.is_empty() {
    <section>
      <h2>{title}</h2>
      <ul class="requests">
        for request in listed key request.version.id {
          <li class="card request">
            <div>
              <a href="/requests/{request.version.id}">{period_text(request.days)}</a>
              <small class="muted">
                {working_days_text(request.working_days)}
                if not request.reason.is_blank() { " · {request.reason}" }
              </small>
            </div>
            <StandingBadge standing={request.standing}/>
          </li>
        }
      </ul>
    </section>
  }
}
