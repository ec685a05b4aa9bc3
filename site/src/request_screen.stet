// One request, with its cover and its history, as its requester or a manager sees it.
import ../../src/request { Step }
import ../../src/requests { Detail }
import ./cover_view { CoverByDay }
import ./dates { period_text, some_dates_text, working_days_text }
import ./layout { Shell }
import ./reason_card { HistoryItem, ReasonCard }
import ./request_actions { RequestActions }
import ./standing_badge { StandingBadge }
import ../../src/calendar

view RequestScreen(id: Text) at "/requests/{id}" in Shell {
  live detail = await Server.requests.detail(id)
  live this_year = await Server.calendar.this_year()
  live summary = @detail.summary
  live title = if @detail.is_mine { "Your leave" } else { "Leave for {@summary.name}" }

  <title>{@title}</title>
  <main class="flow">
    <header>
      <hgroup>
        <h1 class="row">{@title}<StandingBadge standing={@summary.standing}/></h1>
        <p>"{period_text(@summary.days)} · {working_days_text(@summary.working_days)}"</p>
      </hgroup>
      <RequestActions detail={@detail}/>
    </header>
    if @summary.version.days_left is some(days) {
      <p class="alert warning">
        "Its first day has passed, so accepting it books only {period_text(days)}."
      </p>
    }
    <div class="beside">
      <ReasonCard reason={@summary.reason} name={@summary.name} is_mine={@detail.is_mine}>
        for i, line in @detail.history key i {
          <HistoryItem
            by_name={line.by_name}
            deed={deed(line.step)}
            at={line.at}
            days={
              if line.step is :asked | :changed | :accepted | :shortened { line.days } else { none }
            }
            note={line.note}
          />
        }
      </ReasonCard>
      if not @detail.cover.is_empty() { <RequestCover detail={@detail} this_year={@this_year}/> }
    </div>
  </main>
}

view RequestCover(detail: Detail, this_year: Int) {
  live if_blocked = if detail.summary.standing is :accepted | :under_way {
    "Something has changed since it was accepted."
  } else {
    "It can't be accepted until that changes."
  }

  <div class="stack">
    <CoverByDay days={detail.cover} this_year={this_year} if_blocked={@if_blocked}>
      for clash in detail.clashes {
        days = some_dates_text(clash.dates, this_year)
        <p class="alert warning">
          <span>
            <a href="/requests/{clash.id}">"{clash.name}'s request"</a>
            " is waiting too. Only one of them can be away on {days}."
          </span>
        </p>
      }
    </CoverByDay>
  </div>
}

table deed(step: Step) -> Str {
  :asked     => "asked"
  :changed   => "sent it again"
  :accepted  => "accepted it"
  :returned  => "returned it"
  :shortened => "ended it early"
  :withdrawn => "withdrew it"
}
