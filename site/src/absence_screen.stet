// One absence and its history, as the person or a manager sees it.
import calls
import icons { Icon }
import time { Date }
import widgets/dialog
import ../../src/absence { AbsenceStep }
import ../../src/absence_steps { AbsenceVersion }
import ../../src/absences { AbsenceDetail }
import ./dates { period_text, working_days_text }
import ./last_day_dialog { LastDayDialog }
import ./layout { Shell }
import ./reason_card { HistoryItem, ReasonCard }
import ./standing_badge { AbsenceBadge }

view AbsenceScreen(id: Text) at "/absences/{id}" in Shell {
  live detail = await Server.absences.detail(id)
  live summary = @detail.summary
  live title = if @detail.is_mine { "Your absence" } else { "Absence for {@summary.name}" }

  <title>{@title}</title>
  <main class="flow narrow">
    <header>
      <hgroup>
        <h1 class="row">{@title}<AbsenceBadge is_cancelled={@summary.is_cancelled}/></h1>
        <p>"{period_text(@summary.days)} · {working_days_text(@summary.working_days)}"</p>
      </hgroup>
      if not @summary.is_cancelled { <AbsenceActions detail={@detail}/> }
    </header>
    <ReasonCard reason={@summary.reason} name={@summary.name} is_mine={@detail.is_mine}>
      view buttons() {
        if @detail.may_remove_reason { <RemoveReasonButton version={@summary.version}/> }
      }
      for i, line in @detail.history key i {
        <HistoryItem
          by_name={line.by_name}
          deed={deed(line.step)}
          at={line.at}
          days={if line.step is :recorded | :moved { line.days } else { none }}
        />
      }
    </ReasonCard>
  </main>
}

table deed(step: AbsenceStep) -> Str {
  :recorded       => "recorded it"
  :moved          => "moved its last day"
  :cancelled      => "cancelled it"
  :reason_removed => "removed the reason"
}

view RemoveReasonButton(version: AbsenceVersion) {
  live decision = calls.deciding_on(version)

  fn remove() {
    if await dialog.confirm(
      "Remove this reason?",
      "Nobody will see it again, and this absence can't be given another.",
      accept: "Remove it for good",
      decline: "Keep it",
      is_destructive: true,
    ) {
      await Server.absence_steps.remove_reason(@decision.seen)
    }
  }

  <button class="end" on.click={await remove()}>"Remove the reason"</button>
}

view AbsenceActions(detail: AbsenceDetail) {
  live decision = calls.deciding_on(detail.summary.version)
  var is_moving = false

  fn move(last: Date) {
    await Server.absence_steps.move_last_day(@decision.seen, last)
    @is_moving = false
  }

  fn cancel() {
    if await dialog.confirm(
      "Cancel this absence?",
      "None of its days will count as absence, and that can't be undone.",
      accept: "Cancel it for good",
      decline: "Keep it",
      is_destructive: true,
    ) {
      await Server.absence_steps.cancel(@decision.seen)
    }
  }

  <div class="row actions">
    if detail.may_cancel {
      <button on.click={await cancel()}>"Cancel absence"</button>
    }
    <button on.click={@is_moving = true}><Icon name={icons.pencil}/>"Move last day"</button>
  </div>
  if @is_moving {
    <LastDayDialog
      title="Move the last day"
      hint="Only a manager can take away a day that has passed."
      last_day={detail.summary.days.last}
      data-never-store=""
      on.send={await move(value)}
      on.close={@is_moving = false}
    />
  }
}
