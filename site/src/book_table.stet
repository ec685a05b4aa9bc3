// Everyone's requests, and their absences, a year at a time.
import icons { Icon }
import time { Year }
import extra/data_table
import ../../src/review
import ./dates { period_text }
import ./standing_badge { AbsenceBadge, StandingBadge }

pub view BookTable() {
  var chosen: Year? = none
  live found = Server.review.in_year(@chosen)
  live columns = [
    data_table.column("name", "Person", filter: true),
    data_table.column("days.first", "Dates"),
    data_table.column("working_days", "Working days"),
    data_table.column("standing", "Status", filter: true),
    data_table.column("reason", "Reason", width: 300),
  ]
  live table = data_table.table(
    @found?.requests,
    request => request.version.id,
    @columns,
    default_sort: "-days.first",
  )

  <data_table.DataTable
    table={@table}
    label="The leave book"
    empty="There are no requests for this year."
  >
    view cell(request, field) {
      match field {
        "name" => <a class="row-link" href="/requests/{request.version.id}">{request.name}</a>
        "days.first" => "{period_text(request.days)}"
        "standing" => <StandingBadge standing={request.standing}/>
        else => "{@table.cell_text(request, field)}"
      }
    }
    view buttons() {
      if @found?.year is some(year) { <YearButtons year={year} on.choose={@chosen = value}/> }
    }
  </data_table.DataTable>
}

pub view AbsenceTable() {
  var chosen: Year? = none
  live found = Server.review.absences_in_year(@chosen)
  live columns = [
    data_table.column("name", "Person", filter: true),
    data_table.column("days.first", "Dates"),
    data_table.column("working_days", "Working days"),
    data_table.column("is_cancelled", "Status"),
    data_table.column("reason", "Reason", width: 300),
  ]
  live table = data_table.table(
    @found?.absences,
    absence => absence.version.id,
    @columns,
    default_sort: "-days.first",
  )

  <data_table.DataTable
    table={@table}
    label="Everyone's absences"
    empty="There are no absences for this year."
  >
    view cell(absence, field) {
      match field {
        "name" => <a class="row-link" href="/absences/{absence.version.id}">{absence.name}</a>
        "days.first" => "{period_text(absence.days)}"
        "is_cancelled" => <AbsenceBadge is_cancelled={absence.is_cancelled}/>
        else => "{@table.cell_text(absence, field)}"
      }
    }
    view buttons() {
      if @found?.year is some(year) { <YearButtons year={year} on.choose={@chosen = value}/> }
    }
  </data_table.DataTable>
}

view YearButtons(year: Int, on.choose: Year?) {
  <button class="ghost icon" aria-label="The year before" on.click={on.choose(Year.of(year - 1))}>
    <Icon name={icons.chevron_left}/>
  </button>
  <strong>"{year}"</strong>
  <button class="ghost icon" aria-label="The year after" on.click={on.choose(Year.of(year + 1))}>
    <Icon name={icons.chevron_right}/>
  </button>
}
