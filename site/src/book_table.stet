// Everyone's requests, a year at a time.
import icons { Icon }
import time { Year }
import extra/data_table
import ../../src/review
import ./dates { period_text }
import ./standing_badge { StandingBadge }

pub view BookTable() {
  var chosen: Year? = none
  live found = Server.review.in_year(@chosen)
  live columns = [
    data_table.column("name", "Person", filter: true),
    data_table.column("days.first", "Dates"),
    data_table.column("working_days", "Working days"),
    data_table.column("standing", "Status", filter: true),
    data_table.column("reason", "Reason", width: 300),
  ]
  live table = data_table.table(
    @found?.requests,
    request => request.version.id,
    @columns,
    default_sort: "-days.first",
  )

  <data_table.DataTable
    table={@table}
    label="The leave book"
    empty="There are no requests for this year."
  >
    view cell(request, field) {
      match field {
        "name" => <a class="row-link" href="/requests/{request.version.id}">{request.name}</a>
        "days.first" => "{period_text(request.days)}"
        "standing" => <StandingBadge standing={request.standing}/>
        else => "{@table.cell_text(request, field)}"
      }
    }
    view buttons() {
      if @found?.year is some(year) {
        <button
          class="ghost icon"
          aria-label="The year before"
          on.click={@chosen = Year.of(year - 1)}
        >
          <Icon name={icons.chevron_left}/>
        </button>
        <strong>"{year}"</strong>
        <button
          class="ghost icon"
          aria-label="The year after"
          on.click={@chosen = Year.of(year + 1)}
        >
          <Icon name={icons.chevron_right}/>
        </button>
      }
    }
  </data_table.DataTable>
}
