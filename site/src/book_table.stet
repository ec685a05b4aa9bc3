// Everyone's requests, and their absences, a year at a time.
import fields { Fields }
import icons { Icon }
import time { Year }
import extra/data_table { Column }
import ../../src/review
import ./dates { period_text }
import ./listing { Listing, StatusBadge }

pub view BookTable() {
  var chosen: Year? = none
  live found = Server.review.in_year(@chosen)

  <YearTable
    label="The leave book"
    empty="There are no requests for this year."
    rows={@found?.requests}
    listing_of={listing.of_request}
    status={data_table.column("standing", "Status", filter: true)}
    year={@found?.year}
    on.choose={@chosen = value}
  />
}

pub view AbsenceTable() {
  var chosen: Year? = none
  live found = Server.review.absences_in_year(@chosen)

  <YearTable
    label="Everyone's absences"
    empty="There are no absences for this year."
    rows={@found?.absences}
    listing_of={listing.of_absence}
    status={data_table.column("is_cancelled", "Status")}
    year={@found?.year}
    on.choose={@chosen = value}
  />
}

// The rows keep their own type, since the table sorts, filters and searches by their fields.
view YearTable<T: Fields + Owned + Copy>(
  label: Str,
  empty: Str,
  rows: List<T>?,
  listing_of: fn(T) -> Listing,
  status: Column,
  year: Int?,
  on.choose: Year?,
) {
  live columns = [
    data_table.column("name", "Person", filter: true),
    data_table.column("days.first", "Dates"),
    data_table.column("working_days", "Working days"),
    status,
    data_table.column("reason", "Reason", width: 300),
  ]
  live table =
    data_table.table(rows, row => listing_of(row).id, @columns, default_sort: "-days.first")

  <data_table.DataTable table={@table} label={label} empty={empty}>
    view cell(row, field) {
      listed = listing_of(row)
      match field {
        "name" => <a class="row-link" href={listed.address}>{listed.name}</a>
        "days.first" => "{period_text(listed.days)}"
        _ if field == status.field => <StatusBadge status={listed.status}/>
        else => "{@table.cell_text(row, field)}"
      }
    }
    view buttons() {
      if year is some(shown) { <YearButtons year={shown} on.choose={on.choose(value)}/> }
    }
  </data_table.DataTable>
}

view YearButtons(year: Int, on.choose: Year?) {
  <button class="ghost icon" aria-label="The year before" on.click={on.choose(Year.of(year - 1))}>
    <Icon name={icons.chevron_left}/>
  </button>
  <strong>"{year}"</strong>
  <button class="ghost icon" aria-label="The year after" on.click={on.choose(Year.of(year + 1))}>
    <Icon name={icons.chevron_right}/>
  </button>
}
