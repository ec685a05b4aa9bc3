// Tells a manager, on every screen, of short days on which someone is on leave or absent.
import icons { Icon }
import ../../src/review
import ./dates { some_dates_text }
import ../../src/calendar

pub view BrokenCoverNotice() {
  live dates = Server.review.broken_dates()
  live this_year = Server.calendar.this_year()

  if @dates is some(short) and short.first() is some(first) and @this_year is some(this_year) {
    <p class="broken" role="status">
      <Icon name={icons.triangle_alert}/>
      <span>
        "Cover is short on {some_dates_text(short, this_year)}, while someone is away. "
        <a href="/?month={first.year_month()}&day={first}">"See why"</a>
      </span>
    </p>
  }
}
