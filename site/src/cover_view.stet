// A day's arrangement, and any posts that have too few people between them.
import locale
import ../../src/outlook { DayCover }
import ../../src/team { Cover, Gap, Placement }
import ./dates { day_text, some_dates_text, year_suffix }

const days_shown_at_first = 10

// A long run of days is folded, but a day that's short always shows.
pub view CoverByDay(days: List<DayCover>, this_year: Int, if_short: Str, children: view()) {
  live short_dates = days.filter(day => day.cover is :short(_, _)).map(day => day.date)
  var shows_all = false

  if not @short_dates.is_empty() {
    <p class="alert danger">
      "Cover is short on {some_dates_text(@short_dates, this_year)}. {if_short}"
    </p>
  } else if days.size == 1 {
    <p class="alert success">"This day is covered."</p>
  } else {
    <p class="alert success">"Each of these {days.size} days is covered."</p>
  }
  children()
  <ul class="tiles">
    for i, day in days if @shows_all or i < days_shown_at_first or day.cover is :short(_, _) {
      <CoverCard title={day_text(day.date) + year_suffix(day.date, this_year)} cover={day.cover}/>
    }
  </ul>
  if days.size > days_shown_at_first and not @shows_all {
    <button on.click={@shows_all = true}>"Show all {days.size} days"</button>
  }
}

pub view CoverCard(title: Str, cover: Cover) {
  <li class="card cover" class.short={cover is :short(_, _)}>
    <header><h3>{title}</h3><CoverBadge cover={cover}/></header>
    <CoverDetail cover={cover}/>
  </li>
}

pub view CoverBadge(cover: Cover) {
  match cover {
    :covered(_) => <span class="badge success">"Covered"</span>
    :short(_, _) => <span class="badge danger">"Short"</span>
  }
}

pub view CoverDetail(cover: Cover) {
  match cover {
    :covered([]) => <p class="muted">"No posts have to be filled."</p>
    :covered(placements) => <Arrangement placements={placements}/>
    :short(gaps, placements) => {
      for i, gap in gaps key i { <GapDetail gap={gap}/> }
      if not placements.is_empty() { <Arrangement placements={placements}/> }
    }
  }
}

view Arrangement(placements: List<Placement>) {
  <dl class="arrangement">
    for placement in placements key placement.post {
      <div><dt>{placement.post}</dt><dd>{placement.person}</dd></div>
    }
  </dl>
}

view GapDetail(gap: Gap) {
  <div class="gap">
    <p>{describe(gap)}</p>
    if not gap.on_leave.is_empty() { <small>"Away: {locale.list(gap.on_leave)}"</small> }
    if not gap.not_working.is_empty() {
      <small>"Not their working day: {locale.list(gap.not_working)}"</small>
    }
  </div>
}

pub fn describe(gap: Gap) -> Text {
  posts = locale.list(gap.posts)
  if gap.people.is_empty() { return "Nobody at work can do {posts}." }
  "{posts} need {gap.posts.size} people, and have only {locale.list(gap.people)} between them."
}
