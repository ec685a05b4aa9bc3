// A day's arrangement, and any posts that have too few people between them.
import locale
import ../../src/outlook { DayCover }
import ../../src/team { Cover, Gap, Placement }
import ./dates { day_text, some_dates_text, year_suffix }

const days_shown_at_first = 10

// A long run of days is folded, but a day that's short always shows.
pub view CoverByDay(days: List<DayCover>, this_year: Int, if_blocked: Str, children: view()) {
  live blocking = days.filter(day => day.blocks).map(day => day.date)
  live short_anyway = days.filter(is_short_anyway).map(day => day.date)
  var shows_all = false

  if not @blocking.is_empty() {
    <p class="alert danger">
      "Cover is short on {some_dates_text(@blocking, this_year)}. {if_blocked}"
    </p>
  }
  if not @short_anyway.is_empty() {
    <p class="alert warning">
      "Cover is short anyway on {some_dates_text(@short_anyway, this_year)}. "
      "Just as many posts can be filled then with this leave as without it."
    </p>
  }
  if days.all(day => day.cover is :covered(_)) {
    <p class="alert success">
      if days.size == 1 {
        "This day is covered."
      } else {
        "Each of these {days.size} days is covered."
      }
    </p>
  }
  children()
  <ul class="tiles">
    for i, day in days if @shows_all or i < days_shown_at_first or day.cover is :short(_, _) {
      <CoverCard
        title={day_text(day.date) + year_suffix(day.date, this_year)}
        cover={day.cover}
        is_short_anyway={is_short_anyway(day)}
      />
    }
  </ul>
  if days.size > days_shown_at_first and not @shows_all {
    <button on.click={@shows_all = true}>"Show all {days.size} days"</button>
  }
}

fn is_short_anyway(day: DayCover) -> Bool { day.cover is :short(_, _) and not day.blocks }

pub view CoverCard(title: Str, cover: Cover, is_short_anyway: Bool = false) {
  <li class="card cover" class.short={cover is :short(_, _)} class.anyway={is_short_anyway}>
    <header>
      <h3>{title}</h3>
      if is_short_anyway {
        <span class="badge warning">"Short anyway"</span>
      } else {
        <CoverBadge cover={cover}/>
      }
    </header>
    <CoverDetail cover={cover}/>
  </li>
}

pub view CoverBadge(cover: Cover) {
  match cover {
    :covered(_) => <span class="badge success">"Covered"</span>
    :short(_, _) => <span class="badge danger">"Short"</span>
  }
}

pub view CoverDetail(cover: Cover) {
  match cover {
    :covered([]) => <p class="muted">"No posts have to be filled."</p>
    :covered(placements) => <Arrangement placements={placements}/>
    :short(gaps, placements) => {
      for i, gap in gaps key i { <GapDetail gap={gap}/> }
      if not placements.is_empty() { <Arrangement placements={placements}/> }
    }
  }
}

view Arrangement(placements: List<Placement>) {
  <dl class="arrangement">
    for placement in placements key placement.post {
      <div><dt>{placement.post}</dt><dd>{placement.person}</dd></div>
    }
  </dl>
}

view GapDetail(gap: Gap) {
  <div class="gap">
    <p>{describe(gap)}</p>
    if not gap.away.is_empty() { <small>"Away: {locale.list(gap.away)}"</small> }
    if not gap.not_working.is_empty() {
      <small>"Not their working day: {locale.list(gap.not_working)}"</small>
    }
  </div>
}

pub fn describe(gap: Gap) -> Text {
  posts = locale.list(gap.posts)
  if gap.people.is_empty() { return "Nobody at work can do {posts}." }
  "{posts} need {gap.posts.size} people, and have only {locale.list(gap.people)} between them."
}
