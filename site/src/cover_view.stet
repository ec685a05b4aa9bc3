// A day's arrangement, or the posts that have too few people between them.
import locale
import ../../src/team { Cover, Gap }

pub view CoverCard(title: Str, cover: Cover) {
  <li class="card cover" class.short={cover is :short(_)}>
    <header><h3>{title}</h3><CoverBadge cover={cover}/></header>
    <CoverDetail cover={cover}/>
  </li>
}

pub view CoverBadge(cover: Cover) {
  match cover {
    :covered(_) => <span class="badge success">"Covered"</span>
    :short(_) => <span class="badge danger">"Short"</span>
  }
}

pub view CoverDetail(cover: Cover) {
  match cover {
    :covered([]) => <p class="muted">"No posts have to be filled."</p>
    :covered(placements) => {
      <dl class="arrangement">
        for placement in placements key placement.post {
          <div><dt>{placement.post}</dt><dd>{placement.person}</dd></div>
        }
      </dl>
    }
    :short(gaps) => {
      for i, gap in gaps key i { <GapDetail gap={gap}/> }
    }
  }
}

view GapDetail(gap: Gap) {
  <div class="gap">
    <p>{describe(gap)}</p>
    if not gap.on_leave.is_empty() { <small>"Away: {locale.list(gap.on_leave)}"</small> }
    if not gap.not_working.is_empty() {
      <small>"Not their working day: {locale.list(gap.not_working)}"</small>
    }
  </div>
}

pub fn describe(gap: Gap) -> Text {
  posts = locale.list(gap.posts)
  if gap.people.is_empty() { return "Nobody at work can do {posts}." }
  "{posts} need {gap.posts.size} people, and have only {locale.list(gap.people)} between them."
}
