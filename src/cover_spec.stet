// What "covered" means, in terms of the saved rows alone. The claims about cover are written in
// these words. Nothing here calls the code that they judge, so one slip can't change both.
import ../share/week { Weekday }
import ./state { Post, State }

pub spec fn posts_on(db: State, weekday: Weekday) -> List<(Text, Post)> {
  db.posts.entries().filter(((_, post)) => post.weekdays.has(weekday))
}

pub spec fn can_take(db: State, person_id: Text, post_id: Text, weekday: Weekday) -> Bool {
  db.people.row(person_id) is some(person)
    and person.post_ids.has(post_id)
    and person.workdays.has(weekday)
    and not person.has_left
}

// A rota has a person's id for each post that's needed, in the posts' order. Each of them can take
// that post, and nobody does two jobs.
pub spec fn is_rota(db: State, weekday: Weekday, rota: [Text]) -> Bool {
  needed = posts_on(db, weekday)
  rota.size == needed.size
    and rota.all_distinct(id => id)
    and every i, person_id in rota { can_take(db, person_id, needed[i].0, weekday) }
}

pub spec fn can_do_without(db: State, weekday: Weekday, away: [Text]) -> Bool {
  any rota: List<Text> {
    is_rota(db, weekday, rota) and every id in rota { not away.has(id) }
  }
}
