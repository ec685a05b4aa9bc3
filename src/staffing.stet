// Who can do what, which everyone may see.
import fields
import server/backend { User }
import ../share/week { Weekdays }
import ./posts { ListedPost }
import ./state { State }

pub data Colleague { key id: Text, name: Text, workdays: Weekdays, post_ids: List<Text> }

pub Colleague is fields.Fields

pub data Staffing { posts: List<ListedPost>, people: List<Colleague> }

export query overview(_: User, db: State) -> Staffing {
  var people = List<Colleague>()
  for row in db.people.all() {
    state.Person { name, workdays, post_ids, has_left } = row.value()
    if not has_left {
      people.push(Colleague { id: row.key(), name, workdays, post_ids: post_ids.keys() })
    }
  }

  Staffing { posts: posts.list(db), people }
}
