// The posts that have to be filled.
import calls
import unicode
import server/backend { Staff, Tx, User }
import ../share/week { Weekdays, every_weekday }
import ./state { Post, State, Title }

pub data PostDetails { name: Title, weekdays: Weekdays = every_weekday }
pub data ListedPost { key id: Text, details: PostDetails }

fn details_of(post: Post) -> PostDetails {
  PostDetails { name: post.name, weekdays: post.weekdays }
}

export query list(_: User, db: State) -> List<ListedPost> {
  db.posts.all().map(row => ListedPost { id: row.key(), details: details_of(row.value()) })
}

export mutation add(_: Staff, edit db: State, edit tx: Tx, details: PostDetails) {
  id = tx.new_id()
  check_name_is_free(db, id, details.name)
  db.posts.insert(id, Post { name: details.name, weekdays: details.weekdays })
}

fn check_name_is_free(db: State, id: Str, name: Str) {
  for row in db.posts.all() {
    if row.key() != id and unicode.name_key(row.value().name) == unicode.name_key(name) {
      fail calls.invalid("There's already a post with that name.", field: "name")
    }
  }
}
