// The posts that have to be filled, and who is ticked for each. Only managers can call these.
import calls { Edit, Seen }
import server/backend { Staff, Tx }
import ../share/names { name_key }
import ../share/week { Weekdays, every_weekday }
import ./people
import ./state { Name, Post, State }

pub data PostDetails { name: Name, weekdays: Weekdays = every_weekday }
pub data ListedPost { key id: Text, details: PostDetails }

fn details_of(post: Post) -> PostDetails {
  PostDetails { name: post.name, weekdays: post.weekdays }
}

pub fn list(db: State) -> List<ListedPost> {
  db.posts.all().map(row => ListedPost { id: row.key(), details: details_of(row.value()) })
}

export mutation add(_: Staff, edit db: State, edit tx: Tx, details: PostDetails) {
  id = tx.new_id()
  check_name_is_free(db, id, details.name)
  db.posts.insert(id, Post { name: details.name, weekdays: details.weekdays })
}

export mutation update(
  _: Staff,
  edit db: State,
  id: Text,
  change: Edit<PostDetails>,
) -> PostDetails {
  details = change.over(details_of(find(db, id)))
  check_name_is_free(db, id, details.name)
  db.posts.put(id, Post { name: details.name, weekdays: details.weekdays })
  details
}

export mutation remove(_: Staff, edit db: State, seen: Seen<ListedPost>) {
  id = seen.value.id
  seen.check_unchanged(ListedPost { id, details: details_of(find(db, id)) })
  db.posts.remove(id)
  for person_id in db.people.all().keys() {
    invariant every other: Text {
      db.people.row(other)?.name == (old db).people.row(other)?.name
    }

    _ = db.people.update(person_id, person => { person.post_ids.swap_remove(id) })
  }
}

pub data Tick { person_id: Text, post_id: Text }

export mutation set_tick(_: Staff, edit db: State, tick: Tick, is_ticked: Bool) {
  _ = find(db, tick.post_id)
  var person = people.find(db, tick.person_id)
  if is_ticked {
    person.post_ids.add(tick.post_id)
  } else {
    person.post_ids.swap_remove(tick.post_id)
  }

  db.people.put(tick.person_id, person)
}

fn find(db: State, id: Str) -> Post {
  db.posts.get(id) else fail calls.not_found("That post has been removed.")
}

// A post may keep its own name, even if it shares it.
fn check_name_is_free(db: State, id: Str, name: Str) {
  wanted = name_key(name)
  if db.posts.get(id) is some(post) and name_key(post.name) == wanted { return }
  for row in db.posts.all() {
    if name_key(row.value().name) == wanted {
      fail calls.invalid("There's already a post with that name.", field: "name")
    }
  }
}
