// The posts that have to be filled, who can do each, and how an ordinary week works out.
import icons { Icon }
import ../../share/week
import ../../src/account
import ../../src/posts { ListedPost }
import ../../src/staffing
import ./cover_view { CoverCard }
import ./layout { Shell }
import ./post_forms { NewPostDialog, PostDialog }
import ./tick_table { TickTable }

view PostsScreen() at "/posts" in Shell {
  live me = await Server.account.me()
  live overview = await Server.staffing.overview()
  var is_adding = false

  <title>"Posts"</title>
  <main class="flow">
    <header>
      <hgroup>
        <h1>"Posts"</h1>
        <p>"A day is covered when each of these can have a different person."</p>
      </hgroup>
      if @me.is_manager {
        <button class="primary" on.click={@is_adding = true}>
          <Icon name={icons.plus}/>"Add a post"
        </button>
      }
    </header>
    if @overview.posts.is_empty() {
      <p class="empty">"No posts are listed yet, so every day counts as covered."</p>
    } else {
      <ul class="tiles">
        for post in @overview.posts {
          ticks = @overview.people.count(person => person.post_ids.has(post.id))
          <PostTile post={post} ticks={ticks} may_edit={@me.is_manager}/>
        }
      </ul>
      <section>
        <h2>"Who can do each post"</h2>
        <TickTable overview={@overview} may_tick={@me.is_manager}/>
      </section>
      <section>
        <h2>"A week with nobody away"</h2>
        <ul class="tiles">
          for day in @overview.week { <CoverCard title={day.weekday.title} cover={day.cover}/> }
        </ul>
      </section>
    }
  </main>
  if @is_adding { <NewPostDialog on.close={@is_adding = false}/> }
}

view PostTile(post: ListedPost, ticks: Int, may_edit: Bool) {
  var is_editing = false

  <li class="card post">
    <div>
      <strong>{post.details.name}</strong>
      <small class="muted">{week.describe(post.details.weekdays)}</small>
      match ticks {
        0 => <small class="status danger">"Nobody can do it"</small>
        1 => <small class="status warning">"Only 1 person can do it"</small>
        else => <small class="status success">"{ticks} people can do it"</small>
      }
    </div>
    if may_edit {
      <button
        class="ghost icon small"
        aria-label="Edit {post.details.name}"
        on.click={@is_editing = true}
      >
        <Icon name={icons.pencil}/>
      </button>
    }
    if @is_editing { <PostDialog post={post} on.close={@is_editing = false}/> }
  </li>
}
