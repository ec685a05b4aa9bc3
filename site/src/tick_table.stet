// A row for each person and a column for each post, with a tick where they can do it.
import avatar { Avatar }
import extra/data_table { Column }
import ../../share/week
import ../../src/posts { ListedPost, Tick }
import ../../src/staffing { Colleague, Staffing }

fn columns_for(overview: Staffing) -> List<Column> {
  var columns: List<Column> = [data_table.column("name", "Person", width: 176)]
  for post in overview.posts {
    columns.push(data_table.column(post.id, post.details.name, has_data: false))
  }

  columns.push(
    data_table.column("needed", "Can't be spared", cell_class: "needed", has_data: false)
  )
  columns
}

pub view TickTable(overview: Staffing, may_tick: Bool) {
  live columns = columns_for(overview)
  live table = data_table.table(
    overview.people,
    person => person.id,
    @columns,
    default_sort: "name",
    is_paged: false,
  )

  <data_table.Table
    table={@table}
    label="Who can do each post"
    cards={false}
    class="pin-first ticks"
  >
    view cell(person, field) {
      if overview.posts.first_where(post => post.id == field) is some(post) {
        <TickBox person={person} post={post} disabled={not may_tick}/>
      } else if field == "name" {
        <div class="person">
          <Avatar name={person.name} class="wide-only"/>
          <div><strong>{person.name}</strong><small>{week.describe(person.workdays)}</small></div>
        </div>
      } else if not person.needed_on.is_empty() {
        <span class="badge warning">{week.describe(person.needed_on)}</span>
      } else {
        <span class="muted">"–"</span>
      }
    }
  </data_table.Table>
}

// The box shows a change at once, and goes back if the server refuses it.
view TickBox(person: Colleague, post: ListedPost, disabled: Bool) {
  live tick = Tick { person_id: person.id, post_id: post.id }
  live is_ticked =
    Server.posts.set_tick.pending_for(@tick)?.is_ticked else person.post_ids.has(post.id)

  <input
    type="checkbox"
    aria-label="{person.name} can do {post.details.name}"
    checked={@is_ticked}
    disabled={disabled}
    on.change={Server.posts.set_tick(@tick, checked)}
  />
}
