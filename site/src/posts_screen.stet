// The posts that have to be filled.
import editing { Draft }
import ../../src/posts
import ../../src/staffing
import ./form_parts { Field }
import ./layout { Shell }

view PostsScreen() at "/" in Shell {
  live listed = await Server.staffing.overview()
  var draft = Draft<posts.PostDetails>.blank()

  <h1>"Posts"</h1>
  <ul class="list">
    for entry in @listed.posts { <li>{entry.details.name}</li> }
  </ul>
  <form
    edits={edit @draft}
    key={1}
    on.submit={
      await Server.posts.add(form)
      form.reset()
    }
  >
    <Field label="Name" value={edit @draft.name} required/>
    <button class="primary">"Add post"</button>
  </form>
}
