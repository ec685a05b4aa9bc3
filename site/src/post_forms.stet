// The dialogs that add a post, and that edit or remove one.
import calls
import editing { Draft }
import widgets/dialog
import ../../src/posts { ListedPost, PostDetails }
import ./form_parts { Field, FormButtons, WeekdayBoxes }

pub view NewPostDialog(on.close) {
  var draft = Draft<PostDetails>.blank()

  <dialog.Dialog aria-label="New post" on.close={on.close()}>
    <form
      edits={edit @draft}
      key={1}
      on.submit={
        await Server.posts.add(form)
        on.close()
      }
    >
      <h2>"New post"</h2>
      <PostFields post={edit @draft}/>
      <FormButtons submit="Add post" on.cancel={on.close()}/>
    </form>
  </dialog.Dialog>
}

pub view PostDialog(post: ListedPost, on.close) {
  live decision = calls.deciding_on(post)
  var draft = Draft.of(post.details)

  fn remove() {
    detail = "It won't need cover any more, and its ticks will go."
    if await dialog.confirm(
      "Remove {post.details.name}?",
      detail,
      accept: "Remove it",
      is_destructive: true,
    ) {
      await Server.posts.remove(@decision.seen)
    }
  }

  <dialog.Dialog aria-label="Edit post" on.close={on.close()}>
    <form
      edits={edit @draft}
      key={post.id}
      on.submit={
        await Server.posts.update(post.id, form)
        on.close()
      }
    >
      <h2>"Edit post"</h2>
      <PostFields post={edit @draft}/>
      <FormButtons submit="Save" on.cancel={on.close()}>
        <button type="button" class="ghost danger" on.click={await remove()}>"Remove post"</button>
      </FormButtons>
    </form>
  </dialog.Dialog>
}

view PostFields(edit post: Draft<PostDetails>) {
  <Field
    label="Name"
    value={edit @post.name}
    placeholder="Such as Reception"
    required
    autocomplete="off"
  />
  <WeekdayBoxes label="Has to be filled on" days={edit @post.weekdays}/>
  <small class="muted">
    "A post takes one person all day. If a job takes two, list it as two posts."
  </small>
}
