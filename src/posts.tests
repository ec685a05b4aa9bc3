import test_tabs { css }
import server/scenarios
import ./depot { Depot, as_manager, open_depot, post_named, tick_for }
import ./main { play }

with scenarios

test "a manager lists posts, but not the same one twice" with test_tabs {
  play(() => {
    tab = as_manager().open_tab("/posts")
    expect tab.is_visible("No posts are listed yet, so every day counts as covered.")
    for name in ["Reception", "Dispatch", " reception"] {
      tab.click("Add a post")
      tab.type("Name", name)
      tab.click("Add post")
    }

    expect tab.is_visible("There's already a post with that name.")
    tab.click("Cancel")
    expect tab.texts(css(".post strong")) == ["Reception", "Dispatch"]
  })
}

test "each tick changes the week's cover, and who can't be spared" with test_tabs {
  play(() => {
    tab = open_depot().manager.open_tab("/posts")
    expect tab.texts(css(".cover:first-child dt")) == ["Reception", "Dispatch"]
    expect tab.texts(css(".cover:first-child dd")) == ["ann", "bo"]
    expect tab.count(css("td.needed .badge")) == 0

    tab.click("ann can do Reception")
    expect tab.texts(css(".post .status")) == ["Only 1 person can do it", "2 people can do it"]
    expect tab.texts(css(".cover:first-child dd")) == ["cy", "bo"]
    expect tab.texts(css("tr:has(.needed .badge) strong")) == ["bo", "cy"]

    tab.click("bo can do Dispatch")
    expect tab.texts(css(".cover:first-child .gap"))
      == ["Reception and Dispatch need 2 people, and have only cy between them."]
    tab.reload()
    expect tab.is_checked("cy can do Dispatch") and not tab.is_checked("bo can do Dispatch")
  })
}

test "a manager changes a post's days, and then removes it" with test_tabs {
  play(() => {
    tab = open_depot().manager.open_tab("/posts")
    tab.click("Edit Reception")
    tab.click("Mon")
    tab.click("Save")
    expect tab.texts(css(".post .muted")) == ["Tue, Wed, Thu, Fri", "Every weekday"]
    expect tab.texts(css(".cover:first-child dt")) == ["Dispatch"]
    expect tab.texts(css(".cover:first-child dd")) == ["bo"]

    tab.click("Edit Reception")
    tab.click("Remove post")
    tab.click("Remove it")
    expect tab.texts(css(".post strong")) == ["Dispatch"]
  })
}

test "a post that has been removed can't be ticked" {
  play(() => {
    manager = open_depot().manager
    tick = tick_for(manager, "bo", "Reception")
    manager.send(Server.posts.remove(Seen.of(post_named(manager, "Reception"))))
    expect manager.send(Server.posts.set_tick(tick, true)) fails e
      and e.message == "That post has been removed."
  })
}

test "an employee sees the posts and ticks, but can't change them" with test_tabs {
  play(() => {
    Depot { ann, .. } = open_depot()
    tab = ann.open_tab("/posts")
    expect tab.is_checked("ann can do Reception") and tab.is_disabled("bo can do Reception")
    expect not tab.is_visible("Add a post") and not tab.is_visible("Edit Reception")

    (post, other) = (post_named(ann, "Reception"), PostDetails { name: "Tea" })
    replies = [
      ann.post_call(Server.posts.add(other)),
      ann.post_call(Server.posts.update(post.id, Edit.of(post.details, other))),
      ann.post_call(Server.posts.remove(Seen.of(post))),
      ann.post_call(Server.posts.set_tick(tick_for(ann, "bo", "Reception"), true)),
    ]
    expect replies.all(reply => reply.status() == 403)
  })
}
