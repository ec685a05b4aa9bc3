import test_tabs { css }
import server/scenarios
import ./account { as_manager }
import ./main { play }

with scenarios

test "a manager lists posts, but not the same one twice" with test_tabs {
  play(() => {
    tab = as_manager().open_tab("/")
    for name in ["Reception", "Dispatch", " reception"] {
      tab.type("Name", name)
      tab.click("Add post")
    }

    expect tab.is_visible("There's already a post with that name.")
    expect tab.texts(css("li")) == ["Reception", "Dispatch"]
  })
}
