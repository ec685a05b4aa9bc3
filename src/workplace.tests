import test_tabs { css }
import server/scenarios
import ./depot { as_manager, invited, march, march_days }
import ./main { play }

with scenarios

test "a manager closes the weekdays of a long weekend, and reopens one" with test_tabs {
  play(() => {
    tab = as_manager().open_tab("/settings")
    tab.type("Closed for", "Easter")
    tab.type("First day", "2027-03-26")
    tab.type("Last day", "2027-03-25")
    tab.click("Close these days")
    expect tab.has_text(css("form.card"), "The last day has to be on or after the first")

    tab.type("Last day", "2027-03-29")
    tab.click("Close these days")
    expect tab.texts(css("li small")) == ["Friday, March 26, 2027", "Monday, March 29, 2027"]
    tab.click("Reopen Fri, Mar 26")
    expect tab.texts(css("li small")) == ["Monday, March 29, 2027"]
  })
}

test "today is the date in the workplace's time zone" with test_tabs {
  play(() => {
    tab = as_manager().open_tab("/settings")
    expect tab.is_visible("In this zone, today is Monday, March 1, 2027.")
    tab.type("Zone or city", "Atlantis")
    tab.click("Save")
    expect tab.is_visible("Choose a time zone from the list.")

    tab.type("Zone or city", "honolulu")
    tab.click("Pacific/Honolulu")
    tab.click("Save")
    expect tab.is_visible("In this zone, today is Sunday, February 28, 2027.")
  })
}

test "a weekend or a day that has passed can't be closed, and an employee can't close any" {
  play(() => {
    (manager, (ann, _)) = (as_manager(), invited("ann"))
    expect manager.send(Server.workplace.close("Fair", march_days(6, 7))) fails e
      and e.message == "Weekends are closed already."
    expect ann.send(Server.workplace.close("Fair", march_days(8, 8))) fails e
      and e.kind is :forbidden

    scenarios.wait(24h)
    for call in [
      Server.workplace.close("Fair", march_days(1, 2)),
      Server.workplace.reopen(march(1)),
    ] {
      expect manager.send(call) fails e and e.message == "That day has already passed."
    }
  })
}
