// Leave on a day that's short already.
import test_tabs { css }
import server/scenarios
import ./depot { Depot, add_post, ask_for, grant, open_depot, own_request, set_workdays, tick_for }
import ./main { play }
import ./posts

with scenarios, test_tabs

test "a post that nobody can do stops only the leave that would leave another unfilled" {
  play(() => {
    Depot { manager, ann, bo, .. } = open_depot()
    add_post(manager, "Stores", [])
    month = bo.open_tab("/?day=2027-03-08")
    expect month.count(css(".day.short")) == 23 and month.count(css(".day .warning")) == 0
    expect month.texts(css("aside :is(.gap p, dt, dd)"))
      == ["Nobody at work can do Stores.", "Reception", "ann", "Dispatch", "bo"]

    for person in [ann, bo] {
      tab = person.open_tab("/ask?day=2027-03-08")
      expect tab.texts(css(".cover .badge")) == ["Short anyway"] and tab.count(css(".alert")) == 1
      expect tab.has_text(css(".alert"), "Cover is short anyway on Mar 8.")
    }

    (anns, bos) = (ask_for(ann, 8, 8), ask_for(bo, 8, 8))
    office = manager.open_tab("/review")
    anyway = "Short anyway on Mar 8, which doesn't block it"
    expect office.texts(css(".status"))
      == [anyway, "Clashes with bo on Mar 8", anyway, "Clashes with ann on Mar 8"]
    office.click("ann")
    office.click("Accept")
    expect own_request(ann, anns).standing is :accepted
    expect office.has_text(css(".alert"), "Cover is short anyway on Mar 8.")

    expect grant(manager, bo, bos) fails e
      and e.message
        == "This can't be accepted, since Monday, March 8 would have another post unfilled."
    office.visit("/review")
    expect office.texts(css(".status")) == ["Short on Mar 8"]
    office.click("bo")
    expect office.texts(css(".cover .badge")) == ["Short"] and office.is_disabled("Accept")
    month.reload()
    expect month.is_visible("Mon, Mar 8: short, and needs you")
    expect month.has_text(css("aside .alert"), "Needs you")

    manager.send(Server.posts.set_tick(tick_for(manager, "Manager", "Stores"), true))
    expect manager.open_tab("/").is_visible("Mon, Mar 8: needs you")
    expect ann.open_tab("/").is_visible("Mon, Mar 8: covered")
  })
}

test "the Posts screen says who can't be spared on a weekday that's always short" {
  play(() => {
    manager = open_depot().manager
    add_post(manager, "Stores", [])
    set_workdays(manager, "bo", [:monday, :tuesday, :wednesday, :thursday])
    expect manager.open_tab("/posts").texts(css("tbody :is(strong, .needed .badge)"))
      == ["ann", "Fri", "bo", "cy", "Fri", "Manager"]
  })
}
