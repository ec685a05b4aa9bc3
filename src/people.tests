import test_tabs { css }
import server/scenarios { anonymous, checkpoint }
import ./depot { add_post, as_manager, id_of, invited, mailed_code, signed_in }
import ./main { play }
import ./people
import ./reset
import ./staffing

test "a manager invites another, demotes them, and marks them as having left"
    with scenarios, test_tabs {
  play(() => {
    (office, since) = (as_manager().open_tab("/"), checkpoint())
    office.click("People")
    office.click("Invite someone")
    office.type("Their name", "ann")
    office.type("Their email", "ann@example.com")
    office.type("Their role", "Manager")
    office.click("Send invitation")
    anonymous().send(Server.reset.set_password(mailed_code("ann", since), "a-password"))

    ann = signed_in("ann")
    expect ann.send(Server.people.list()).size == 2
    office.click("Change ann")
    office.click("Make an employee")
    expect ann.send(Server.people.list()) fails e and e.kind is :forbidden
    office.click("Change ann")
    office.click("Mark as left")
    office.click("They have left")
    expect ann.send(Server.people.list()) fails e and e.kind is :signed_out
  })
}

test "a manager can remove another, even the first, but not themselves" with scenarios {
  play(() => {
    ((ann, ann_id), first) = (invited("ann", :manager), as_manager())
    ann.send(Server.people.set_left(id_of(ann, "manager"), true))
    expect first.send(Server.people.list()) fails e and e.kind is :signed_out
    expect ann.send(Server.people.set_left(ann_id, true)) fails e and e.kind is :forbidden
  })
}

test "a manager changes someone's name and working days" with scenarios, test_tabs {
  play(() => {
    _ = invited("ann")
    tab = as_manager().open_tab("/people")
    tab.click("Change ann")
    tab.click("Edit name and days")
    expect tab.is_visible("A change of working days starts today. Past days stay as they were.")
    tab.type("Name", "Ann Lee")
    for day in ["Mon", "Tue", "Wed", "Thu", "Fri"] { tab.click(day) }
    tab.click("Save")
    expect tab.is_visible("Tick at least one day.")

    for day in ["Thu", "Tue"] { tab.click(day) }
    tab.click("Save")
    expect tab.texts(css(".person strong")) == ["Ann Lee", "Manager"]
    expect tab.texts(css("td.workdays")) == ["Tue, Thu", "Every weekday"]
  })
}

test "an invited person gives cover until their invitation is withdrawn" with scenarios, test_tabs {
  play(() => {
    manager = as_manager()
    manager.send(Server.people.invite("ann", "ann@example.com", :employee))
    add_post(manager, "Reception", ["ann"])
    tab = manager.open_tab("/people")
    tab.click("Change ann")
    tab.click("Invite again")
    expect tab.is_visible("A new invitation is on its way.")
    expect manager.send(Server.staffing.overview()).week[0].cover is :covered(_)

    tab.click("Change ann")
    tab.click("Withdraw invitation")
    tab.click("Withdraw it")
    expect tab.texts(css(".person strong")) == ["Manager"]
    expect manager.send(Server.staffing.overview()).week[0].cover is :short(_, _)
  })
}
