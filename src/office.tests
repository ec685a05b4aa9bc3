// A realistic workplace. To look at the screens, begin `stet eval src/main.stet` with
// `busy_office()`.
import calls { Edit }
import server/scenarios { TestClient, wait }
import ../share/week { Weekdays, every_weekday }
import ./depot {
  add_post, as_manager, ask_for, grant, id_of, invited, march_days, report_absence, tick_for,
  version_of,
}
import ./people { PersonDetails }
import ./state { Name }
import ./workplace
import ./leave
import ./posts

fn describe(login: Name, name: Name, workdays: Weekdays = every_weekday) {
  manager = as_manager()
  change = Edit.of(
    PersonDetails { name: login, workdays: every_weekday },
    PersonDetails { name, workdays },
  )
  _ = manager.send(Server.people.update(id_of(manager, login.lower_ascii()), change))
}

fn hire(login: Name, name: Name, workdays: Weekdays = every_weekday) -> TestClient {
  (client, _) = invited(login)
  describe(login, name, workdays: workdays)
  client
}

pub data Office { manager: TestClient, employee: TestClient, request_id: Text, absence_id: Text }

pub fn busy_office() -> Office {
  manager = as_manager()
  describe("Manager", "Maria Santos")
  (amara, ben, chloe) =
    (hire("amara", "Amara Okafor"), hire("ben", "Ben Whitlock"), hire("chloe", "Chloe Tan"))
  (dev, eva) = (
    hire("dev", "Dev Ramakrishnan"),
    hire("eva", "Eva Lind", workdays: [:monday, :tuesday, :wednesday]),
  )
  finn = hire("finn", "Finn O'Brien")
  add_post(manager, "Reception", ["Amara Okafor", "Chloe Tan", "Eva Lind"])
  add_post(manager, "Dispatch", ["Ben Whitlock", "Chloe Tan"])
  add_post(manager, "Goods in", ["Dev Ramakrishnan", "Finn O'Brien", "Ben Whitlock"])
  add_post(manager, "Trade counter", ["Finn O'Brien", "Maria Santos", "Eva Lind"])
  manager.send(Server.workplace.close("Easter", march_days(26, 29)))

  for (person, first, last) in [
    (eva, 1, 3),
    (dev, 3, 9),
    (chloe, 15, 19),
    (finn, 22, 25),
    (dev, 25, 31),
  ] {
    grant(manager, person, ask_for(person, first, last, "A family holiday"))
  }

  grant(manager, amara, ask_for(amara, 30, 31))
  _ = (ask_for(ben, 11, 12, "Moving house"), ask_for(ben, 17, 18, "A long weekend in Lisbon"))
  manager.send(
    Server.leave.send_back(
      version_of(amara, ask_for(amara, 19, 19, "The dentist")),
      "Chloe is away. Would the 22nd do?",
    )
  )
  manager.send(Server.posts.set_tick(tick_for(manager, "Ben Whitlock", "Goods in"), false))
  wait(48h)
  Office {
    manager,
    employee: amara,
    request_id: ask_for(amara, 8, 12, "My sister's wedding in Lagos"),
    absence_id: report_absence(finn, 3, 5, "A bad back"),
  }
}
