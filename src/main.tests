// Scenes run the real main on a simulated network, disk and clock.
import test_tabs { css, open_tab }
import server/scenarios
import ./office { busy_office }

// Starts the server and runs a scene.
pub fn play(scene: fn()) { play_with(main, scene) }

pub fn play_with(program: concurrent fn() -> u8, scene: fn()) {
  settings: [Str] = [
    "ADMIN_EMAIL=manager@example.com",
    "ADMIN_PASSWORD=a-password",
    "SMTP={scenarios.mail_relay_address("smtp")}",
    "MAIL_FROM=app@example.com",
    "SITE_URL=https://app.example",
  ]

  scenarios.run(program, settings: settings, scene)
}

test "a server with no settings starts, and says how to add a manager" with scenarios, test_tabs {
  scenarios.run(main, () => { expect open_tab("/").has_text(css(".alert"), "ADMIN_EMAIL") })
}

test "every screen fits a phone and a tablet" with scenarios, test_tabs {
  set_time_limit(2m)
  play(() => {
    office = busy_office()
    tab = office.manager.open_tab("/")
    tab.resize(each(360, 780), 740)
    addresses: List<Text> = [
      "/",
      "/leave",
      "/ask?day=2027-03-25",
      "/requests/{office.request_id}",
      "/report",
      "/record",
      "/absences/{office.absence_id}",
      "/review",
      "/review?show=book",
      "/review?show=absences",
      "/posts",
      "/people",
      "/settings",
      "/account",
    ]
    for address in addresses {
      tab.visit(address)
      expect tab.is_visible("Account") and not tab.overflows_horizontally(css("html"))
    }
  })
}
