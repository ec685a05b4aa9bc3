// Follows the example in README.md, press by press.
import test_tabs { BrowserTab, css, open_tab }
import server/scenarios { checkpoint }
import ./depot { mailed_code, sign_in_by_form }
import ./main { play }

fn join_and_ask(tab: BrowserTab, login: Str, code: Str) {
  tab.visit("/reset#{code}")
  tab.type("Password", "a-long-password")
  tab.click("Set password")
  tab.click("Sign in with it")
  sign_in_by_form(tab, login, "a-long-password")
  tab.click("My leave")
  tab.click("Ask for leave")
  tab.type("First day", "2027-03-08")
  tab.click("Send request")
}

test "the README's example ends with one request accepted, and the other refused"
    with scenarios, test_tabs {
  set_time_limit(2m)
  play(() => {
    (office, since) = (open_tab("/"), checkpoint())
    sign_in_by_form(office, "manager", "a-password")
    office.click("People")
    for name in ["Ann", "Bo", "Cy"] {
      office.click("Invite someone")
      office.type("Their name", name)
      office.type("Their email", "{name.lower_ascii()}@example.com")
      office.click("Send invitation")
    }

    office.click("Posts")
    for post in ["Reception", "Dispatch"] {
      office.click("Add a post")
      office.type("Name", post)
      office.click("Add post")
    }

    for name in ["Ann", "Cy"] { office.click("{name} can do Reception") }
    for name in ["Bo", "Cy"] { office.click("{name} can do Dispatch") }

    private_window = open_tab("/", browser: "private")
    for login in ["ann", "bo"] {
      join_and_ask(private_window, login, mailed_code(login, since))
    }

    office.visit("/review")
    expect office.is_visible("Clashes with Bo on Mar 8")
    office.click("Ann")
    office.click("Accept")
    expect office.texts(css("h1 .badge")) == ["Accepted"]

    office.visit("/review")
    office.click("Bo")
    expect office.is_disabled("Accept") and not office.is_disabled("Return")
    expect office.is_visible("Reception and Dispatch need 2 people, and have only Cy between them.")
  })
}
