// A manager removes an absence's reason.
import tasks
import test_tabs { css }
import server/scenarios { TestClient, checkpoint, set_peer, wait }
import ./absence_steps
import ./absences { AbsenceSummary }
import ./calendar
import ./depot {
  Depot, as_manager, between, cancel_absence, id_of, mail_to, march, march_days, move_absence,
  open_depot, refusal_of, report_absence, restart, seen_absence,
}
import ./main { play }
import ./people

with scenarios, test_tabs

fn remove_on_screen(manager: TestClient, id: Str) {
  tab = manager.open_tab("/absences/{id}")
  tab.click("Remove the reason")
  tab.click("Remove it for good")
  expect tab.is_visible("No reason was given.") and not tab.is_visible("Remove the reason")
  tab.close()
}

// Whether any of the screens that show this absence is sent these words. Each gets a new browser,
// since one remembers all that it has ever received.
fn is_sent(reader: TestClient, id: Str, words: Str) -> Bool {
  addresses: List<Text> = ["/", "/leave", "/absences/{id}", "/review?show=absences"]
  addresses.any(address => {
    tab = reader.open_tab(address, browser: "new {Random.below(1_000_000)}")
    received = tab.received_text()
    tab.close()
    received.contains(words)
  })
}

test "a reason that was recorded for the wrong person is removed for good, with no mail" {
  play(() => {
    Depot { manager, ann, .. } = open_depot()
    ann_id = id_of(manager, "ann")
    id = manager.send(Server.absence_steps.record(ann_id, march_days(1, 2), "Bo's biopsy"))
    cancel_absence(manager, id)
    expect is_sent(ann, id, "biopsy")
    wait(1m)
    since = checkpoint()
    remove_on_screen(manager, id)
    for restarts in [false, true] {
      if restarts { restart() }

      expect not is_sent(ann, id, "biopsy") and not is_sent(manager, id, "biopsy")
    }

    tab = ann.open_tab("/absences/{id}")
    expect tab.texts(css("h1 .badge, .history :is(strong, span)")) == [
      "Cancelled",
      "Manager recorded it",
      "Mon, Mar 1 – Tue, Mar 2, 2027",
      "Manager cancelled it",
      "Manager removed the reason",
    ]
    expect tab.count(css(".history small")) == 3
    wait(1m)
    expect since.outgoing_calls("MAIL").is_empty()
  })
}

// What may have become of an absence, or of its person, by the time that a manager notices.
type Since = nothing | moved | cancelled | ended | person_left | invitation_withdrawn

test "any absence's reason can be removed, and nothing else about it changes" {
  (since, is_own) = (each(Since.all), each(false, true))
  play(() => {
    manager = as_manager()
    manager.send(Server.people.invite("Di", "di@example.com", :employee))
    di_id = id_of(manager, "di")
    (person_id, days) = (if is_own { id_of(manager, "manager") } else { di_id }, march_days(1, 2))
    id = manager.send(Server.absence_steps.record(person_id, days, "Bo's biopsy"))
    other_id = manager.send(Server.absence_steps.record(di_id, between((2, 25), (2, 26)), "Flu"))
    match since {
      :nothing => {}
      :moved => move_absence(manager, id, march(3))
      :cancelled => cancel_absence(manager, id)
      :ended => wait(24h * 3)
      :person_left => manager.send(Server.people.set_left(di_id, true))
      :invitation_withdrawn => manager.send(Server.people.withdraw(di_id))
    }

    (before, month) =
      (manager.send(Server.absences.detail(id)), manager.send(Server.calendar.month(none)))
    remove_on_screen(manager, id)
    after = manager.send(Server.absences.detail(id))
    expect after.summary
      == AbsenceSummary { ..before.summary, reason: "", version: after.summary.version }
    expect after.history[..after.history.size - 1] == before.history
    expect manager.send(Server.calendar.month(none)) == month
    expect manager.send(Server.absences.detail(other_id)).summary.reason == "Flu"
    if not after.summary.is_cancelled and since is not :invitation_withdrawn {
      move_absence(manager, id, march(5))
      cancel_absence(manager, id)
    }

    expect not is_sent(manager, id, "biopsy")
  })
}

test "only a manager can remove a reason, once they've confirmed, and the absence then goes on" {
  play(() => {
    Depot { manager, bo, cy, .. } = open_depot()
    id = report_absence(cy, 1, 1, "Migraine")
    for employee in [cy, bo] {
      expect employee.send(Server.absence_steps.remove_reason(seen_absence(cy, id))) fails e
        and e.kind is :forbidden
    }

    (office, home) = (manager.open_tab("/absences/{id}"), cy.open_tab("/absences/{id}"))
    office.click("Remove the reason")
    office.click("Keep it")
    wait(20s)
    expect home.is_visible("Migraine") and not home.is_visible("Remove the reason")

    remove_on_screen(manager, id)
    wait(20s)
    expect home.is_visible("No reason was given.") and not home.is_visible("Migraine")
    expect bo.send(Server.calendar.month(none)).days[0].away.map(it => it.name) == ["cy"]
    move_absence(cy, id, march(2))
  })
}

test "an absence with no reason has none to remove" {
  play(() => {
    Depot { manager, cy, .. } = open_depot()
    id = report_absence(cy, 1, 1, each("", " \n"))
    expect not manager.open_tab("/absences/{id}").is_visible("Remove the reason")
    expect refusal_of(manager, Server.absence_steps.remove_reason(seen_absence(cy, id)))
      == "This absence has no reason."
  })
}

test "a reason isn't removed from an absence that has changed since the manager looked" {
  play(() => {
    Depot { manager, cy, .. } = open_depot()
    id = report_absence(cy, 1, 1, "Migraine")
    seen = seen_absence(manager, id)
    move_absence(cy, id, march(2))
    expect refusal_of(manager, Server.absence_steps.remove_reason(seen))
      .contains("changed since you saw it")
    expect cy.send(Server.absences.detail(id)).summary.reason == "Migraine"

    manager.send(Server.absence_steps.remove_reason(seen_absence(manager, id)))
    expect cy.send(Server.absences.detail(id)).history.map(it => it.step)
      == [:recorded, :moved, :reason_removed]
  })
}

test "when a reason is removed twice at once, its history gains one line" {
  play(() => {
    Depot { manager, cy, .. } = open_depot()
    id = report_absence(cy, 1, 1, "Migraine")
    removing = Server.absence_steps.remove_reason(seen_absence(cy, id))
    simulate(only: [], () => {
      replies = tasks.map_index(2, _ => manager.post_call(removing))
      expect replies.count(reply => reply.status() == 200) == 1
      expect cy.send(Server.absences.detail(id)).history.map(it => it.step)
        == [:recorded, :reason_removed]
    })
  })
}

test "a mail that's held up still goes once the reason has been removed" {
  play(() => {
    Depot { manager, cy, .. } = open_depot()
    set_peer("smtp", :down)
    id = report_absence(cy, 1, 1, "Migraine")
    wait(20s)
    remove_on_screen(manager, id)
    since = checkpoint()
    set_peer("smtp", :ok)
    wait(1h)
    expect mail_to("manager", since).size == 1 and mail_to("cy", since).is_empty()
  })
}
