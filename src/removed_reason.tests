// A manager removes an absence's reason.
import test_tabs { css }
import server/scenarios { TestClient, checkpoint, kill, start, wait }
import ./absence_steps { between }
import ./absences { AbsenceSummary }
import ./account { as_manager }
import ./calendar
import ./depot { Depot, cancel_absence, march, march_days, move_absence, open_depot }
import ./main { play }
import ./people { id_of }

with scenarios, test_tabs

fn remove_on_screen(manager: TestClient, id: Str) {
  tab = manager.open_tab("/absences/{id}")
  tab.click("Remove the reason")
  tab.click("Remove it for good")
  expect tab.is_visible("No reason was given.") and not tab.is_visible("Remove the reason")
  tab.close()
}

// Whether any of the screens that show this absence is sent these words.
fn is_sent(reader: TestClient, id: Str, words: Str) -> Bool {
  addresses: List<Text> = ["/", "/leave", "/absences/{id}", "/review?show=absences"]
  addresses.any(address => {
    tab = reader.open_tab(address)
    received = tab.received_text()
    tab.close()
    received.contains(words)
  })
}

test "a reason that was recorded for the wrong person is removed for good, with no mail" {
  play(() => {
    Depot { manager, ann, .. } = open_depot()
    ann_id = id_of(manager, "ann")
    id = manager.send(Server.absence_steps.record(ann_id, march_days(1, 2), "Bo's biopsy"))
    cancel_absence(manager, id)
    expect is_sent(ann, id, "biopsy")
    wait(1m)
    since = checkpoint()
    remove_on_screen(manager, id)
    for restarts in [false, true] {
      if restarts {
        kill()
        start([])
      }

      expect not is_sent(ann, id, "biopsy") and not is_sent(manager, id, "biopsy")
    }

    tab = ann.open_tab("/absences/{id}")
    expect tab.texts(css("h1 .badge, .history :is(strong, span)")) == [
      "Cancelled",
      "Manager recorded it",
      "Mon, Mar 1 – Tue, Mar 2, 2027",
      "Manager cancelled it",
      "Manager removed the reason",
    ]
    expect tab.count(css(".history small")) == 3
    wait(1m)
    expect since.outgoing_calls("MAIL").is_empty()
  })
}

// What may have become of an absence, or of its person, by the time that a manager notices.
type Since = nothing | moved | cancelled | ended | person_left | invitation_withdrawn

test "any absence's reason can be removed, and nothing else about it changes" {
  (since, is_own) = (each(Since.all), each(false, true))
  play(() => {
    manager = as_manager()
    manager.send(Server.people.invite("Di", "di@example.com", :employee))
    di_id = id_of(manager, "di")
    (person_id, days) = (if is_own { id_of(manager, "manager") } else { di_id }, march_days(1, 2))
    id = manager.send(Server.absence_steps.record(person_id, days, "Bo's biopsy"))
    other_id = manager.send(Server.absence_steps.record(di_id, between((2, 25), (2, 26)), "Flu"))
    match since {
      :nothing => {}
      :moved => move_absence(manager, id, march(3))
      :cancelled => cancel_absence(manager, id)
      :ended => wait(24h * 3)
      :person_left => manager.send(Server.people.set_left(di_id, true))
      :invitation_withdrawn => manager.send(Server.people.withdraw(di_id))
    }

    (before, month) =
      (manager.send(Server.absences.detail(id)), manager.send(Server.calendar.month(none)))
    remove_on_screen(manager, id)
    after = manager.send(Server.absences.detail(id))
    expect after.summary
      == AbsenceSummary { ..before.summary, reason: "", version: after.summary.version }
    expect after.history[..after.history.size - 1] == before.history
    expect manager.send(Server.calendar.month(none)) == month
    expect manager.send(Server.absences.detail(other_id)).summary.reason == "Flu"
    if not after.summary.is_cancelled and since is not :invitation_withdrawn {
      move_absence(manager, id, march(5))
      cancel_absence(manager, id)
    }

    expect not is_sent(manager, id, "biopsy")
  })
}
