// A manager removes an absence's reason.
import test_tabs { css }
import server/scenarios { TestClient, checkpoint, kill, start, wait }
import ./absence_steps
import ./absences
import ./depot { Depot, cancel_absence, march_days, open_depot }
import ./main { play }
import ./people { id_of }

with scenarios, test_tabs

fn remove_on_screen(manager: TestClient, id: Str) {
  tab = manager.open_tab("/absences/{id}")
  tab.click("Remove the reason")
  tab.click("Remove it for good")
  expect tab.is_visible("No reason was given.") and not tab.is_visible("Remove the reason")
  tab.close()
}

// Whether any of the screens that show this absence is sent these words.
fn is_sent(reader: TestClient, id: Str, words: Str) -> Bool {
  addresses: List<Text> = ["/", "/leave", "/absences/{id}", "/review?show=absences"]
  addresses.any(address => {
    tab = reader.open_tab(address)
    received = tab.received_text()
    tab.close()
    received.contains(words)
  })
}

test "a reason that was recorded for the wrong person is removed for good, with no mail" {
  play(() => {
    Depot { manager, ann, .. } = open_depot()
    ann_id = id_of(manager, "ann")
    id = manager.send(Server.absence_steps.record(ann_id, march_days(1, 2), "Bo's biopsy"))
    cancel_absence(manager, id)
    expect is_sent(ann, id, "biopsy")
    wait(1m)
    since = checkpoint()
    remove_on_screen(manager, id)
    for restarts in [false, true] {
      if restarts {
        kill()
        start([])
      }

      expect not is_sent(ann, id, "biopsy") and not is_sent(manager, id, "biopsy")
    }

    tab = ann.open_tab("/absences/{id}")
    expect tab.texts(css("h1 .badge, .history :is(strong, span)")) == [
      "Cancelled",
      "Manager recorded it",
      "Mon, Mar 1 – Tue, Mar 2, 2027",
      "Manager cancelled it",
      "Manager removed the reason",
    ]
    expect tab.count(css(".history small")) == 3
    wait(1m)
    expect since.outgoing_calls("MAIL").is_empty()
  })
}
