import calls { Seen }
import server/scenarios { TestClient }
import ./depot { march_days, open_depot }
import ./leave { Asking, Version }
import ./main { play }

fn ask_and_withdraw(person: TestClient, times: Int) {
  for _ in 0..times {
    id = person.send(Server.leave.ask(Asking { days: march_days(8, 8), reason: "" }))
    person.send(Server.leave.withdraw(Seen.of(Version { id, revision: 1 })))
  }
}

test "nobody can keep asking and withdrawing without end" with scenarios {
  set_time_limit(2m)
  play(() => {
    expect ask_and_withdraw(open_depot().ann, 300) fails e and e.kind is :invalid
  })
}
