// A request or an absence, as a list or a table shows it.
import ../../share/period { Period }
import ../../src/absences { AbsenceSummary }
import ../../src/requests { Summary }
import ../../src/standing { Standing }
import ./standing_badge { AbsenceBadge, StandingBadge }

pub type Status = request(Standing) | absence(is_cancelled: Bool)

pub data Listing {
  key id: Text,
  address: Href,
  name: Text,
  days: Period,
  working_days: Int,
  reason: Text,
  status: Status,
}

pub fn of_request(request: Summary) -> Listing {
  Summary { version, name, days, working_days, reason, standing } = request
  (id, status) = (version.id, Status.request(standing))
  Listing { id, address: "/requests/{id}", name, days, working_days, reason, status }
}

pub fn of_absence(absence: AbsenceSummary) -> Listing {
  AbsenceSummary { version, name, days, working_days, reason, is_cancelled } = absence
  (id, status) = (version.id, Status.absence(is_cancelled))
  Listing { id, address: "/absences/{id}", name, days, working_days, reason, status }
}

pub view StatusBadge(status: Status) {
  match status {
    :request(standing) => <StandingBadge standing={standing}/>
    :absence(is_cancelled) => <AbsenceBadge is_cancelled={is_cancelled}/>
  }
}
