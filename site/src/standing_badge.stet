import ../../src/standing { Standing }

pub view StandingBadge(standing: Standing) {
  match standing {
    :waiting => <span class="badge primary">"Waiting"</span>
    :returned => <span class="badge warning">"Returned"</span>
    :accepted => <span class="badge success">"Accepted"</span>
    :under_way => <span class="badge success">"Under way"</span>
    :taken => <span class="badge">"Taken"</span>
    :lapsed => <span class="badge">"Lapsed"</span>
    :withdrawn => <span class="badge">"Withdrawn"</span>
  }
}

pub view AbsenceBadge(is_cancelled: Bool) {
  if is_cancelled {
    <span class="badge">"Cancelled"</span>
  } else {
    <span class="badge warning">"Recorded"</span>
  }
}
