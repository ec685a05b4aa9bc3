// The reason for a request or an absence, the steps that it has taken, and who can see them.
import icons { Icon }
import locale
import ../../share/period { Period }
import ./dates { period_text }

// `name` is whose they are, and `children` are the history's items. `buttons` go by the heading.
pub view ReasonCard(
  reason: Str,
  name: Str,
  is_mine: Bool,
  children: view(),
  buttons: view() = view() {},
) {
  <div class="card stack">
    <div class="row"><h2>"Reason"</h2>buttons()</div>
    if reason.is_blank() {
      <p class="muted">"No reason was given."</p>
    } else {
      <p class="reason">{reason}</p>
    }
    <ol class="history">children()</ol>
    <small class="private">
      <Icon name={icons.lock}/>
      "Only {if is_mine { "you" } else { name }} and the managers see this."
    </small>
  </div>
}

pub view HistoryItem(by_name: Str, deed: Str, at: Moment, days: Period?, note: Str = "") {
  <li>
    <strong>"{by_name} {deed}"</strong>
    if days is some(shown) { <span>{period_text(shown)}</span> }
    if not note.is_empty() { <q>{note}</q> }
    <small class="muted">{locale.date_time(at)}</small>
  </li>
}
