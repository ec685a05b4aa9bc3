// The parts that several forms have.
import editing { Draft }
import ../../share/week { Weekday, Weekdays }

// An input and its label. If what's typed is refused, Stet puts the reason after the label, inside
// the div.
pub view Field(label: Str, ...input) {<div><label>{label} <input .../></label></div>}

pub view WeekdayBoxes(label: Str, edit days: Draft<Weekdays>) {
  <fieldset>
    <legend>{label}</legend>
    <div class="row" style.gap="0.5rem 1.25rem">
      for day in Weekday.all {
        <label><input type="checkbox" value={day} checked={edit @days}/>{day.short}</label>
      }
    </div>
  </fieldset>
}

pub view FormButtons(submit: Str, on.cancel, children: view()) {
  <footer>
    children()
    <button type="button" on.click={on.cancel()}>"Cancel"</button>
    <button class="primary">{submit}</button>
  </footer>
}
