// Says which of the example's parts are standing in for the operator's own. It has no live role, so
// that a screen reader doesn't speak it over a call.
import icons { Icon }
import ../jobs
import ../rules/origins { Origins }
import ../sketch
import ../station

live warnings = Origins {
  passes: station.table_origin,
  radio: station.radio_origin,
  horizon: sketch.origin,
  jobs: jobs.origin,
}.notice()

pub view Notice() {
  if not @warnings.is_empty() {
    <ul class="notice" aria-label="Notice">
      for warning in @warnings {
        <li>
          // Each is the icon of the button to press, which on a phone may have no words.
          match warning.part {
            :passes => <Icon name={icons.clipboard_paste}/>
            :radio => <Icon name={icons.sliders_horizontal}/>
            :horizon => <Icon name={icons.pencil}/>
            :jobs => <Icon name={icons.plus}/>
          }
          <span>{warning.text}</span>
        </li>
      }
    </ul>
  }
}
