// The form for the satellite's frequencies, the radio's step and the antenna's beam.
import widgets/dialog
import ../rules/antenna { Tolerance }
import ../rules/radio { Radio, Step, megahertz, read_megahertz }
import ../station { Equipment }

table Mistake | advice: Str {
  downlink    | "The downlink should be from 1 to 30000 MHz, such as 437.505."
  uplink      | "The uplink should be from 1 to 30000 MHz, such as 145.925."
  step        | "The step should be a whole number from 1 to 100000 Hz."
  tolerance   | "The antenna may be off by 5 to 45 degrees."
}

pub view EquipmentDialog(on.close) {
  var downlink = megahertz(station.equipment.radio.downlink)
  var uplink = megahertz(station.equipment.radio.uplink)
  var step: Int? = station.equipment.radio.step
  var tolerance: Int? = station.equipment.tolerance
  var mistake: Mistake? = none

  fn entered() -> Equipment {
    Equipment {
      radio: Radio {
        downlink: read_megahertz(@downlink) else fail Mistake.downlink,
        uplink: read_megahertz(@uplink) else fail Mistake.uplink,
        step: Step.of(@step else 0) else fail Mistake.step,
      },
      tolerance: Tolerance.of(@tolerance else 0) else fail Mistake.tolerance,
    }
  }

  fn save() {
    station.set_equipment(entered() catch found {
      @mistake = found
      return
    })

    on.close()
  }

  <dialog.AlertDialog aria-label="Equipment" on.close={on.close()}>
    <form on.submit={save()}>
      <h2>"Radio and antenna"</h2>
      <p class="muted">
        "Give the satellite's published frequencies. The Doppler shift is added for you."
      </p>
      <label>"Downlink in MHz" <input autofocus inputmode="decimal" value={edit @downlink}/></label>
      <label>"Uplink in MHz" <input inputmode="decimal" value={edit @uplink}/></label>
      <label>"Tuning step in Hz" <input inputmode="numeric" value={edit @step}/></label>
      <label>
        "Degrees that the antenna may be off" <input inputmode="numeric" value={edit @tolerance}/>
      </label>
      <p class="muted">
        "A handheld often has a step of 5000 Hz, and a small Yagi may be 20° off."
      </p>
      if @mistake is some(found) { <p class="alert danger" role="alert">{found.advice}</p> }
      <footer>
        <button type="button" on.click={on.close()}>"Cancel"</button>
        <button class="primary">"Save"</button>
      </footer>
    </form>
  </dialog.AlertDialog>
}
