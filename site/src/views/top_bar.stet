// The page's name, the buttons that set it up, and the switch between rehearsing and going live.
import icons { Icon }
import ../on_air
import ../session
import ../station
import ../voice
import ./equipment_dialog { EquipmentDialog }
import ./help_dialog { HelpDialog }
import ./table_dialog { TableDialog }

type Overlay = pass_table | equipment | help

pub view TopBar() {
  var overlay: Overlay? = none

  <header class="top">
    <h1>
      <Icon name={icons.satellite_dish}/>
      "Pass Prompter"
      if station.is_example { <span class="badge">"Example passes"</span> }
    </h1>
    <button aria-label="Paste passes" on.click={@overlay = :pass_table}>
      <Icon name={icons.clipboard_paste}/>
      <span>"Paste" <span class="wide-only">" passes"</span></span>
    </button>
    <button aria-label="Radio and antenna" on.click={@overlay = :equipment}>
      <Icon name={icons.sliders_horizontal}/><span class="wide-only">"Radio and antenna"</span>
    </button>
    <button class="voice" aria-label="Voice" aria-pressed={voice.is_on} on.click={voice.toggle()}>
      <Icon name={if voice.is_on { icons.volume_2 } else { icons.volume_x }}/>
      <span class="wide-only">"Voice"</span>
    </button>
    <div class="segmented" role="group" aria-label="Mode">
      <button aria-pressed={not on_air.is_live} on.click={session.set_live(false)}>
        "Rehearse"
      </button>
      <button class="live" aria-pressed={on_air.is_live} on.click={session.set_live(true)}>
        "Go live"
      </button>
    </div>
    <button class="ghost icon help" aria-label="Help" on.click={@overlay = :help}>
      <Icon name={icons.info}/>
    </button>
  </header>
  match @overlay {
    some(:pass_table) => <TableDialog on.close={@overlay = none}/>
    some(:equipment) => <EquipmentDialog on.close={@overlay = none}/>
    some(:help) => <HelpDialog on.close={@overlay = none}/>
    none => {}
  }
}
