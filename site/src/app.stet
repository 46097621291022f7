// A prompter for a pass of an amateur satellite.
import icons { Icon }
import widgets/toasts
import ./on_air
import ./session
import ./speaker { BrowserSpeaker, Speaker }
import ./station
import ./views/cue_sheet { CueSheet }
import ./views/equipment_dialog { EquipmentDialog }
import ./views/instruments { AntennaCard, RadioCard }
import ./views/job_list { JobList }
import ./views/pass_picker { PassPicker }
import ./views/prompt_card { PromptCard }
import ./views/sky_view { SkyView }
import ./views/table_dialog { TableDialog }
import ./views/timeline { Timeline }
import ./voice

with Speaker = BrowserSpeaker {}

type Overlay = pass_table | equipment

var overlay: Overlay? = none

view Page() {
  <div class="console dark">
    <TopBar/>
    <main>
      <PassPicker/>
      <div class="prompter"><PromptCard/><AntennaCard/><RadioCard/></div>
      <SkyView sky={session.sky}/>
      <Timeline sky={session.sky}/>
      <div class="desk"><JobList/><CueSheet/></div>
    </main>
    if @overlay == :pass_table { <TableDialog on.close={@overlay = none}/> }
    if @overlay == :equipment { <EquipmentDialog on.close={@overlay = none}/> }
    <p id="spoken" class="sr-only" aria-live="assertive">{voice.words}</p>
    <toasts.ToastList/>
  </div>
}

view TopBar() {
  <header class="top">
    <h1>
      <Icon name={icons.satellite_dish}/>
      "Pass Prompter"
      if station.pasted_text is none { <span class="badge">"Example passes"</span> }
    </h1>
    <button on.click={@overlay = :pass_table}>
      <Icon name={icons.clipboard_paste}/>"Paste passes"
    </button>
    <button on.click={@overlay = :equipment}>
      <Icon name={icons.sliders_horizontal}/>"Radio and antenna"
    </button>
    <button aria-pressed={voice.is_on} on.click={voice.toggle()}>
      <Icon name={if voice.is_on { icons.volume_2 } else { icons.volume_x }}/>"Voice"
    </button>
    <div class="segmented mode" role="group" aria-label="Mode">
      <button aria-pressed={not on_air.is_live} on.click={session.set_live(false)}>
        "Rehearse"
      </button>
      <button class="live" aria-pressed={on_air.is_live} on.click={session.set_live(true)}>
        "Go live"
      </button>
    </div>
  </header>
}
